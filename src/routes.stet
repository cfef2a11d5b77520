// Routes through a lattice whose arcs are numbered in order, so that a route is a set of arcs.
//
// With ties everywhere, routes as long as a chapter are joined and compared at every word. So each
// is a tree that forks at the highest bit in which its arcs differ, and no tree is made twice.
// Equal routes then have equal numbers however they were put together, and nothing here takes more
// steps than an arc's number has bits, except listing a route.

// A route of one arc has that arc's number.
pub type Route = u32

// A route's first and last arcs, and its two halves if it has several arcs.
data Node { first: u32, last: u32, left: Route = 0, right: Route = 0 }

pub type Routes { nodes: List<Node>, forks: Map<(Route, Route), Route> = Map() }

pub fn Routes.new(arc_count: Size) -> Routes {
  Routes { nodes: List.filled_by(arc_count, arc => Node { first: u32(arc), last: u32(arc) }) }
}

// How many low bits it takes to tell apart the arcs from `first` to `last`.
fn height(first: u32, last: u32) -> Int { 32 - (first ^ last).leading_zeros() }

fn Node.height(self) -> Int { height(@first, @last) }

// Returns the route that has the arcs of `before`, and then those of `after`.
pub fn Routes.join(edit self, before: Route, after: Route) -> Route {
  (a, b) = (copy @nodes[before], copy @nodes[after])
  if a.last >= b.first { panic("a route's arcs are in order") }

  whole = height(a.first, b.last)
  if a.height() == whole {
    right = @join(a.right, after)
    @fork(a.left, right)
  } else if b.height() == whole {
    left = @join(before, b.left)
    @fork(left, b.right)
  } else {
    @fork(before, after)
  }
}

fn Routes.fork(edit self, left: Route, right: Route) -> Route {
  route = copy @forks.get_or_insert((left, right), u32(@nodes.size))
  if route == @nodes.size {
    @nodes.push(Node { first: @nodes[left].first, last: @nodes[right].last, left, right })
  }

  route
}

// Returns the first of a route's arcs whose number is at least `least`.
pub fn Routes.arc_from(self, route: Route, least: Int) -> Int? {
  var node = @nodes[route]
  if node.last < least { return none }
  while node.first < least {
    node = @nodes[if @nodes[node.left].last < least { node.right } else { node.left }]
  }

  node.first
}

// Returns the first arc that's on just one of two different routes.
pub fn Routes.parting(self, one: Route, other: Route) -> Int {
  require one != other

  (a, b) = (@nodes[one], @nodes[other])
  if a.first != b.first { return min(a.first, b.first) }
  if a.height() < b.height() { return @parting(other, one) }
  if a.left == other { return @nodes[a.right].first }
  if a.height() > b.height() { return @parting(a.left, other) }
  if a.left == b.left { @parting(a.right, b.right) } else { @parting(a.left, b.left) }
}

pub fn Routes.arcs(self, route: Route) -> List<Int> {
  var arcs = List<Int>()
  @add_arcs(edit arcs, route)
  arcs
}

fn Routes.add_arcs(self, edit arcs: List<Int>, route: Route) {
  node = @nodes[route]
  if node.first == node.last {
    arcs.push(node.first)
  } else {
    @add_arcs(edit arcs, node.left)
    @add_arcs(edit arcs, node.right)
  }
}
