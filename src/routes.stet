// Routes from the start of a lattice, kept as a tree so that they share their first arcs.
//
// With ties everywhere, routes as long as a chapter are compared at every word. So besides its link
// to the route that's one arc shorter, each has a jump to one that may be far shorter. The jumps'
// lengths go 1, 1, 3, 1, 1, 3, 7 and so on, which reaches any shorter route in logarithmic time.

pub type Route = u32

pub const empty: Route = 0

data Node { before: Route = empty, jump: Route = empty, last_arc: u32 = 0, size: u32 = 0 }

// `lists` has each route's arcs.
pub type Routes { nodes: List<Node>, lists: ProofOnly<List<List<Int>>> }
  claim @nodes.size == @lists.size
  claim every route, node in @nodes {
    node.size == @lists[route].size
      and node.before <= route
      and node.jump <= route
      and @lists[node.jump].is_prefix_of(@lists[route])
      and @lists[route]
        == @lists[node.before] + if route == empty { [] } else { [Int(node.last_arc)] }
      and (route == empty) == (node.size == 0)
  }

pub fn Routes.new() -> Routes { Routes { nodes: [Node {}], lists: proof_only([[]]) } }

pub fn Routes.size_of(self, route: Route) -> Int { @nodes[route].size }

// Returns a new route, which is `before` and one more arc.
pub fn Routes.add(edit self, before: Route, arc: u32) -> Route {
  claim result == old @lists.size and @lists == old @lists + [(old @lists)[before] + [Int(arc)]]

  node = @nodes[before]
  far = @nodes[node.jump]
  jump = if node.size - far.size == far.size - @nodes[far.jump].size { far.jump } else { before }
  @nodes.push(Node { before, jump, last_arc: arc, size: node.size + 1 })
  @lists = proof_only(@lists + [@lists[before] + [Int(arc)]])
  u32(@nodes.size - 1)
}

// Returns the route that has at most the first `size` of this one's arcs.
fn Routes.cut(self, route: Route, size: Size) -> Route {
  require route < @nodes.size
  claim result < @lists.size and @lists[result].is_prefix_of(@lists[route])
  claim @lists[result].size == min(size, @lists[route].size)

  var at = route
  while @nodes[at].size > size {
    node = @nodes[at]
    at = if @nodes[node.jump].size >= size { node.jump } else { node.before }
  }

  at
}

pub fn Routes.arc_at(self, route: Route, index: Int) -> u32 {
  require 0 <= index < @size_of(route)
  claim result == @lists[route][index]

  @nodes[@cut(route, index + 1)].last_arc
}

// Returns the size of the longest route that both of these were made from.
pub fn Routes.shared_size(self, one: Route, other: Route) -> Int {
  claim 0 <= result <= min(@lists[one].size, @lists[other].size)
    and @lists[one][..result] == @lists[other][..result]

  var a = @cut(one, @size_of(other)), b = @cut(other, @size_of(one))
  while a != b {
    (x, y) = (@nodes[a], @nodes[b])
    (a, b) = if x.jump == y.jump { (x.before, y.before) } else { (x.jump, y.jump) }
  }

  @size_of(a)
}

// Lists a route's arcs, without the first `skipped`.
pub fn Routes.arcs(self, route: Route, skipped: Size = 0) -> List<Int> {
  require route < @nodes.size
  claim result == @lists[route][min(skipped, @lists[route].size)..]

  var arcs = List<Int>(), at = route
  while @nodes[at].size > skipped {
    invariant at < @lists.size and @lists[route] == @lists[at] + arcs.reversed()

    arcs.push(@nodes[at].last_arc)
    at = @nodes[at].before
  }

  arcs.reverse()
  arcs
}
