import sim

// Joins the arcs in a drawn order.
fn Routes.of(edit self, arcs: [Int]) -> Route {
  if arcs is [only] { return u32(only) }
  cut = 1 + Sim.below(arcs.size - 1)
  before = @of(arcs[..cut])
  after = @of(arcs[cut..])
  @join(before, after)
}

fn in_order(arcs: [u8]) -> List<Int> { Set.of(arcs).keys().map(arc => Int(arc)).sorted() }

test "a route has its arcs, and one number however it's put together" (one: u8, more: List<u8>) {
  arcs = in_order(more + [one])
  var routes = Routes(256)
  route = routes.of(arcs)
  expect routes.of(arcs) == route and routes.arcs(route) == arcs
  for least in 0..=256 {
    expect routes.arc_from(route, least) == arcs.filter(arc => arc >= least).min()
  }
}

test "two routes part at the first arc that only one has" (shared: List<u8>, a: u8, b: u8) {
  (ones, others) = (in_order(shared + [a]), in_order(shared + [b]))
  var routes = Routes(256)
  one = routes.of(ones)
  other = routes.of(others)
  if (ones + others).filter(arc => ones.has(arc) != others.has(arc)).min() is some(first) {
    expect routes.parting(one, other) == first and routes.parting(other, one) == first
  } else {
    expect one == other
  }
}
