import sim

test "a route has its arcs, and two share just those that they begin with" (size: u8) {
  var routes = Routes(), lists: List<List<Int>> = [[]]
  for arc in 0..size {
    before = if Sim.below(20) == 0 { Sim.below(lists.size) } else { lists.size - 1 }
    expect routes.add(u32(before), u32(arc)) == lists.size
    lists.push(lists[before] + [Int(arc)])
  }

  for _ in 0..20 {
    (one, other) = (u32(Sim.below(lists.size)), u32(Sim.below(lists.size)))
    shared = lists[one].count(arc => lists[other].has(arc))
    expect routes.shared_size(one, other) == shared
    expect routes.arcs(one) == lists[one] and routes.arcs(one, shared) == lists[one][shared..]
    for index, arc in lists[one] { expect routes.arc_at(one, index) == arc }
  }
}
