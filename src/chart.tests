type Arrival { side: Side, label: Label, width: Int }
type Category = n | v

test "each compatible pair meets once, in whatever order its entries arrive" (
  arrivals: List<(Side, Category)>,
) {
  rules = grammar.read("S -> N V | V V", ["N", "V"])
  var junction = Junction(), filed = List<Arrival>(), held = List<(Arrival, Meeting)>()
  for index, (side, category) in arrivals {
    arrival = Arrival { side, label: Int(category), width: index + 1 }
    entry = Entry { label: arrival.label, count: Nat.from_u64(1) }
    for meeting in junction.file(side, arrival.width, [entry], rules.symbols) {
      held.push((arrival, meeting))
    }

    filed.push(arrival)
  }

  // The meetings are only read now, as by a thread that was slow. A width stands for its entry.
  var met = List<(Int, Int, Text)>()
  for (arrival, meeting) in held {
    for index in 0..meeting.partners.size() {
      other = meeting.partners.width_at(index)
      (left, right) = if arrival.side is :end {
        (arrival.width, other)
      } else {
        (other, arrival.width)
      }

      met.push((left, right, rules.name(meeting.result)))
    }
  }

  var expected = List<(Int, Int, Text)>()
  for left in filed.filter(each => each.side is :end) {
    for right in filed.filter(each => each.side is :start and rules.name(each.label) == "V") {
      expected.push((left.width, right.width, "{rules.name(left.label)} V"))
    }
  }

  expect met.sorted() == expected.sorted()
}
