fn one_at_a_time(stretches: [Stretch]) -> Agenda {
  var agenda = Agenda(2)
  for stretch in stretches { agenda.add(stretch) }
  agenda
}

test "an empty agenda isn't finished while a thread holds work" {
  var agenda = one_at_a_time([Stretch { start: 0, width: 1 }])
  expect agenda.next() == :work(Batch { width: 1, starts: [0] })
  expect agenda.next() == :wait
  agenda.finish([Stretch { start: 0, width: 5 }])
  expect agenda.next() == :work(Batch { width: 5, starts: [0] })
  agenda.finish([])
  expect agenda.next() == :finished
}

test "a wider stretch waits until the narrower ones are done" {
  var agenda = one_at_a_time([Stretch { start: 0, width: 2 }, Stretch { start: 1, width: 1 }])
  expect agenda.next() == :work(Batch { width: 1, starts: [1] })
  expect agenda.next() == :wait
}

type Small = Int where 1 <= it <= 3
type Step = ask | finish(List<(Small, Small)>)

test "each stretch is handed out once, narrowest first" (steps: List<Step>) {
  var added = Set.of(List.filled_by(5, start => Stretch { start, width: 1 }))
  var agenda = one_at_a_time(added.keys()), handed_out = List<Stretch>()
  for step in steps {
    match step {
      :ask => if agenda.next() is :work(batch) {
        handed_out.extend(batch.starts.map(start => Stretch { start, width: batch.width }))
      }
      :finish(leads) => if agenda.held > 0 {
        found = leads.map(((start, more)) => Stretch { start, width: agenda.width + more })
        added.extend(found)
        agenda.finish(found)
      }
    }
  }

  while not agenda.is_finished() {
    match agenda.next() {
      :work(batch) =>
        handed_out.extend(batch.starts.map(start => Stretch { start, width: batch.width }))
      :wait | :finished => agenda.finish([])
    }
  }

  expect handed_out.size == added.size and Set.of(handed_out) == added
  expect handed_out.map(stretch => stretch.width).is_sorted()
}
