// What follows from each place being kept exactly once.
part of schedule

proof fn parked_is_kept(schedule: Schedule, from: Place) {
  claim if schedule.parked.get(from) is some(piece) {
    every place: Place {
      not piece.span.has(place) or schedule.parked.values().count(each => each.span.has(place)) > 0
    }
  }
}

proof fn lent_is_not_parked(schedule: Schedule, index: Int) {
  require 0 <= index < schedule.lent.size
  claim not schedule.parked.has(schedule.lent[index].from)

  from = schedule.lent[index].from
  parked_is_kept(schedule, from)
  prove schedule.lent.count(span => span.has(from)) > 0
  prove schedule.keepers(from) <= 1
}

// If the place that's printed next is in a queue, the queue's next work starts there.
proof fn queued_is_next(schedule: Schedule, queue: [Writing]) {
  require is_queue(queue), every place: Place { queued(queue, place) <= schedule.keepers(place) }
  claim if queue.last() is some(next) {
    schedule.printed < schedule.end
      and (queued(queue, schedule.printed) == 0 or next.span().from == schedule.printed)
  }

  if queue.last() is some(next) {
    prove queued(queue, next.span().from) > 0
    prove schedule.keepers(next.span().from) > 0
  }
}

// When no job is held and no chart is open, either all is printed or the next place is at hand.
proof fn something_is_next(schedule: Schedule) {
  spec printed = schedule.printed
  claim if schedule.lent.is_empty() and schedule.charts.is_empty() {
    if printed == schedule.end {
      schedule.awaits_nothing()
    } else {
      schedule.parked.has(printed)
        or (schedule.writing.last() is some(next) and next.span().from == printed)
        or (schedule.early_writing.last() is some(early) and early.span().from == printed)
    }
  }

  queued_is_next(schedule, schedule.writing)
  queued_is_next(schedule, schedule.early_writing)
  prove every from, _ in schedule.parked { printed <= from and from < schedule.end } by {
    parked_is_kept(schedule, from)
    prove schedule.keepers(from) > 0
  }

  prove schedule.keepers(printed) == Int(printed < schedule.end)
}
