// What follows from each place being kept exactly once.
part of schedule

proof fn lent_is_not_parked(schedule: Schedule, index: Int) {
  require 0 <= index < schedule.lent.size
  claim not schedule.parked.has(schedule.lent[index].from)
}

// If the place that's printed next is in a queue, the queue's next work starts there.
proof fn queued_is_next(schedule: Schedule, queue: [Writing]) {
  require is_queue(queue), every place: Place { queued(queue, place) <= schedule.keepers(place) }
  claim if queue.last() is some(next) {
    schedule.printed < schedule.end
      and (queued(queue, schedule.printed) == 0 or next.span().from == schedule.printed)
  }
}

// When no job is held and no chart is open, either all is printed or the next place is at hand.
proof fn something_is_next(schedule: Schedule) {
  spec printed = schedule.printed
  claim if schedule.lent.is_empty() and schedule.charts.is_empty() {
    if printed == schedule.end {
      schedule.awaits_nothing()
    } else {
      schedule.parked.has(printed)
        or (schedule.writing.last() is some(next) and next.span().from == printed)
        or (schedule.early_writing.last() is some(early) and early.span().from == printed)
    }
  }

  queued_is_next(schedule, schedule.writing)
  queued_is_next(schedule, schedule.early_writing)
  prove every from, _ in schedule.parked { printed <= from and from < schedule.end }
}
