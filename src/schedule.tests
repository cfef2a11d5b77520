import ./language
import ./report { Parsed }
import ./setup { Counted }

// Each byte of the text is a line, and its answer is that byte.
fn answer_first(lines: Lines, count: Int) -> Outcome {
  end = min(lines.start + count, lines.end)
  text = List.filled_by(end - lines.start, at => u8(lines.start + at))
  var shares: List<Share> = [:done(Piece { span: span_of(Lines { ..lines, end }), text })]
  if end < lines.end { shares.push(:later(:lines(Lines { ..lines, start: end }))) }
  :wrote(shares)
}

fn of_twelve_lines(early: Int?, limits: Limits) -> Schedule {
  batches = List.filled_by(4, n => Lines { start: 3 * n, end: 3 * n + 3, number: 1 })
  Schedule(batches, 12, early, 3, limits)
}

type Few = Int where 0 <= it <= 3

test "all is printed once and in order, however jobs end and work is held back" (
  picks: List<u8>,
  early: Few?,
  backlog: Few,
  ahead: Few,
) {
  var schedule = of_twelve_lines(early.map(n => 3 * n), Limits { backlog, ahead })
  var held = List<Job>(), printed = List<u8>()

  // Each line takes at most one job to write and one to print.
  for step in 0..24 {
    while held.size < 3 and schedule.next() is :work(job) { held.push(job) }
    if held.is_empty() { break }

    pick = Int(picks.get(step) else 0)
    match held.remove(pick % held.size) {
      :write(:lines(lines)) => schedule.finish(answer_first(lines, pick / 3 % 3 + 1))
      :print(pieces) => {
        for piece in pieces { printed.extend(piece.text) }
        schedule.finish(:printed(pieces.sum(piece => piece.text.size)))
      }
      else => panic("no line is long")
    }
  }

  expect schedule.next() is :finished
  expect printed == List.filled_by(12, at => u8(at))
}

test "work is held back while too much output waits for an earlier line" {
  var schedule = of_twelve_lines(none, Limits { backlog: 3, ahead: 0 })
  :work(:write(:lines(first))) = schedule.next() else panic("there's work")
  :work(:write(:lines(second))) = schedule.next() else panic("there's work")
  schedule.finish(answer_first(second, 3))
  expect schedule.next() is :wait

  schedule.finish(answer_first(first, 3))
  expect schedule.next() is :work(:print([_, _]))
  expect schedule.next() is :wait

  schedule.finish(:printed(6))
  expect schedule.next() is :work(:write(_))
  expect schedule.next() is :work(:write(_))
}

test "the line that's begun early is held back by a limit of its own" {
  supplied = language.read("a S", "_ + _ -> _", "S -> S S")
  counted = Counted(supplied, "aaaa", 64)
  (line, chart, readings) = (counted.line, counted.chart, counted.readings())
  (first, long) = (Lines { start: 0, end: 1, number: 1 }, Lines { start: 1, end: 5, number: 2 })
  parsed = Parsed { span: long, line, chart, readings, items: :samples(5), items_per_job: 1 }

  var schedule = Schedule([first, long], 5, 1, 2, Limits { backlog: 100, ahead: 1 })
  expect schedule.next() is :work(:write(:lines(Lines { start: 1, .. })))
  expect schedule.next() is :work(:write(:lines(Lines { start: 0, .. })))
  schedule.finish(:wrote([:later(:items(Frozen.of(parsed), 0, 5))]))
  :work(:write(sample)) = schedule.next() else panic("no output waits yet")
  schedule.finish(:wrote([:done(Piece { span: sample.span(), text: ['s'] })]))
  expect schedule.next() is :wait

  // Once that's printed, it can run ahead again.
  schedule.finish(answer_first(first, 1))
  expect schedule.next() is :work(:print([_, _]))
  expect schedule.next() is :work(:write(:items(_, 1, 2)))
}
