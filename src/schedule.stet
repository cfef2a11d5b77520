// Decides what each thread does next with a window of the text, and puts the answers back in order.
//
// Short lines are handed out several at a time. A thread that finds a line to be long hands it
// back, and all threads then share that line's agenda of tiles, and after that its items.
import ./agenda { Threads }
import ./filler { Meeting }
import ./open_chart { OpenChart, Order }
import ./share { LongLine, Piece, Place, Share, Span, Writing, span_of }
import ./window { Lines }

part proofs/schedule

pub type Job =
  | print(List<Piece>)
  | write(Writing)
  | fill(Frozen<LongLine>, List<Order>)
  | collect(Frozen<LongLine>)  // its chart is full, and has to be taken out of the stripes

// After `:wait`, another thread's job may still lead to more.
pub type Turn = work(Job) | wait | finished

// The shares of a job that writes or collects have to make up its span, in order.
pub type Outcome = printed(bytes: Int) | wrote(List<Share>) | filled(at: Int, found: List<Meeting>)

// Output waits in memory until its turn comes, so work is held back once this much is waiting.
// `ahead` is for the line that's begun early.
pub data Limits { backlog: Int, ahead: Int }

// A long line, and the tiles of its chart that the threads have yet to fill.
data SharedChart { long_line: Frozen<LongLine>, open: OpenChart }

fn SharedChart.new(take long_line: Frozen<LongLine>, threads: Threads) -> SharedChart {
  claim result.long_line == old long_line and result.open.agenda.held == 0
  claim every blocks in result.long_line.tiles_with_words {
    result.open.agenda.awaits(blocks.width, blocks.start)
  }

  SharedChart { open: OpenChart(long_line.tiles_with_words, threads), long_line }
}

// A window's longest line may take longer than all those after it, so it's begun first. `early` is
// where it starts, and `early_writing` has its work.
pub type Schedule {
  threads: Threads,
  limits: Limits,
  early: Int?,
  writing: List<Writing>,  // the latest first
  early_writing: List<Writing>,
  lent: List<Span> = [],  // of the jobs that are being written or collected
  charts: List<SharedChart> = [],
  parked: Map<Place, Piece> = Map(),  // by where they start
  backlog: Int = 0,                   // how many bytes are parked or being printed
  early_backlog: Int = 0,             // and how many of them are parked for the early line
  pub readonly printed: Place = Place { at: 0 },
  pub readonly end: Place,
  is_printing: Bool = false,
}
  // No line or item is lost or doubled: all that's still to be printed is in exactly one place.
  claim every place: Place { @keepers(place) == Int(@printed <= place and place < @end) }
  claim @printed <= @end
  claim is_queue(@writing) and is_queue(@early_writing)
  claim every span in @lent { span.from < span.to }
  claim every chart in @charts { chart.long_line.span.start < chart.long_line.span.end }
  claim every from, piece in @parked { piece.span.from == from and from < piece.span.to }
  claim every method { @end == old @end }

// How many of the schedule's items have this place in their span.
spec fn Schedule.keepers(self, place: Place) -> Int {
  queued(@writing, place)
    + queued(@early_writing, place)
    + @lent.count(span => span.has(place))
    + @charts.count(chart => span_of(chart.long_line.span).has(place))
    + @parked.values().count(piece => piece.span.has(place))
}

spec fn queued(queue: [Writing], place: Place) -> Int {
  queue.count(each => each.span().has(place))
}

spec fn is_queue(queue: [Writing]) -> Bool {
  (every each in queue { each.is_sound() })
    and every j in 0..queue.size, i in 0..j { queue[j].span().from <= queue[i].span().from }
}

// How many jobs have been taken and not finished.
pub spec fn Schedule.held(self) -> Int {
  @lent.size + Int(@is_printing) + @charts.sum(chart => chart.open.agenda.held)
}

spec fn Schedule.awaits_nothing(self) -> Bool {
  @writing.is_empty() and @early_writing.is_empty() and @charts.is_empty() and @parked.is_empty()
}

// `early` is where one of the batches starts.
pub fn Schedule.new(
  batches: [Lines],
  size: Size,
  early: Int?,
  threads: Threads,
  limits: Limits,
) -> Schedule {
  proved require window.cover(batches, size)
  claim result.printed == Place { at: 0 }
    and result.end == Place { at: size }
    and result.held() == 0

  var writing = List<Writing>(), early_writing = List<Writing>()
  for done, batch in reverse batches {
    spec from = Place { at: if done < batches.size { batches[done].start } else { size } }

    invariant every place: Place {
      queued(writing, place) + queued(early_writing, place)
        == Int(from <= place and place < Place { at: size })
    }

    if batch.start == early {
      early_writing.push(:lines(batch))
    } else {
      writing.push(:lines(batch))
    }
  }

  Schedule { threads, limits, early, writing, early_writing, end: Place { at: size } }
}

type Choice = print | chart(Int) | early | write | wait | finished

// Printing frees memory, and so does finishing a chart. The work that printing waits for is never
// held back, so the window always gets done.
fn Schedule.choose(self) -> Choice {
  claim (result is :finished) == (@held() == 0 and @awaits_nothing())
  claim if result is :finished { @printed == @end }
  claim if result is :wait { @held() > 0 }
  claim if result is :print { not @is_printing and @parked.has(@printed) }

  proof something_is_next(self)
  if not @is_printing and @parked.has(@printed) { return :print }
  if @charts.find_where(chart => not chart.open.agenda.must_wait()) is some(index) {
    return :chart(index)
  }

  if @early_writing.last() is some(next)
      and (@early_backlog < @limits.ahead or (next.span().from == @printed and not @is_printing)) {
    return :early
  }

  if @writing.last() is some(next)
      and (@backlog - @early_backlog < @limits.backlog
        or (next.span().from == @printed and not @is_printing)) {
    return :write
  }

  is_empty = @writing.is_empty() and @early_writing.is_empty() and @charts.is_empty()
  is_idle = @lent.is_empty() and not @is_printing
  if is_idle and is_empty and @parked.is_empty() { :finished } else { :wait }
}

pub fn Schedule.must_wait(self) -> Bool { @choose() is :wait }

// Whoever gets a job has to pass its outcome to `finish`, and then ask again.
pub fn Schedule.next(edit self) -> Turn {
  // Parsing ends just when no thread holds work and none is waiting, and then all has been printed.
  claim (result is :finished) == ((old self).held() == 0 and (old self).awaits_nothing())
  claim if result is :finished { @printed == @end }

  // A thread only waits for another that holds a job, however much work is held back.
  claim if result is :wait { @held() > 0 }
  claim (result is :wait) == (old self).must_wait()
  claim @held() == (old self).held() + Int(result is :work(_))

  // One thread prints at a time, and goes on from where the last one stopped.
  claim if result is :work(:print(pieces)) {
    not old @is_printing
      and @is_printing
      and not pieces.is_empty()
      and lead(pieces, old @printed, @printed)
  } else {
    @printed == old @printed and @is_printing == old @is_printing
  }

  match @choose() {
    :wait => :wait
    :finished => :finished
    :print => :work(:print(@take_printable()))
    :chart(index) => :work(@take_tiles(index))
    :early => :work(:write(take_writing(edit @early_writing, edit @lent)))
    :write => :work(:write(take_writing(edit @writing, edit @lent)))
  }
}

// Whether these pieces lead from one place to another, with no gap or overlap.
spec fn lead(pieces: [Piece], from: Place, to: Place) -> Bool {
  (every i, piece in pieces {
    piece.span.from == if i == 0 { from } else { pieces[i - 1].span.to }
  }) and to == if pieces.last() is some(last) { last.span.to } else { from }
}

fn Schedule.take_printable(edit self) -> List<Piece> {
  proved require not @is_printing and @parked.has(@printed)
  claim @held() == (old self).held() + 1 and @is_printing
  claim not result.is_empty() and lead(result, old @printed, @printed)

  var pieces = List<Piece>()
  while @take_piece() is some(piece) { pieces.push(piece) }

  @is_printing = true
  pieces
}

fn Schedule.take_piece(edit self) -> Piece? {
  claim result == (old @parked).get(old @printed)
    and @printed == (result?.span.to else old @printed)
  claim @held() == (old self).held() and @is_printing == old @is_printing

  piece = try @parked.swap_remove(@printed)
  if piece.span.from.at == @early { @early_backlog -= piece.text.size }
  @printed = piece.span.to
  piece
}

fn Schedule.take_tiles(edit self, index: Int) -> Job {
  claim @held() == (old self).held() + 1 and (result is :fill(_, _) | :collect(_))
  claim @printed == old @printed and @is_printing == old @is_printing

  // The orders that leave a chart are the job's.
  claim OpenChart.next.calls.size == 1
  claim if last OpenChart.next returned some(taken) {
    result is :fill(of, given) and of == (old @charts)[index].long_line and given == taken
  }

  // A chart that stays open keeps its line.
  claim if result is :fill(_, _) { @charts[index].long_line == (old @charts)[index].long_line }

  if @charts[index].open.next() is some(orders) { return :fill(@charts[index].long_line, orders) }
  long_line = @charts.remove(index).long_line
  @lent.push(span_of(long_line.span))
  :collect(long_line)
}

// A line's items are handed out a few at a time, since there may be millions.
fn take_writing(edit queue: List<Writing>, edit lent: List<Span>) -> Writing {
  proved require is_queue(queue)
  claim is_queue(queue) and result.is_sound() and lent == old lent + [result.span()]
  claim every place: Place {
    queued(queue, place) + Int(result.span().has(place)) == queued(old queue, place)
  }

  next = queue.pop() else panic("this queue was chosen because it has work")
  (now, later) = next.split()
  if later is some(rest) { enqueue(edit queue, rest) }
  lent.push(now.span())
  now
}

fn enqueue(edit queue: List<Writing>, take writing: Writing) {
  proved require is_queue(queue) and writing.is_sound()
  claim is_queue(queue)
  claim every place: Place {
    queued(queue, place) == queued(old queue, place) + Int((old writing).span().has(place))
  }

  from = writing.span().from
  queue.insert(queue.partition_point(other => from < other.span().from), writing)
}

// Ends a job. What it leads to is added in the same step, so the schedule never looks empty too
// soon. Panics unless the outcome is that of a job that's held.
pub fn Schedule.finish(edit self, take outcome: Outcome) {
  claim @held() == (old self).held() - 1 and @printed == old @printed

  // The meetings that a job found are all handed in to their line's chart.
  claim if old outcome is :filled(_, _) { OpenChart.finish.calls.size == 1 }
  claim before OpenChart.finish(_, given) { old outcome is :filled(_, found) and given == found }
  claim if old outcome is :filled(at, _) {
    @charts.size == old @charts.size and every index, had in old @charts {
      @charts[index].long_line == had.long_line
        and (had.long_line.span.start == at or identical(@charts[index].open, had.open))
    }
  }

  match take outcome {
    :printed(bytes) => {
      if not @is_printing { panic("only the thread that prints says that it has") }
      (@backlog, @is_printing) = (@backlog - bytes, false)
    }
    :wrote(shares) => {
      count = shares.size
      for done, share in take shares {
        invariant @held() == (old self).held() - Int(done == count and done > 0)

        is_last = @take_back(share)
        if is_last != (done == count - 1) { panic("a job's shares make up its span") }
      }

      if count == 0 { panic("a job's shares make up its span") }
    }
    :filled(at, found) => {
      index = @charts.find_where(each => each.long_line.span.start == at)
        else panic("a chart stays open while some of its tiles are held")

      @charts[index].open.finish(found)
    }
  }
}

// Takes back the start of a span that was lent, and returns whether that was all of it.
fn Schedule.take_back(edit self, take share: Share) -> Bool {
  claim @held() == (old self).held() - Int(result) and @printed == old @printed

  span = share.span()
  index =
    @lent.find_where(each => each.from == span.from) else panic("a share is of a job that's held")
  if not share.is_sound() or @lent[index].to < span.to {
    panic("a share lies within its job's span")
  }

  proof lent_is_not_parked(self, index)
  is_all = @lent[index].to == span.to
  if is_all { _ = @lent.swap_remove(index) } else { @lent[index].from = span.to }
  match take share {
    :done(piece) => {
      @backlog += piece.text.size
      if span.from.at == @early { @early_backlog += piece.text.size }
      @parked[span.from] = piece
    }
    :later(writing) => if span.from.at == @early {
      enqueue(edit @early_writing, writing)
    } else {
      enqueue(edit @writing, writing)
    }
    :shared(long_line) => @charts.push(SharedChart(long_line, @threads))
  }

  is_all
}
