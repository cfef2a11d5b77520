// Decides what each thread does next with a window of the text, and puts the answers back in order.
//
// Short lines are handed out several at a time. A thread that finds a line to be long hands it
// back, and all threads then share that line's agenda of tiles, and after that its samples.
import ./agenda { Threads }
import ./filler { Meeting }
import ./open_chart { LongLine, OpenChart, Order }
import ./report { Parsed }
import ./window { Lines }

// A place in the output: before this sample of the line that starts at this byte. All that comes
// before a line's first sample counts as part of it.
pub data Place { at: Int, sample: Int = 0 }

Place is Ordered

pub data Piece { from: Place, to: Place, text: List<u8> }

// Work that makes output. `end` is 0 if the line has no samples.
pub type Writing = lines(Lines) | samples(parsed: Frozen<Parsed>, first: Int, end: Int)

pub type Job =
  | print(List<Piece>)
  | write(Writing)
  | fill(Frozen<LongLine>, List<Order>)
  | collect(Frozen<LongLine>)  // its chart is full, and has to be taken out of the stripes

// After `:wait`, another thread's job may still lead to more.
pub type Turn = work(Job) | wait | finished

pub type Outcome =
  | printed(bytes: Int)
  | wrote(piece: Piece?, rest: List<Writing>, long_line: Frozen<LongLine>?)
  | filled(at: Int, found: List<Meeting>)

// Output waits in memory until its turn comes, so work is held back once this much is waiting.
// `ahead` is for the line that's begun early.
pub data Limits { backlog: Int, ahead: Int }

// A window's longest line may take longer than all those after it, so it's begun first. `early` is
// where it starts, and `early_writing` has its work.
pub type Schedule {
  threads: Threads,
  limits: Limits,
  early: Int?,
  pub readonly held: Size = 0,  // how many jobs have been taken and not finished
  writing: List<Writing>,       // the latest first
  early_writing: List<Writing>,
  charts: List<OpenChart> = [],
  parked: Map<Place, Piece> = Map(),  // by where they start
  backlog: Int = 0,                   // how many bytes are parked or being printed
  early_backlog: Int = 0,             // and how many of them are parked for the early line
  pub readonly printed: Place = Place { at: 0 },
  is_printing: Bool = false,
}

// `batches` have to cover the window in order, and `early` is where one of them starts.
pub fn Schedule.new(batches: [Lines], early: Int?, threads: Threads, limits: Limits) -> Schedule {
  var writing = List<Writing>(), early_writing = List<Writing>()
  for batch in reverse batches {
    if batch.start == early {
      early_writing.push(:lines(batch))
    } else {
      writing.push(:lines(batch))
    }
  }

  Schedule { threads, limits, early, writing, early_writing }
}

fn Writing.place(self) -> Place {
  match self {
    :lines(lines) => Place { at: lines.start }
    :samples(parsed, first, _) => Place { at: parsed.span.start, sample: first }
  }
}

spec fn Schedule.awaits_nothing(self) -> Bool {
  @writing.is_empty() and @early_writing.is_empty() and @charts.is_empty() and @parked.is_empty()
}

type Choice = print | chart(Int) | early | write | wait | finished

// Printing frees memory, and so does finishing a chart. The work that printing waits for is never
// held back, so the window always gets done.
fn Schedule.choose(self) -> Choice {
  claim (result is :finished) == (@held == 0 and @awaits_nothing())

  if not @is_printing and @parked.has(@printed) { return :print }
  if @charts.find_where(chart => not chart.agenda.must_wait()) is some(index) {
    return :chart(index)
  }

  if @early_writing.last() is some(next)
      and (@early_backlog < @limits.ahead or (next.place() == @printed and not @is_printing)) {
    return :early
  }

  if @writing.last() is some(next)
      and (@backlog - @early_backlog < @limits.backlog
        or (next.place() == @printed and not @is_printing)) {
    return :write
  }

  is_empty = @writing.is_empty() and @early_writing.is_empty() and @charts.is_empty()
  if @held == 0 and is_empty and @parked.is_empty() { :finished } else { :wait }
}

pub fn Schedule.must_wait(self) -> Bool { @choose() is :wait }

// Whoever gets a job has to pass its outcome to `finish`, and then ask again.
pub fn Schedule.next(edit self) -> Turn {
  // Parsing ends just when no thread holds work and none is waiting.
  claim (result is :finished) == (old @held == 0 and (old self).awaits_nothing())
  claim @held == old @held + Int(result is :work(_))

  job: Job = match @choose() {
    :wait => return :wait
    :finished => return :finished
    :print => :print(@take_printable())
    :chart(index) => @take_tiles(index)
    :early => :write(take_writing(edit @early_writing))
    :write => :write(take_writing(edit @writing))
  }

  @held += 1
  :work(job)
}

fn Schedule.take_printable(edit self) -> List<Piece> {
  var pieces = List<Piece>()
  while @parked.swap_remove(@printed) is some(piece) {
    if piece.from.at == @early { @early_backlog -= piece.text.size }
    @printed = piece.to
    pieces.push(piece)
  }

  @is_printing = true
  pieces
}

fn Schedule.take_tiles(edit self, index: Int) -> Job {
  orders = @charts[index].next() else return :collect(@charts.remove(index).long_line)
  :fill(@charts[index].long_line, orders)
}

// A line's samples are handed out a few at a time, since there may be millions.
fn take_writing(edit queue: List<Writing>) -> Writing {
  next = queue.pop() else panic("this queue was chosen because it has work")
  :samples(parsed, first, end) = next else return next
  cut = min(end, first + parsed.samples_per_job)
  if cut < end { queue.push(:samples(parsed, cut, end)) }
  :samples(parsed, first, cut)
}

// Ends a job. What it leads to is added in the same step, so the schedule never looks empty too
// soon.
pub fn Schedule.finish(edit self, take outcome: Outcome) {
  require @held > 0
  claim @held == old @held - 1

  @held -= 1
  match take outcome {
    :printed(bytes) => (@backlog, @is_printing) = (@backlog - bytes, false)
    :wrote(piece, rest, long_line) => {
      if take piece is some(written) { @park(written) }
      for writing in take rest { @queue(writing) }
      if take long_line is some(opened) { @charts.push(OpenChart(opened, @threads)) }
    }
    :filled(at, found) => {
      edit chart = @charts.first_where(each => each.long_line.span.start == at)
        else panic("a chart stays open while some of its tiles are held")

      chart.finish(found)
    }
  }
}

fn Schedule.park(edit self, take piece: Piece) {
  @backlog += piece.text.size
  if piece.from.at == @early { @early_backlog += piece.text.size }
  @parked[piece.from] = piece
}

fn Schedule.queue(edit self, take writing: Writing) {
  place = writing.place()
  edit queue = if place.at == @early { @early_writing } else { @writing }
  queue.insert(queue.partition_point(other => place < other.place()), writing)
}
