// Answers a window of the text on several threads. All that they share and change is here: the
// schedule and its agendas behind one lock, and the stripes of the charts, each behind its own. No
// thread holds two locks, or multiplies counts while it holds one.
import cores
import io
import tasks
import ./agenda { Threads }
import ./best { Best }
import ./chart { Chart, ChartView, Junction }
import ./filler { Filler, Inputs, Meeting }
import ./grammar { Side }
import ./language { Language }
import ./lattice { Divider, Undividable }
import ./line { BlockSize, Line }
import ./open_chart { Order }
import ./report { Items, Parsed, Wanted }
import ./samples { Sampler }
import ./schedule { Job, Limits, Outcome, Schedule, Turn }
import ./share { LongLine, Piece, Share, Writing, span_of }
import ./tile { Tile }
import ./window { Lines }

// With `keeps_spaces`, a reading has a join at each space of its line. The fields after that change
// no answer, and tests make them small.
pub data Settings {
  threads: Threads,
  wanted: Wanted,
  shows_stats: Bool,
  keeps_spaces: Bool = false,
  block_size: BlockSize = 64,
  most_blocks_alone: Int = 4,    // a longer line is shared among the threads
  job_size: Int = 24 << 10,      // in bytes of text, times the items that they get
  bytes_per_thread: Size = 128,  // a shorter window starts fewer threads
  backlog_per_thread: Int = 1 << 20,
  most_ahead: Int = 16 << 20,
} where bytes_per_thread > 0

// A block of the line that starts at byte `at` of the window.
data Block { at: Int, index: Int }

fn Block.stripe(self) -> Int { @at + @index }

const stripe_count = 64

port Stripes {
  file_within(stripe: Int, block: Block, take tile: Frozen<Tile>)
  within(stripe: Int, block: Block) -> Frozen<Tile>
  file(stripe: Int, block: Block, side: Side, tile: Frozen<Tile>) -> List<Meeting>
  remove(stripe: Int, block: Block) -> Junction
}

locked type Stripe { junctions: Map<Block, Junction> = Map() }

Stripe is Stripes {
  fn file_within(edit self, _stripe: Int, block: Block, take tile: Frozen<Tile>) {
    @junctions[block] = Junction(tile)
  }

  fn within(self, _stripe: Int, block: Block) -> Frozen<Tile> { @junctions[block].within }

  fn file(edit self, _stripe: Int, block: Block, side: Side, tile: Frozen<Tile>) -> List<Meeting> {
    // The tile is filed once, and all of its meetings are returned.
    claim Junction.file.calls.size == 1
    claim last Junction.file(_, filed_side, filed) returned meetings
      and filed_side == side
      and filed == tile
      and meetings == result

    @junctions[block].file(side, tile)
  }

  fn remove(edit self, _stripe: Int, block: Block) -> Junction {
    @junctions.swap_remove(block) else panic("each block's own tile is filled first")
  }
}

port Work {
  // Ends the caller's last job, if it has one. Returns none if the caller has to wait.
  next(take outcome: Outcome?) -> Turn?
  note_no_reading()
}

locked type SharedSchedule {
  schedule: Schedule,
  changed: tasks.Notify,
  all_have_readings: Bool = true,
}

SharedSchedule is Work {
  // Only the end of a job can give a waiting thread something to do. Whoever ends one asks again in
  // the same step, and wakes the others if there's still work left, or if the window is done.
  fn next(edit self, take outcome: Outcome?) -> Turn? {
    // A thread sleeps only while another holds a job, and nobody is left asleep who could go on.
    claim if result is none { @schedule.held() > 0 and @schedule.must_wait() }
    claim @schedule.must_wait() or wake_others called

    if take outcome is some(ended) { @schedule.finish(ended) }
    turn = @schedule.next()
    if not @schedule.must_wait() { wake_others(@changed) }
    if turn is :wait { none } else { turn }
  }

  fn note_no_reading(edit self) { @all_have_readings = false }
}

// A claim can name this, and not std's own function.
fn wake_others(changed: tasks.Notify) { changed.wake_all() }

pub data Progress { next_line_number: Int = 1, all_have_readings: Bool = true }

// What every thread reads, and none changes.
type Context { text: Str, language: read Language, settings: Settings }

// Passes the answers for some whole lines to `print`, in order and from one thread at a time.
pub fn answer(
  text: Str,
  language: Language,
  settings: Settings,
  edit progress: Progress,
  print: concurrent fn([u8]) fails io.Error,
) {
  proved require language.has_costs or not settings.wanted.needs_costs()

  batch_size = settings.job_size / max(settings.wanted.most_items(), 1)
  batches = window.batches(text, progress.next_line_number, batch_size)
  threads = text.size.ceil_div(settings.bytes_per_thread).clamp(1, settings.threads)
  limits = Limits { backlog: threads * settings.backlog_per_thread, ahead: settings.most_ahead }
  changed = tasks.Notify.new()
  var shared = SharedSchedule {
    schedule: Schedule(batches.list, text.size, batches.longest, threads, limits),
    changed,
  }

  var stripes = List.filled_by(stripe_count, _ => Stripe {})
  context = Context { text, language, settings }
  with Work = edit shared, Stripes = edit stripes {
    cores.each(threads, _ => {
      var desk = Desk { divider: Divider(), filler: Filler(language.plan), sampler: Sampler() }
      var outcome: Outcome? = none
      loop {
        turn = Work.next(outcome.take()) else {
          :ok(later) = changed.wait_for_item(() => Work.next(none)) else return
          later
        }

        :work(job) = take turn else return
        outcome = desk.work_on(job, context, print)
      }
    })
  }

  // A canceled thread stops asking for work, and some lines would then have no answer.
  if shared.schedule.printed.at != text.size { panic("nothing cancels a parse") }
  progress.next_line_number = batches.next_number
  if not shared.all_have_readings { progress.all_have_readings = false }
}

// One thread's scratch space.
type Desk { divider: Divider, filler: Filler, sampler: Sampler }

fn Desk.work_on(
  edit self,
  take job: Job,
  context: Context,
  print: fn([u8]) fails io.Error,
) -> Outcome {
  match take job {
    :print(pieces) => {
      for piece in pieces { print(piece.text) }
      :printed(pieces.sum(piece => piece.text.size))
    }
    :write(:lines(lines)) => @answer_lines(lines, context)
    :write(:items(parsed, first, end)) => {
      var text = List<u8>()
      text.reserve(output_per_byte * parsed.span.size() * (end - first))
      @add_answer(edit text, parsed.value, first, end, context)
      :wrote([:done(Piece { span: Writing.items(parsed, first, end).span(), text })])
    }
    :fill(long_line, orders) => @fill_all(orders, long_line.value, context)
    :collect(long_line) => {
      LongLine { span, line, .. } = long_line.into_owned()
      junctions = List.filled_by(line.block_count(), index => {
        block = Block { at: span.start, index }
        Stripes.remove(block.stripe(), block)
      })

      :wrote([:later(all_items(context.parsed(span, line, Chart { junctions }, edit @filler)))])
    }
  }
}

// About how many bytes an item has for each byte of its line.
const output_per_byte = 10

fn all_items(take parsed: Parsed) -> Writing {
  end = parsed.items.size()
  :items(Frozen.of(parsed), 0, end)
}

fn Context.parsed(
  self,
  span: Lines,
  take line: Line,
  take chart: Chart,
  edit filler: Filler,
) -> Parsed {
  readings = chart.readings(line, @language.plan)
  if readings.is_zero() { Work.note_no_reading() }
  items: Items = match @settings.wanted {
    _ if readings.is_zero() => :no_reading
    :samples(most) => :samples(samples.how_many(readings, most))
    :best(most) =>
      :divisions(Best(ChartView { chart, line, language: @language }, most, edit filler))
  }

  items_per_job = max(@settings.job_size / span.size(), 1)
  Parsed { span, line, chart, readings, items, items_per_job }
}

fn Desk.add_answer(
  edit self,
  edit out: List<u8>,
  parsed: Parsed,
  first: Int,
  end: Int,
  context: Context,
) {
  parsed.add_answer(
    edit out,
    first,
    end,
    context.language,
    context.settings.shows_stats,
    edit @sampler,
    edit @filler,
  )
}

// Answers lines until one turns out to be worth sharing, and hands back that one and the rest.
fn Desk.answer_lines(edit self, lines: Lines, context: Context) -> Outcome {
  (language, settings) = (context.language, context.settings)
  var text = List<u8>(), rest = lines, done = lines.start
  var shares = List<Share>()
  while rest.size() > 0 {
    (span, after) = rest.split_first(context.text)
    rest = after
    if @divide(edit text, span, context) is some(line) {
      if line.block_count() > settings.most_blocks_alone {
        long_line = LongLine { span, tiles_with_words: line.tiles_with_words(), line }
        shares.push(:shared(Frozen.of(long_line)))
        break
      }

      chart = Chart.filled_alone(line, language.plan, edit @filler)
      parsed = context.parsed(span, line, chart, edit @filler)
      if parsed.items.size() > parsed.items_per_job {
        shares.push(:later(all_items(parsed)))
        break
      }

      if text.is_empty() {
        text.reserve(output_per_byte * lines.size() * parsed.items.size())
      }

      @add_answer(edit text, parsed, 0, parsed.items.size(), context)
    }

    done = span.end
  }

  if done > lines.start {
    shares.insert(0, :done(Piece { span: span_of(Lines { ..lines, end: done }), text }))
  }

  if rest.size() > 0 { shares.push(:later(:lines(rest))) }
  :wrote(shares)
}

// Returns none if the line is blank, or if it can't be divided and `out` now says so.
fn Desk.divide(edit self, edit out: List<u8>, span: Lines, context: Context) -> Line? {
  text = context.text[span.start..span.end]
  (letters, spaces) = if context.settings.keeps_spaces {
    report.letters_and_spaces(text)
  } else {
    (report.letters(text), [])
  }

  if letters.is_empty() { return none }

  lattice = context.language.divide(letters, edit @divider, spaces) catch Undividable { reached } {
    report.add_undividable(edit out, span.number, letters, spaces, reached)
    Work.note_no_reading()
    return none
  }

  Line(lattice, context.language.plan, context.settings.block_size)
}

fn Desk.fill_all(
  edit self,
  take orders: List<Order>,
  long_line: LongLine,
  context: Context,
) -> Outcome {
  // Each order is filled, and the meetings of them all are handed back for this line.
  claim Desk.fill.calls.size == (old orders).size
  claim before Desk.fill(_, order, _, _, _) { order == (old orders)[Desk.fill.calls.size] }
  claim result is :filled(at, meetings)
    and at == long_line.span.start
    and meetings == Stripes.file.calls.flat_map(call => call.result else [])

  var found = List<Meeting>()
  for order in take orders { @fill(order, long_line, context, edit found) }
  :filled(long_line.span.start, found)
}

// Fills a tile and files it. Adds its meetings with the tiles that were there before to `found`.
fn Desk.fill(
  edit self,
  take order: Order,
  long_line: LongLine,
  context: Context,
  edit found: List<Meeting>,
) {
  spec wanted = (old order).blocks

  // The tile is filled once, from the meetings in its order.
  claim Filler.fill.calls.size == 1
  claim before Filler.fill(_, _, _, stretch, given) {
    stretch == wanted
      and (wanted.width == 1 or (given is some(all) and all.meetings == (old order).meetings))
  }

  // A tile that spans several blocks and has entries is filed once at each of its ends.
  claim before Stripes.file(stripe, block, side, tile) {
    block.at == long_line.span.start
      and block.index == wanted.start + (if side is :start { 0 } else { wanted.width - 1 })
      and stripe == block.at + block.index
      and last Filler.fill returned filled
      and filled == tile.value
  }

  claim Stripes.file(side: :start).calls.size <= 1 and Stripes.file(side: :end).calls.size <= 1
  claim wanted.width == 1
    or (last Filler.fill returned filled and filled.counts.is_empty())
    or (Stripes.file(side: :start) called and Stripes.file(side: :end) called)

  // None of its meetings is lost or repeated.
  claim found == old found + Stripes.file.calls.flat_map(call => call.result else [])

  (blocks, at) = (order.blocks, long_line.span.start)
  (first, last) = (Block { at, index: blocks.start }, Block { at, index: blocks.last() })
  if blocks.width == 1 {
    tile = Frozen.of(@filler.fill(long_line.line, context.language.plan, blocks, none))
    Stripes.file_within(first.stripe(), first, tile)
    return
  }

  inputs = Inputs {
    first: Stripes.within(first.stripe(), first),
    last: Stripes.within(last.stripe(), last),
    meetings: take order.meetings,
  }

  tile = Frozen.of(@filler.fill(long_line.line, context.language.plan, blocks, inputs))
  if tile.is_blank() { return }
  found.append(Stripes.file(last.stripe(), last, :end, tile))
  found.append(Stripes.file(first.stripe(), first, :start, tile))
}
