// Fills the chart on several threads. All that they share and change is here: one agenda behind a
// lock, and a stripe of the chart for each vertex, each behind its own. No thread holds two locks,
// or multiplies counts while it holds one.
import big { Nat }
import cores
import tasks
import ./agenda { Agenda, Batch, Pace, Stretch, Turn }
import ./chart { Chart, Entry, Junction, Meeting, Side }
import ./entries { Entries, Sums }
import ./grammar { Symbol }
import ./language { Language }
import ./lattice { Lattice }
import ./neighbors { Surroundings }

// The vertex picks the stripe.
port Stripes {
  file(vertex: Int, side: Side, width: Int, entries: [Entry], symbols: [Symbol]) -> List<Meeting>
  lend_sums(vertex: Int, side: Side) -> Sums
  return_sums(vertex: Int, side: Side, take sums: Sums)
}

// `sums` has those of each side, or none while they're lent.
locked type Stripe { junction: Junction = Junction(), sums: [Sums?; 2] = [Sums(), Sums()] }

Stripe is Stripes {
  fn file(
    edit self,
    _vertex: Int,
    side: Side,
    width: Int,
    entries: [Entry],
    symbols: [Symbol],
  ) -> List<Meeting> {
    @junction.file(side, width, entries, symbols)
  }

  fn lend_sums(edit self, _vertex: Int, side: Side) -> Sums {
    @sums[Int(side)].take() else panic("only one stretch of a width starts or ends at a vertex")
  }

  fn return_sums(edit self, _vertex: Int, side: Side, take sums: Sums) { @sums[Int(side)] = sums }
}

port Work {
  next() -> Turn?  // none if the caller has to wait
  finish(found: [Stretch], pairs: Int)
}

locked type SharedAgenda { agenda: Agenda, changed: tasks.Notify, pairs: Int = 0 }

SharedAgenda is Work {
  // A thread only waits while another holds work. The last to finish always asks again, so it's
  // the one that opens the next width or finds the end, and it wakes the others.
  fn next(edit self) -> Turn? {
    was_empty = @agenda.ready.is_empty()
    turn = @agenda.next()
    if turn is :finished or (was_empty and not @agenda.ready.is_empty()) { @changed.wake_all() }
    if turn is :wait { none } else { turn }
  }

  fn finish(edit self, found: [Stretch], pairs: Int) {
    @agenda.finish(found)
    @pairs += pairs
  }
}

// What every thread reads, and none changes.
type Job { lattice: read Lattice, language: read Language, surroundings: Surroundings }

pub fn parse(lattice: Lattice, language: Language, pace: Pace) -> Chart {
  surroundings =
    Surroundings(lattice, language.dictionary.category_sets, language.word_category_count)
  job = Job { lattice, language, surroundings }
  changed = tasks.Notify.new()
  var shared = SharedAgenda { agenda: Agenda(pace), changed }
  for start in 0..lattice.vertices.size {
    for arc in lattice.leaving(start) {
      shared.agenda.add(Stretch { start, width: arc.to - start })
    }
  }

  var stripes = List.filled_by(lattice.vertices.size, _ => Stripe {})

  // A width has at most one stretch for each vertex, so more threads than this would get no batch.
  threads = min(pace.threads, stripes.size.ceil_div(pace.min_batch))
  with Work = edit shared, Stripes = edit stripes {
    cores.each(threads, _ => {
      while changed.wait_for_item(() => Work.next()) is :ok(:work(batch)) {
        job.work_on_batch(batch)
      }
    })
  }

  // A canceled thread stops asking for work, and a partial chart would give a wrong count.
  if not shared.agenda.is_finished() { panic("nothing cancels a parse") }

  var junctions = List<Junction>()
  for stripe in take stripes { junctions.push(take stripe.junction) }
  Chart { junctions, pairs: shared.pairs }
}

fn Job.work_on_batch(self, batch: Batch) {
  var found = List<Stretch>(), pairs = 0
  for start in batch.starts {
    pairs += @work_on(Stretch { start, width: batch.width }, edit found)
  }

  Work.finish(found, pairs)
}

// Makes a stretch's entries, and combines them with their partners. Adds the stretches that this
// leads to to `found`, and returns the number of pairs.
fn Job.work_on(self, stretch: Stretch, edit found: List<Stretch>) -> Int {
  (start, width, end) = (stretch.start, stretch.width, stretch.end())
  symbols = @language.grammar.symbols[..]
  var at_start = Stripes.lend_sums(start, :start), at_end = Stripes.lend_sums(end, :end)
  entries = @entries_of(stretch, edit at_start, edit at_end)

  var pairs = 0
  for meeting in Stripes.file(end, :end, width, entries, symbols) {
    pairs += meeting.partners.size()
    at_start.combine(width, entries[meeting.entry], meeting, wider => {
      found.push(Stretch { start, width: wider })
    })
  }

  for meeting in Stripes.file(start, :start, width, entries, symbols) {
    pairs += meeting.partners.size()
    at_end.combine(width, entries[meeting.entry], meeting, wider => {
      found.push(Stretch { start: end - wider, width: wider })
    })
  }

  Stripes.return_sums(start, :start, at_start)
  Stripes.return_sums(end, :end, at_end)
  pairs
}

fn Job.entries_of(self, stretch: Stretch, edit at_start: Sums, edit at_end: Sums) -> List<Entry> {
  symbols = @language.grammar.symbols[..]
  var gathered = Entries()
  gathered.take_from(edit at_start, stretch.width, symbols)
  gathered.take_from(edit at_end, stretch.width, symbols)
  for arc in @lattice.leaving(stretch.start) {
    if arc.to != stretch.end() { continue }
    for label in @language.dictionary.category_sets[arc.categories] {
      gathered.add(Entry { label, count: Nat.from_u64(1) }, symbols)
    }
  }

  gathered.complete(symbols, label => {
    @language.neighbors.allow(label, @surroundings, stretch.start, stretch.end())
  })
}
