// The work that the threads share: stretches of the line that have partial readings waiting.
//
// A stretch's counts are final once every narrower stretch has been worked on. So the agenda hands
// out one width at a time, and moves on only when no thread still holds any of it.

// `width` of a line's blocks, from block `start` on. It stands for the tile of the entries that
// start in its first block and end in its last.
pub data Stretch { start: Int, width: Int }

pub fn Stretch.last(self) -> Int { @start + @width - 1 }

pub data Batch { width: Int, starts: List<Int> }

// After `:wait`, another thread's work may still add to the agenda.
pub type Turn = work(Batch) | wait | finished

pub type Threads = Int where 1 <= it <= 256

pub type Agenda {
  threads: Threads,
  pub readonly width: Int = 0,  // the width that's being handed out
  pub readonly ready: List<Int> = [],  // the starts of that width that nobody has taken
  pub readonly later: Map<Int, Set<Int>> = Map(),  // the starts of each wider one
  pub readonly held: Size = 0,  // how many batches have been taken and not finished
}
  claim every width, starts in @later { width > @width and not starts.is_empty() }
  claim every i in 0..@ready.size, j in 0..i { @ready[i] != @ready[j] }

// Whether a stretch has been added, and not yet handed out.
pub spec fn Agenda.awaits(self, width: Int, start: Int) -> Bool {
  (width == @width and @ready.has(start))
    or (@later.get(width) is some(starts) and starts.has(start))
}

spec fn Turn.has(self, width: Int, start: Int) -> Bool {
  self is :work(batch) and batch.width == width and batch.starts.has(start)
}

pub fn Agenda.new(threads: Threads) -> Agenda { Agenda { threads } }

pub fn Agenda.is_finished(self) -> Bool { @held == 0 and @ready.is_empty() and @later.is_empty() }

// Whether `next` would return `:wait`.
pub fn Agenda.must_wait(self) -> Bool { @held > 0 and @ready.is_empty() }

// Adds a stretch, unless it's already waiting.
pub fn Agenda.add(edit self, stretch: Stretch) {
  require stretch.width > @width
  claim every width: Int, start: Int {
    @awaits(width, start)
      == ((old self).awaits(width, start) or (width == stretch.width and start == stretch.start))
  }

  claim @held == old @held and @width == old @width

  _ = @later.get_or_insert(stretch.width, Set()).add(stretch.start)
}

// Whoever gets a batch has to pass what it leads to to `finish`, and then ask again.
pub fn Agenda.next(edit self) -> Turn {
  // Parsing ends just when no thread holds work and none is waiting.
  claim (result is :finished) == (old self).is_finished()
  claim if result is :finished {
    old @held == 0 and every width: Int, start: Int { not (old self).awaits(width, start) }
  }

  // A thread only waits for another that holds work.
  claim if result is :wait { @held > 0 }
  claim (result is :wait) == (old self).must_wait()
  claim @held == old @held + Int(result is :work(_))

  // No stretch is lost or made up.
  claim every width: Int, start: Int {
    (old self).awaits(width, start) == (@awaits(width, start) or result.has(width, start))
  }

  // A stretch that's handed out is off the agenda, and its width can't be added again.
  claim every width: Int, start: Int { not (result.has(width, start) and @awaits(width, start)) }
  claim @width >= old @width
  claim if result is :work(batch) {
    every i in 0..batch.starts.size, j in 0..i { batch.starts[i] != batch.starts[j] }
  }

  // No stretch is handed out while a narrower one is held or waiting.
  claim if old @held > 0 { @width == old @width }
  claim if result is :work(batch) {
    batch.width == @width
      and not batch.starts.is_empty()
      and every width: Int, start: Int { not @awaits(width, start) or width >= batch.width }
  }

  while @ready.is_empty() {
    invariant @is_finished() == (old self).is_finished()

    if @held > 0 { return :wait }
    if @later.is_empty() { return :finished }
    @width += 1
    if @later.swap_remove(@width) is some(starts) { @ready = starts.keys() }
  }

  // Batches shrink as the width runs out, so that the threads end it together.
  share = max(@ready.size / (2 * @threads), 1)
  @held += 1
  :work(Batch { width: @width, starts: @ready.split_off(max(@ready.size - share, 0)) })
}

// Ends a batch. What it found is added in the same step, so the agenda never looks empty too soon.
pub fn Agenda.finish(edit self, found: [Stretch]) {
  require @held > 0
  claim @held == old @held - 1 and @width == old @width
  claim every stretch in found { @awaits(stretch.width, stretch.start) }
  claim every width: Int, start: Int {
    @awaits(width, start) or not (old self).awaits(width, start)
  }

  for stretch in found { @add(stretch) }
  @held -= 1
}
