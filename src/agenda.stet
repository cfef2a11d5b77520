// The work that the threads share: stretches of the line that have partial readings waiting.
//
// A stretch's counts are final once every narrower stretch has been worked on. So the agenda hands
// out one width at a time, and moves on only when no thread still holds any of it.

// The stretch from vertex `start` to vertex `start + width`.
pub data Stretch { start: Int, width: Int }

pub fn Stretch.end(self) -> Int { @start + @width }

pub data Batch { width: Int, starts: List<Int> }

// After `:wait`, another thread's work may still add to the agenda.
pub type Turn = work(Batch) | wait | finished

pub type Threads = Int where 1 <= it <= 256

// A batch has at least `min_batch` stretches if that many are ready, since waking a thread takes
// longer than working on a few.
pub data Pace { threads: Threads, min_batch: Size = 16 } where min_batch >= 1

pub type Agenda {
  pace: Pace,
  pub readonly width: Int = 0,  // the width that's being handed out
  pub readonly ready: List<Int> = [],  // the starts of that width that nobody has taken
  pub readonly later: Map<Int, Set<Int>> = Map(),  // the starts of each wider one
  pub readonly held: Size = 0,  // how many batches have been taken and not finished
}

pub fn Agenda.new(pace: Pace) -> Agenda { Agenda { pace } }

pub fn Agenda.is_finished(self) -> Bool { @held == 0 and @ready.is_empty() and @later.is_empty() }

// Adds a stretch, unless it's already waiting.
pub fn Agenda.add(edit self, stretch: Stretch) {
  require stretch.width > @width

  _ = @later.get_or_insert(stretch.width, Set()).add(stretch.start)
}

// Whoever gets a batch has to pass what it leads to to `finish`, and then ask again.
pub fn Agenda.next(edit self) -> Turn {
  while @ready.is_empty() {
    if @held > 0 { return :wait }
    if @later.is_empty() { return :finished }
    @width += 1
    if @later.swap_remove(@width) is some(starts) { @ready = starts.keys() }
  }

  // Batches shrink as the width runs out, so that the threads end it together.
  share = max(@ready.size / (2 * @pace.threads), @pace.min_batch)
  @held += 1
  :work(Batch { width: @width, starts: @ready.split_off(max(@ready.size - share, 0)) })
}

// Ends a batch. What it found is added in the same step, so the agenda never looks empty too soon.
pub fn Agenda.finish(edit self, found: [Stretch]) {
  require @held > 0

  for stretch in found { @add(stretch) }
  @held -= 1
}
