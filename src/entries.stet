// Collects the ways to read a stretch, until they're all known and it's the stretch's turn.
import ./chart { Entry, Meeting }
import ./counts { Counts }
import ./grammar { Label, Symbol }

// Unfinished counts for the stretches that share one end.
//
// When two entries combine, the one that came second adds their product at its own far end, so all
// its products go to one place. A stretch's count is what has been added at its two ends.
pub type Sums { by_label: Map<Label, Counts> }

pub fn Sums.new() -> Sums { Sums { by_label: Map() } }

// Combines an entry of this width with the partners that it met. Calls `added` with each width
// whose count for that result is new here.
pub fn Sums.combine(edit self, width: Int, entry: Entry, meeting: Meeting, added: fn(Int)) {
  edit sums = @by_label.get_or_insert(meeting.result, Counts())
  sums.add_products(width, entry.count, meeting.partners.value, added)
}

// The entries of one stretch, with one for each label, in order of rank.
pub type Entries { list: List<Entry> }

pub fn Entries.new() -> Entries { Entries { list: [] } }

pub fn Entries.add(edit self, take entry: Entry, symbols: [Symbol]) {
  rank = symbols[entry.label].rank
  at = @list.partition_point(other => symbols[other.label].rank < rank)
  if at < @list.size and @list[at].label == entry.label {
    @list[at].count = @list[at].count.add(entry.count)
  } else {
    @list.insert(at, entry)
  }
}

// Moves in the counts for this width, which has to be the narrowest that `sums` has.
pub fn Entries.take_from(edit self, edit sums: Sums, width: Int, symbols: [Symbol]) {
  for label, edit counts in sums.by_label {
    if counts.take_narrowest(width) is some(count) { @add(Entry { label, count }, symbols) }
  }

  sums.by_label.retain((_, counts) => counts.size() > 0)
}

// Adds every category that the entries complete, and returns those whose labels pass `can_stand`.
// A category ranks above its bodies, so its count is whole by the time that it's reached.
pub fn Entries.complete(take self, symbols: [Symbol], can_stand: fn(Label) -> Bool) -> List<Entry> {
  var entries = self, at = 0
  while at < entries.list.size {
    if not can_stand(entries.list[at].label) {
      _ = entries.list.remove(at)
      continue
    }

    for label in symbols[entries.list[at].label].completes {
      entries.add(Entry { label, count: entries.list[at].count }, symbols)
    }

    at += 1
  }

  entries.list
}
