// The chart: what has been recognized over each stretch of the line.
//
// Two entries can combine if one ends at the vertex where the other starts. So the chart has a
// junction for each vertex, and an entry is filed at the junctions of both its ends.
import big { Nat }
import ./agenda { Stretch }
import ./counts { Counts }
import ./grammar { Label, Pairing, Symbol }

// A label, and the number of ways in which some stretch can be read as it.
pub data Entry { label: Label, count: Nat }

// Which end of an entry, or of a stretch, is at a junction.
pub type Side = start | end

pub fn Side.opposite(self) -> Side {
  if self is :start { :end } else { :start }
}

// The partners that an entry with this symbol can have on this side.
pub fn Side.pairings(self, symbol: Symbol) -> [Pairing] {
  match self {
    :start => symbol.partners_before
    :end => symbol.partners_after
  }
}

// The new entry with this index has to be combined with each of `partners`, to make `result`.
pub data Meeting { entry: Int, result: Label, partners: Frozen<Counts> }

// Filing an entry copies a Frozen that a meeting still holds, so a meeting's partners never change.
pub type Junction {
  starting: Map<Label, Frozen<Counts>> = Map(),
  ending: Map<Label, Frozen<Counts>> = Map(),
}

pub fn Junction.new() -> Junction { Junction {} }

spec fn Junction.filed(self, side: Side) -> Map<Label, Frozen<Counts>> {
  if side is :start { @starting } else { @ending }
}

// Files the entries of one stretch, and returns the partners that were here before them. These are
// one step, so of any two partners just the second to arrive is told of the other.
pub fn Junction.file(
  edit self,
  side: Side,
  width: Int,
  entries: [Entry],
  symbols: [Symbol],
) -> List<Meeting> {
  // Each new entry meets all that had been filed here under each label that it can combine with.
  claim every index, entry in entries {
    every pairing in side.pairings(symbols[entry.label]) {
      if (old self).filed(side.opposite()).get(pairing.partner) is some(partners) {
        result.has(Meeting { entry: index, result: pairing.result, partners })
      }
    }
  }

  match side {
    :start => {
      for entry in entries {
        // Samples and totals are looked up by their ends, so here only a partner is ever needed.
        if not symbols[entry.label].partners_before.is_empty() { add(edit @starting, width, entry) }
      }

      meetings(@ending, entries, symbols, side)
    }
    :end => {
      for entry in entries { add(edit @ending, width, entry) }
      meetings(@starting, entries, symbols, side)
    }
  }
}

fn add(edit filed: Map<Label, Frozen<Counts>>, width: Int, entry: Entry) {
  edit same_label = filed.get_or_insert_by(entry.label, () => Frozen.of(Counts()))
  same_label.edit_value(counts => counts.push(width, entry.count))
}

fn meetings(
  across: Map<Label, Frozen<Counts>>,
  entries: [Entry],
  symbols: [Symbol],
  side: Side,
) -> List<Meeting> {
  var found = List<Meeting>()
  for index, entry in entries {
    for pairing in side.pairings(symbols[entry.label]) {
      partners = across.get(pairing.partner) else continue
      found.push(Meeting { entry: index, result: pairing.result, partners })
    }
  }

  found
}

// A finished chart. `pairs` is how many pairs of entries were combined to make it.
pub data Chart { junctions: List<Junction>, pairs: Int }

// The entries with this label that end at this vertex.
pub fn Chart.ending_at(self, vertex: Int, label: Label) -> Frozen<Counts>? {
  @junctions[vertex].ending.get(label)
}

pub fn Chart.count(self, label: Label, stretch: Stretch) -> Nat {
  @ending_at(stretch.end(), label)?.get(stretch.width) else Nat.zero()
}

pub fn Chart.entry_count(self) -> Int {
  @junctions.sum(junction => junction.ending.map((_, counts) => counts.size()).sum())
}
