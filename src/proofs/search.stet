// What's true of a search while it's under way.
part of search

// Whether the hash table leads only to boundaries that have been found.
spec fn Search.is_linked(self) -> Bool {
  2 <= @boundary_count <= @found.size
    and (every slot in @slots { slot < @boundary_count })
    and every index in 0..@boundary_count { @found[index].next_in_slot < @boundary_count }
}

// Whether each arc is a word that leaves its owner, and no boundary claims a later one's arcs.
spec fn Search.is_sound(self, line: [u8], dictionary: Dictionary) -> Bool {
  @is_linked()
    and @owners.size == @arc_count
    and @arc_count <= @arcs.size
    and (every index in 0..@boundary_count {
      @found[index].start <= @found[index].end
        and @found[index].end_arc <= @arc_count
        and every at in 0..@found[index].end_arc { @owners[at] <= index }
    })
    and every at, owner in @owners {
      0 <= owner < @boundary_count
        and @arcs[at].to < @boundary_count
        and is_word(@found[owner], @arcs[at], @found[@arcs[at].to], line, dictionary)
        and meets(
          @arcs[at],
          @found[owner].spaces_met,
          @found[@arcs[at].to].spaces_met,
          @spaces,
          dictionary,
        )
    }
}

// Whether all the arcs leave boundaries before `end`, each of which knows where its own ones end.
spec fn Search.has_arcs_before(self, end: Int) -> Bool {
  every at, owner in @owners {
    owner < end and @found.get(owner) is some(boundary) and at < boundary.end_arc
  }
}

// The same, but this stop's boundary may still get more.
spec fn Search.is_adding(self, stop: Stop, line: [u8], dictionary: Dictionary) -> Bool {
  @is_sound(line, dictionary)
    and stop.from < @boundary_count
    and is_stop(stop, @found[stop.from].gate, @found[stop.from].end, line, dictionary)
    and every at, owner in @owners {
      owner == stop.from or (owner < stop.from and at < @found[owner].end_arc)
    }
}

spec fn Search.goes_on_from(self, before: Search) -> Bool {
  @stops == before.stops
    and @spaces == before.spaces
    and @joins_at == before.joins_at
    and before.boundary_count <= @boundary_count
    and @boundary_count <= @found.size
    and before.boundary_count <= before.found.size
    and every index in 0..before.boundary_count {
      @found[index].start == before.found[index].start
        and @found[index].end == before.found[index].end
        and @found[index].gate == before.found[index].gate
        and @found[index].spaces_met == before.found[index].spaces_met
    }
}

// Whether the arcs before `end` are just those of the boundaries up to this one.
spec fn ends_arcs(end: Int, boundary: Int, owners: [Int]) -> Bool {
  end <= owners.size and every at, owner in owners { (at < end) == (owner <= boundary) }
}

// With several pages of joins, `joins_at` is only a hint.
spec fn are_sites(joins_at: [u64], line: [u8], dictionary: Dictionary) -> Bool {
  joins_at.size == line.size - margin + 1
    and (dictionary.pages > 1 or every at in 0..joins_at.size, k in 0..64 {
      not has_bit(joins_at[at], k) or shows(line, at, dictionary.changes, k)
    })
}

// Whether this is a stop of a walk that set out at `start` from this gate.
spec fn is_stop(stop: Stop, gate: Int, start: Int, line: [u8], dictionary: Dictionary) -> Bool {
  opaque
  before = dictionary.gates.list.get(gate) else return false
  ending = dictionary.kept_endings.get(stop.tag) else return false
  kept = kept_letters(line, dictionary, before.join, start, stop.at)
  start <= stop.at <= line.size - margin
    and kept.ends_with(ending.bytes)
    and (stop.is_short or (start < stop.at and before.fits_next(kept, dictionary.gates.joins)))
    and (dictionary.pages > 1 or every k in 0..64 {
      not has_bit(stop.joins, k)
        or (has_bit(dictionary.exit_joins[stop.tag], k)
          and shows(line, stop.at, dictionary.changes, k))
    })
}

// Whether the first `count` stops are of walks from the boundaries from `first` on, in order.
spec fn are_stops(
  stops: [Stop],
  count: Int,
  first: Int,
  boundaries: [Boundary],
  line: [u8],
  dictionary: Dictionary,
) -> Bool {
  0 <= count <= stops.size
    and (every index in 0..count {
      first <= stops[index].from < boundaries.size
        and is_stop(
          stops[index],
          boundaries[stops[index].from].gate,
          boundaries[stops[index].from].end,
          line,
          dictionary,
        )
    })
    and every j in 0..count, i in 0..j { stops[i].from <= stops[j].from }
}

// Whether a word that follows the boundary with this gate, start and end can stop at this join.
spec fn can_end(
  gate: Int,
  start: Int,
  end: Int,
  at: Int,
  join: Int,
  line: [u8],
  dictionary: Dictionary,
) -> Bool {
  opaque
  dictionary.gates.list.get(gate) is some(before)
    and before.fits_next(
      spelling(line, dictionary, before.join, end, at, join),
      dictionary.gates.joins,
    )
    and is_written(line, at, dictionary.changes, join)
    and start < line.size - margin
}

spec fn can_all_end(
  joins: u64,
  page: Int,
  place: Int,
  from: Boundary,
  at: Int,
  line: [u8],
  dictionary: Dictionary,
) -> Bool {
  dictionary.exit_pages.get(place) is some(exits) and every k in 0..64 {
    not has_bit(joins, k)
      or (has_bit(exits.joins, k)
        and can_end(from.gate, from.start, from.end, at, 64 * page + k, line, dictionary))
  }
}

spec fn can_take(from: Boundary, at: Int, exit: Exit, line: [u8], dictionary: Dictionary) -> Bool {
  dictionary.gates.list.get(from.gate) is some(before)
    and dictionary.gates.list.get(exit.gate) is some(after)
    and after.join == exit.join
    and from.start < line.size - margin
    and stands(before, from.end, at, after, line, dictionary)
}

// A word that isn't short needs no second look at a join that writes few bytes.
proof fn sure_join_can_end(
  stop: Stop,
  from: Boundary,
  page: Int,
  place: Int,
  k: Int,
  line: [u8],
  words: Dictionary,
  allowed: Sites,
) {
  require is_padded(line),
    allowed.changes == words.changes,
    words.has_page(stop.tag, page, place),
    0 <= k < 64
  require is_stop(stop, from.gate, from.end, line, words), from.start <= from.end

  spec join = 64 * page + k
  claim if not stop.is_short
      and words.exit_pages.get(place) is some(exits)
      and has_bit(exits.joins, k)
      and shows(line, stop.at, words.changes, join)
      and not bits.contains(allowed.unsure, join) {
    can_end(from.gate, from.start, from.end, stop.at, join, line, words)
  }

  unfold is_stop(stop, from.gate, from.end, line, words)
  unfold can_end(from.gate, from.start, from.end, stop.at, join, line, words)
  if join < words.changes.size
      and shows(line, stop.at, words.changes, join)
      and not bits.contains(allowed.unsure, join) {
    sites.shown_is_written(line, stop.at, words.changes, join)
  }
}

proof fn plain_stop_can_end(
  stop: Stop,
  from: Boundary,
  line: [u8],
  words: Dictionary,
  allowed: Sites,
) {
  require is_padded(line), allowed.changes == words.changes, words.pages == 1
  require is_stop(stop, from.gate, from.end, line, words), from.start <= from.end
  require not stop.is_short, allowed.unsure.size > 0, stop.joins & allowed.unsure[0] == 0
  claim can_all_end(stop.joins, 0, stop.tag, from, stop.at, line, words)

  prove every k in 0..64 {
    not has_bit(stop.joins, k) or can_end(from.gate, from.start, from.end, stop.at, k, line, words)
  } by {
    sure_join_can_end(stop, from, 0, stop.tag, k, line, words, allowed)
  }
}

// A stop's exit fits the end of its word.
proof fn exit_stands(
  stop: Stop,
  from: Boundary,
  page: Int,
  place: Int,
  k: Int,
  exit: Exit,
  line: [u8],
  words: Dictionary,
) {
  require is_stop(stop, from.gate, from.end, line, words), words.has_page(stop.tag, page, place)
  require words.exit_pages.get(place) is some(exits)
    and has_bit(exits.joins, k)
    and words.exits.get(exits.first + bits.rank(exits.joins, bits.bit_of(k))) == exit
  require can_end(from.gate, from.start, from.end, stop.at, 64 * page + k, line, words)
  claim can_take(from, stop.at, exit, line, words)

  ending = words.kept_endings[stop.tag].bytes
  prove exit.join == 64 * page + k and exit.follows(ending, words.gates, words.changes)
}
