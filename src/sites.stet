// Tells from the next four bytes of a line which joins are worth trying there. It never rules out
// one that it shouldn't, but may let others through.
import ./bits
import ./dictionary { Dictionary }
import ./joins { Change, Join }
import ./lattice { margin }

pub const depth = 4

// A line is followed by at least `depth` of these. No UTF-8 has this byte.
pub const padding: u8 = 0xff

// For each page of joins, each offset and each byte, the joins that can have that byte there.
// `unsure` is the set of those that write more bytes than that.
pub type Sites {
  joins: List<[[u64; 256]; depth]>,
  pub readonly unsure: List<u64>,
  pub readonly changes: ProofOnly<List<Change>>,
}
  claim every join, change in @changes {
    change.written.size <= depth or bits.contains(@unsure, join)
  }
  claim every page in 0..@joins.size, offset in 0..depth, byte in 0..256, k in 0..64 {
    not has_bit(@joins[page][offset][byte], k) or can_have(@changes, 64 * page + k, offset, byte)
  }

// What the line has to have where a join stands. The last join is the line's end.
spec fn sign_of(changes: [Change], join: Int) -> [u8] {
  change = changes.get(join) else return []
  if join == changes.size - 1 { [padding] } else { change.written.bytes }
}

spec fn can_have(changes: [Change], join: Int, offset: Int, byte: Int) -> Bool {
  not (sign_of(changes, join).get(offset) is some(needed) and needed != byte)
}

// Whether the line has the first `depth` bytes of what this join needs.
pub spec fn shows(line: [u8], at: Int, changes: [Change], join: Int) -> Bool {
  0 <= at
    and at + depth <= line.size
    and every offset in 0..depth { can_have(changes, join, offset, line[at + offset]) }
}

fn Sites.none(dictionary: Dictionary) -> Sites {
  claim result.changes == dictionary.changes

  var unsure = List.filled(dictionary.pages, u64(0))
  for join, change in dictionary.changes {
    if change.written.size > depth { bits.add(edit unsure, join) }
  }

  var sites = Sites {
    joins: List.filled(dictionary.pages, [[u64(0); 256]; depth]),
    unsure,
    changes: proof_only(dictionary.changes),
  }

  sites.allow(dictionary.changes.size - 1, [padding])
  sites
}

fn Sites.allow(edit self, join: Int, pattern: [u8]) {
  proved require join >= 0 and pattern.starts_with(sign_of(@changes, join))
  claim @changes == old @changes

  for offset in 0..depth {
    allow_byte(edit @joins[bits.page_of(join)][offset], join, pattern.get(offset))
  }
}

// Allows any byte if none is wanted.
fn allow_byte(edit by_byte: [u64; 256], join: Int, wanted: u8?) {
  proved require join >= 0
  claim every byte in 0..256, k in 0..64 {
    has_bit(by_byte[byte], k)
      == (has_bit((old by_byte)[byte], k)
        or (k == join % 64 and (wanted is none or wanted == u8(byte))))
  }

  if wanted is some(byte) {
    by_byte[byte] |= bits.bit_of(join)
  } else {
    for edit joins in by_byte { joins |= bits.bit_of(join) }
  }
}

// Allows a join wherever the line has what it writes.
pub fn Sites.written(dictionary: Dictionary) -> Sites {
  claim result.changes == dictionary.changes

  var sites = Sites.none(dictionary)
  for join, change in dictionary.changes[..dictionary.changes.size - 1] {
    sites.allow(join, change.written)
  }

  sites
}

// Allows a join only where a word could follow it, too.
pub fn Sites.promising(dictionary: Dictionary, joins: [Join]) -> Sites {
  proved require dictionary.gates.joins == joins
  claim result.changes == dictionary.changes

  var sites = Sites.none(dictionary)
  for index, join in joins {
    (lost_start, written) = (join.change.lost_start.bytes, join.change.written.bytes)
    var beginnings = Set<List<u8>>()
    for _, context in join.contexts { beginnings.extend(context.keys()) }
    for beginning in beginnings {
      for size in lost_start.size..=beginning.size {
        state = dictionary.automaton.follow(dictionary.automaton.root, beginning[..size]) else break
        shown = concat([written, beginning[lost_start.size..size]])
        if size == beginning.size or shown.size >= depth {
          sites.allow(index, shown)
          break
        }

        // A short word can lose the rest of its beginning to the join after it.
        for exit in dictionary.exits_from(state) {
          next = dictionary.changes[exit.join]
          if next.lost_end.bytes.starts_with(beginning[size..]) {
            sites.allow(index, concat([shown, next.written]))
          }
        }
      }
    }
  }

  sites
}

// Returns this page of the joins that may stand at this place in the line.
pub inline fn Sites.at(self, line: [u8], at: Int, page: Int) -> u64 {
  claim every k in 0..64 {
    not has_bit(result, k) or shows(line, at, @changes, 64 * page + k)
  }

  (next, joins) = (line.load_le32(at), @joins[page])
  joins[0][next & 255]
    & joins[1][(next >> 8) & 255]
    & joins[2][(next >> 16) & 255]
    & joins[3][next >> 24]
}

// Whether the line is its letters, and then `margin` bytes of padding.
pub spec fn is_padded(line: [u8]) -> Bool {
  line.size >= margin and every at, byte in line { (byte == padding) == (at >= line.size - margin) }
}

// Whether the line has all that this join writes at this place, or ends there if it's the last.
pub spec fn is_written(line: [u8], at: Int, changes: [Change], join: Int) -> Bool {
  changes.get(join) is some(change)
    and 0 <= at
    and at + change.written.size <= line.size - margin
    and line[at..].starts_with(change.written.bytes)
    and (join < changes.size - 1 or at == line.size - margin)
}

pub proof fn has_no_padding(text: Str) {
  claim every byte in text.bytes { byte != padding }

  prove is_utf8(text.bytes)
  prove every at in 0..text.size {
    is_continuation_byte(text.bytes, at) or utf8_whole(text.bytes, at)
  }
}

// What `shows` says is enough for a join that writes few bytes.
pub proof fn shown_is_written(line: [u8], at: Int, changes: [Change], join: Int) {
  require is_padded(line),
    at <= line.size - margin,
    0 <= join < changes.size,
    shows(line, at, changes, join)
  require changes[changes.size - 1].written.is_empty()
  require changes[join].written.size <= depth or line[at..].starts_with(changes[join].written.bytes)
  claim is_written(line, at, changes, join)

  has_no_padding(changes[join].written)
}
