// Tells from the next four bytes of a line which joins are worth trying there. It never rules out
// one that it shouldn't, but may let others through.
import ./bits
import ./dictionary { Dictionary }
import ./joins { Join }

pub const depth = 4

// A line is followed by at least `depth` of these. No UTF-8 has this byte.
pub const padding: u8 = 0xff

// For each page of joins, each offset and each byte, the joins that can have that byte there.
// `unsure` is the set of those that write more bytes than that.
pub type Sites { joins: List<[[u64; 256]; depth]>, pub readonly unsure: List<u64> }

fn Sites.none(dictionary: Dictionary) -> Sites {
  var sites = Sites {
    joins: List.filled(dictionary.pages, [[u64(0); 256]; depth]),
    unsure: List.filled(dictionary.pages, u64(0)),
  }

  for join, change in dictionary.changes {
    if change.written.size > depth { bits.add(edit sites.unsure, join) }
  }

  sites.allow(dictionary.changes.size - 1, [padding])
  sites
}

fn Sites.allow(edit self, join: Int, pattern: [u8]) {
  for offset, edit by_byte in @joins[bits.page_of(join)] {
    if pattern.get(offset) is some(byte) {
      by_byte[byte] |= bits.bit_of(join)
    } else {
      for edit joins in by_byte { joins |= bits.bit_of(join) }
    }
  }
}

// Allows a join wherever the line has what it writes.
pub fn Sites.written(dictionary: Dictionary) -> Sites {
  var sites = Sites.none(dictionary)
  for join, change in dictionary.changes[..dictionary.changes.size - 1] {
    sites.allow(join, change.written)
  }

  sites
}

// Allows a join only where a word could follow it, too.
pub fn Sites.promising(dictionary: Dictionary, joins: [Join]) -> Sites {
  var sites = Sites.none(dictionary)
  for index, join in joins {
    (lost_start, written) = (join.change.lost_start.bytes, join.change.written.bytes)
    beginnings = Set.of(join.contexts.flat_map(context => copy context.beginnings))
    for beginning in beginnings {
      for size in lost_start.size..=beginning.size {
        state =
          dictionary.automaton.follow(dictionary.automaton.root, beginning.bytes[..size]) else break
        shown = concat([written, beginning.bytes[lost_start.size..size]])
        if size == beginning.size {
          sites.allow(index, shown)
          break
        }

        // A short word can lose the rest of its beginning to the join after it.
        for exit in dictionary.exits_from(state) {
          next = dictionary.changes[exit.join]
          if next.lost_end.bytes.starts_with(beginning.bytes[size..]) {
            sites.allow(index, concat([shown, next.written]))
          }
        }
      }
    }
  }

  sites
}

// Returns this page of the joins that may stand before these bytes, which are in little-endian
// order.
pub inline fn Sites.before(self, next: u32, page: Int) -> u64 {
  joins = @joins[page]
  joins[0][next & 255]
    & joins[1][(next >> 8) & 255]
    & joins[2][(next >> 16) & 255]
    & joins[3][next >> 24]
}
