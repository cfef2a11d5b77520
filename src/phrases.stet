// The pieces of text that samples are made of.
//
// Nearly all are short, and copying a fixed number of bytes needs no call or branch. So each is
// followed by spare bytes, which are copied with it and then cut off.
import ./joins { Change }
import ./lattice
import ./plan { Plan }

const step = lattice.margin

// Adds the first `size` bytes of `padded`, which has at least `step`.
pub inline fn add_start(edit out: List<u8>, padded: [u8], size: Int) {
  claim if size >= 0 { out == old out + padded[..size] }

  if size > step {
    out.extend(padded[..size])
  } else {
    end = out.size + size
    out.extend(padded[..step])
    out.truncate(end)
  }
}

pub type Phrase { padded: List<u8>, size: Int }

fn Phrase.new(text: Str) -> Phrase {
  var padded = copy text.bytes
  padded.grow_to(step, 0)
  Phrase { padded, size: text.size }
}

pub inline fn Phrase.add_to(self, edit out: List<u8>) { add_start(edit out, @padded, @size) }

// `between` stands between the two words, as in `ca (a+i>e) iti`.
pub data JoinPhrases { lost_end: Phrase, lost_start: Phrase, between: Phrase }

// `openings` has what begins each label's part of a tree, which is nothing for a sequence.
pub data Phrases { openings: List<Phrase>, joins: List<JoinPhrases> }

// The last change is that at the line's edge.
pub fn Phrases.new(plan: Plan, changes: [Change]) -> Phrases {
  var joins = changes.map(change => JoinPhrases {
    lost_end: Phrase(change.lost_end),
    lost_start: Phrase(change.lost_start),
    between: Phrase(if change.is_plain() { " " } else { " ({change.spelling()}) " }),
  })

  joins[joins.size - 1].between = Phrase("\n")
  Phrases {
    openings: plan.nodes.map(node => Phrase(node.name.map(name => " [{name}") else "")),
    joins,
  }
}

const brackets = [u8(']'); step]

pub inline fn add_brackets(edit out: List<u8>, count: Int) {
  if count > step { out.grow_by(count, ']') } else { add_start(edit out, brackets, count) }
}
