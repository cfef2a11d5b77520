// The parts of a window's output, and the work that makes them. A line's items are the samples or
// the cheapest divisions that are listed under its count.
import ./agenda { Stretch }
import ./line { Line }
import ./report { Parsed }
import ./window { Lines }

// A place in the output: before this item of the line that starts at this byte. All that comes
// before a line's first item counts as part of it.
pub data Place { at: Int, item: Int = 0 }

Place is Ordered

pub data Span { from: Place, to: Place }

pub spec fn Span.has(self, place: Place) -> Bool { @from <= place and place < @to }

pub fn span_of(lines: Lines) -> Span {
  Span { from: Place { at: lines.start }, to: Place { at: lines.end } }
}

pub data Piece { span: Span, text: List<u8> }

// Work that makes output. `end` is 0 if the line has no items.
pub type Writing = lines(Lines) | items(parsed: Frozen<Parsed>, first: Int, end: Int)

pub fn Writing.span(self) -> Span {
  match self {
    :lines(lines) => span_of(lines)
    :items(parsed, first, end) => {
      at = parsed.span.start
      to = if end == parsed.items.size() {
        Place { at: parsed.span.end }
      } else {
        Place { at, item: end }
      }

      Span { from: Place { at, item: first }, to }
    }
  }
}

// Whether it has something to write, and doing it in parts would get somewhere.
pub fn Writing.is_sound(self) -> Bool {
  claim if result { @span().from < @span().to }

  match self {
    :lines(lines) => lines.start < lines.end
    :items(parsed, first, end) => parsed.span.start < parsed.span.end
      and parsed.items_per_job > 0
      and (end == parsed.items.size() or first < end < parsed.items.size())
  }
}

// Returns as much as makes one job, and any rest.
pub fn Writing.split(take self) -> (Writing, Writing?) {
  proved require @is_sound()
  claim result.0.is_sound() and result.0.span().from == (old self).span().from
  claim if result.1 is some(rest) {
    rest.is_sound() and rest.span() == Span { from: result.0.span().to, to: (old self).span().to }
  } else {
    result.0.span() == (old self).span()
  }

  :items(parsed, first, end) = self else return (self, none)
  cut = first + parsed.items_per_job
  if cut >= end { return (self, none) }
  (:items(parsed, first, cut), :items(parsed, cut, end))
}

// A line whose chart the threads fill together.
pub data LongLine { span: Lines, line: Line, tiles_with_words: List<Stretch> }

// What became of a part of a job.
pub type Share = done(Piece) | later(Writing) | shared(Frozen<LongLine>)

pub fn Share.span(self) -> Span {
  match self {
    :done(piece) => piece.span
    :later(writing) => writing.span()
    :shared(long_line) => span_of(long_line.span)
  }
}

pub fn Share.is_sound(self) -> Bool {
  if self is :later(writing) { writing.is_sound() } else { @span().from < @span().to }
}
