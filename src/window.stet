// Reads the text a window of whole lines at a time, and cuts a window into batches for the threads.
import io
import ./line_breaks

// The lines from byte `start` to byte `end` of a window. `number` is the first one's.
pub data Lines { start: Int, end: Int, number: Int }

pub type Reader { input: io.Reader, unfinished: List<u8> = [], follows_return: Bool = false }

pub fn Reader.new(take input: io.Reader) -> Reader { Reader { input } }

// Returns about `size` bytes of whole lines, or none at the end. From a pipe or a terminal it
// returns the lines that have come, since whoever writes them may be waiting for their answers.
// Every line break is a line feed, whatever it was in the text.
pub fn Reader.next(edit self, size: Size) -> List<u8>? {
  var text = @unfinished.take(), whole_lines = 0
  wanted = if @input.size() is some(total) { min(size, total) } else { 0 }
  text.reserve(wanted)
  loop {
    read = @input.next() catch error {
      // The lines that were read still get their answers. The next read fails in the same way.
      if whole_lines == 0 { fail error }
      @unfinished = text.split_off(whole_lines)
      none
    }

    chunk = read else break
    start = text.size
    line_breaks.add_with_line_feeds(edit text, chunk, @follows_return)
    @follows_return = chunk.ends_with("\r")
    if text[start..].find_last('\n') is some(at) { whole_lines = start + at + 1 }
    if whole_lines > 0 and text.size >= wanted {
      @unfinished = text.split_off(whole_lines)
      break
    }
  }

  if text.is_empty() { none } else { text }
}

// Returns the first of some lines, and the rest.
pub fn Lines.split_first(self, text: [u8]) -> (Lines, Lines) {
  end = min(@start + text[@start..@end].find_or_end('\n') + 1, @end)
  (Lines { ..self, end }, Lines { start: end, end: @end, number: @number + 1 })
}

pub fn Lines.size(self) -> Int { @end - @start }

// `longest` is where the longest line starts, if it's too long to share a batch.
pub data Batches { list: List<Lines>, longest: Int?, next_number: Int }

// Whether the batches make up a text of this size, in order, with none empty.
pub spec fn cover(batches: [Lines], size: Int) -> Bool {
  (every i, batch in batches {
    batch.start < batch.end and batch.start == if i == 0 { 0 } else { batches[i - 1].end }
  }) and size == if batches.last() is some(last) { last.end } else { 0 }
}

// Cuts the text into batches of at most `size` bytes, or else of one line.
pub fn batches(text: [u8], first_number: Int, size: Int) -> Batches {
  claim cover(result.list, text.size)

  // No line is cut in two.
  claim every batch in result.list { batch.end == text.size or text.get(batch.end - 1) == '\n' }

  var list = List<Lines>(), longest: Int? = none, longest_size = size
  var rest = Lines { start: 0, end: text.size, number: first_number }
  while rest.size() > 0 {
    invariant cover(list, rest.start) and 0 <= rest.start <= rest.end and rest.end == text.size

    (first, later) = rest.split_first(text)
    if edit list.last() is some(last) and first.end - last.start <= size {
      last.end = first.end
    } else {
      list.push(first)
    }

    if first.size() > longest_size { (longest, longest_size) = (first.start, first.size()) }
    rest = later
  }

  Batches { list, longest, next_number: rest.number }
}
