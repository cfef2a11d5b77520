// A line ends at a line feed, at a carriage return, or at the two in that order. Each ending is
// made one line feed as a file is read, so no other module has to know that.

// Adds the next chunk of a text to `out`, with a line feed for each ending. `follows_return` says
// whether the byte before the chunk is a carriage return. That has ended its line already, so that
// a pipe's line needn't wait for the next byte.
pub fn add_with_line_feeds(edit out: List<u8>, chunk: [u8], follows_return: Bool) {
  var rest = if follows_return { after_return(chunk) } else { chunk }
  while rest.find('\r') is some(at) {
    out.extend(rest[..at])
    out.push('\n')
    rest = after_return(rest[at + 1..])
  }

  out.extend(rest)
}

// Skips the line feed that makes a pair with the carriage return before these bytes.
fn after_return(bytes: [u8]) -> [u8] { bytes.strip_prefix("\n") else bytes }

pub fn with_line_feeds(text: Str) -> Text {
  var out = List<u8>()
  out.reserve(text.size)
  add_with_line_feeds(edit out, text, follows_return: false)
  out.into_text() else panic("only ASCII was changed")
}

const line_enders = ascii_set("\r\n")

// Returns where the next line starts, if the text has an ending.
pub fn next_line(text: [u8]) -> Int? {
  at = try text.find_in(line_enders)
  at + if text[at..].starts_with("\r\n") { 2 } else { 1 }
}
