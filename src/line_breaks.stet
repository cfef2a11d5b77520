// A line ends at a line feed, at a carriage return, or at the two in that order. Each line break
// is made one line feed as a file is read, so no other module has to know that.

// The rule, a byte at a time.
spec fn converted(bytes: [u8], follows_return: Bool) -> [u8] {
  claim not result.has('\r')

  first = bytes.first() else return []
  later = converted(bytes[1..], first == '\r')
  if first == '\r' {
    ['\n'] + later
  } else if first == '\n' and follows_return {
    later
  } else {
    [first] + later
  }
}

// It doesn't matter where a text is cut into chunks, even between the halves of a pair.
pub proof fn any_chunks(first: [u8], second: [u8], follows_return: Bool) {
  claim converted(first + second, follows_return)
    == converted(first, follows_return)
      + converted(second, if first.last() is some(last) { last == '\r' } else { follows_return })

  if first.size > 0 { any_chunks(first[1..], second, first[0] == '\r') }
}

// A text that has only line feeds is left as it is.
proof fn unchanged(bytes: [u8]) {
  require not bytes.has('\r')
  claim converted(bytes, false) == bytes

  if bytes.size > 0 { unchanged(bytes[1..]) }
}

// Adds the next chunk of a text to `out`, with a line feed for each line break. `follows_return`
// says whether the byte before the chunk is a carriage return. That has ended its line already, so
// that a pipe's line needn't wait for the next byte.
pub fn add_with_line_feeds(edit out: List<u8>, chunk: [u8], follows_return: Bool) {
  claim out == old out + converted(chunk, follows_return)

  var rest = if follows_return { after_return(chunk) } else { chunk }
  while rest.find('\r') is some(at) {
    invariant out + converted(rest, false) == old out + converted(chunk, follows_return)

    proof any_chunks(rest[..at], rest[at..], false)
    proof unchanged(rest[..at])
    out.extend(rest[..at])
    out.push('\n')
    rest = after_return(rest[at + 1..])
  }

  out.extend(rest)
}

// Skips the line feed that makes a pair with the carriage return before these bytes.
fn after_return(bytes: [u8]) -> [u8] {
  claim converted(result, false) == converted(bytes, true)

  bytes.strip_prefix("\n") else bytes
}

pub fn with_line_feeds(text: Str) -> Text {
  claim result.bytes == converted(text.bytes, false)

  var out = List<u8>()
  out.reserve(text.size)
  add_with_line_feeds(edit out, text, follows_return: false)
  out.into_text() else panic("only ASCII was changed")
}

const line_enders = ascii_set("\r\n")

// Returns where the next line starts, if the text has a line break.
pub fn next_line(text: [u8]) -> Int? {
  at = try text.find_in(line_enders)
  at + if text[at..].starts_with("\r\n") { 2 } else { 1 }
}
