import system { FakeDisk }

test "batches cover the text in order, and only a single line is too large for one" (
  sizes: List<u8>,
  ends_in_newline: Bool,
) {
  text = sizes.map(size => "a".repeat(size % 16)).join("\n")
    + if ends_in_newline { "\n" } else { "" }
  found = batches(text, 5, 10)
  var at = 0
  for batch in found.list {
    expect batch.start == at and batch.number == 5 + text[..at].count("\n")
    expect batch.size() <= 10 or batch.split_first(text).0 == batch
    at = batch.end
  }

  expect at == text.size and found.next_number == 5 + text.lines().size
  expect found.longest
    == found.list.filter(batch => batch.size() > 10).max_by(batch => batch.size())?.start
}

// Reads a file to its end, and returns its windows.
fn windows_of(path: Path, size: Size) -> List<List<u8>> {
  var reader = Reader(io.reader(path)), found = List<List<u8>>()
  while reader.next(size) is some(next) { found.push(next) }
  found
}

// The file is read in chunks of 4 KB and up, so these lines end at, in and across those.
table LineSize | bytes: Size {
  blank        | 0
  short        | 7
  almost_chunk | 4094
  chunk        | 4095
  over_chunk   | 4096
  long         | 20_000
}

type LineSizes = List<LineSize> where it.size <= 12

test "a file's windows are whole lines, and together they're the file with line feeds" (
  sizes: LineSizes,
  window_size: u16,
  ends_in_newline: Bool,
) with Fs, Disk, FileInfo, FileControl = FakeDisk.new() {
  lines = List.filled_by(sizes.size, n => "{n % 10}".repeat(sizes[n].bytes))
  text = lines.join("\n") + if ends_in_newline { "\n" } else { "" }
  Fs.files["text"] = text.replace("\n", each("\n", "\r", "\r\n")).bytes
  found = windows_of("text", window_size)
  expect found.flatten() == text.bytes
  for window in found.first_items(max(found.size - 1, 0)) { expect window.last() == '\n' }
}

test "a large file comes in several windows" with Fs, Disk, FileInfo, FileControl = FakeDisk.new() {
  Fs.files["text"] = "rāmaḥ\n".repeat(40_000).bytes
  found = windows_of("text", 70_000)
  expect found.size >= 3 and found.all(window => window.size <= 70_000 + (64 << 10))
  expect found.flatten() == Fs.files["text"]
}

test "the lines before a failed read are returned, and a line that it cut off isn't"
    with Fs, Disk, FileInfo, FileControl = FakeDisk.new() {
  Fs.files["text"] = "{"a".repeat(999)}\n".repeat(100).bytes
  var reader = Reader(io.reader("text"))
  io.open_to_write("text").resize(30_500)
  window = reader.next(1 << 20) else panic("some lines were read")
  expect window.last() == '\n' and Fs.files["text"].starts_with(window)
  expect reader.next(1 << 20) fails io.Error { reason: :busy, .. }
}
