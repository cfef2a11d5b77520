test "batches cover the text in order, and only a single line is too large for one" (
  sizes: List<u8>,
  ends_in_newline: Bool,
) {
  text = sizes.map(size => "a".repeat(size % 16)).join("\n")
    + if ends_in_newline { "\n" } else { "" }
  found = batches(text, 5, 10)
  var at = 0
  for batch in found.list {
    expect batch.start == at and batch.number == 5 + text[..at].count("\n")
    expect batch.size() <= 10 or batch.split_first(text).0 == batch
    at = batch.end
  }

  expect at == text.size and found.next_number == 5 + text.lines().size
  expect found.longest
    == found.list.filter(batch => batch.size() > 10).max_by(batch => batch.size())?.start
}
