test "transposing swaps each row with a column" (rows: [u64; 64]) {
  var swapped = rows
  transpose(edit swapped)
  for i in 0..64 {
    for j in 0..64 { expect has([swapped[i]], j) == has([rows[j]], i) }
  }
}

test "the least number from some number on is found on any page" (numbers: List<u8>, from: u8) {
  var pages = [u64(0); 4]
  for n in numbers { add(edit pages, n) }
  expect first_from(pages, from) == numbers.filter(n => n >= from).min().map(n => Int(n))
}
