import big { Nat }

// Sums and products of these land on both sides of each limit in a count's word.
table Amount     | limbs: [u64] {
  one            | [1]
  two            | [2]
  half_word      | [1 << 32]
  half_large     | [1 << 62]
  largest_small  | [(1 << 63) - 1]
  least_large    | [1 << 63]
  like_a_pointer | [3 << 62]
  full           | [0xffff_ffff_ffff_ffff]
  two_limbs      | [0, 1]
}

fn stored(amount: Amount, edit source: Tile) -> u64 {
  if amount.limbs is [small] and small < large { small } else { source.add_number(amount.limbs) }
}

fn allowing_all(label_count: Size) -> Sums {
  var sums = Sums(label_count)
  sums.allow(0, [u64.max_value(); 64])
  sums
}

test "a sum is exact as it outgrows its word" {
  (first, second, third) = (each(Amount.all), each(Amount.all), each(Amount.all))
  var source = Tile {}, into = Tile { counts: [0, 0] }, sums = allowing_all(1)
  (a, b, c) = (stored(first, edit source), stored(second, edit source), stored(third, edit source))
  source.counts = [a, b]
  sums.add_one(0, 63, Factor { count: a, tile: source })
  sums.add_one(0, 63, Factor { count: c, tile: source })
  sums.add_run(0, Run { rows: 1 | (1 << 63), first: 0 }, source, Factor { count: c, tile: source })
  expect sums.take_run(0, edit into, 0) == Run { rows: 1 | (1 << 63), first: 0 }
  sums.end_column()

  (x, y, z) =
    (Nat.from_limbs(first.limbs), Nat.from_limbs(second.limbs), Nat.from_limbs(third.limbs))
  for index, expected in [x.mul(z), x.add(z).add(y.mul(z))] {
    expect into.number(index) == expected.limbs

    // Samples rely on a count being large only if its number is.
    expect (into.counts[index] < large) == (expected.bit_length() <= 63)
  }
}
