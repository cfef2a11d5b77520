type Width = Int where 1 <= it <= 6

// Limbs at the ends of their range make long carries likely.
type Limb = zero | one | full | other(u64)
type Number = List<Limb> where it.size <= 4

fn to_nat(number: Number) -> Nat {
  Nat.from_limbs(number.map(limb => match limb {
    :zero => u64(0)
    :one => u64(1)
    :full => u64.max_value()
    :other(value) => value
  }))
}

fn counts_of(entries: Map<Width, Number>) -> Counts {
  var counts = Counts()
  for width in entries.keys().sorted() { counts.push(width, to_nat(entries[width])) }
  counts
}

type Step = combine(Width, Number, Map<Width, Number>) | take_narrowest

test "the sums agree with a map of the library's big numbers" (steps: List<Step>) {
  var counts = Counts(), model = Map<Int, Nat>()
  for step in steps {
    match step {
      :combine(width, number, partners) => {
        var added = List<Int>(), expected = List<Int>()
        counts.add_products(width, to_nat(number), counts_of(partners), each => added.push(each))
        for other, factor in partners {
          if not model.has(width + other) { expected.push(width + other) }
          edit sum = model.get_or_insert(width + other, Nat.zero())
          sum = sum.add(to_nat(number).mul(to_nat(factor)))
        }

        expect added == expected.sorted()
      }
      :take_narrowest => if model.keys().min() is some(width) {
        expect counts.take_narrowest(width - 1) is none
        expect counts.take_narrowest(width) == model.swap_remove(width)
      }
    }

    expect counts.size() == model.size
    for width in 0..14 { expect counts.get(width) == model.get(width) }
  }
}

test "a carry runs through every limb of the sum" {
  one = Nat.from_u64(1)
  var counts = counts_of(Map.of_pairs([(2, [:full, :full, :full]), (3, [:one])]))
  counts.add_products(1, one, counts_of(Map.of_pairs([(1, [:one])])), _ => {})
  expect counts.get(2) == one.shl(192) and counts.get(3) == one
}
