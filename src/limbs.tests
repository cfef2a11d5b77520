// Limbs at the ends of their range make long carries likely.
type Limb = zero | one | full | other(u64)
type Number = List<Limb> where it.size <= 9

fn to_nat(number: Number) -> Nat {
  Nat.from_limbs(number.map(limb => match limb {
    :zero => u64(0)
    :one => u64(1)
    :full => u64.max_value()
    :other(value) => value
  }))
}

test "sums of products agree with the library's big numbers" (products: List<(Number, Number)>) {
  var sum = List<u64>(), expected = Nat.zero()
  for (a, b) in products {
    add_product(edit sum, to_nat(a).limbs, to_nat(b).limbs)
    expected = expected.add(to_nat(a).mul(to_nat(b)))
    expect sum == expected.limbs
  }
}

test "a carry runs through every limb of the sum" {
  var sum = to_nat([:full, :full, :full]).limbs
  add_product(edit sum, [1], [1])
  expect sum == [0, 0, 0, 1]
  expect subtract(edit sum, [1]) and sum == to_nat([:full, :full, :full]).limbs
}

test "subtracting agrees with the library" (a: Number, b: Number) {
  var number = to_nat(a).limbs
  expected = to_nat(a).checked_sub(to_nat(b))
  expect subtract(edit number, to_nat(b).limbs) == (expected is not none)
  expect number == (expected else to_nat(a)).limbs
}

test "dividing agrees with the library" (a: Number, b: Number, single: Limb) {
  for divisor in [to_nat(b), to_nat([single])] {
    expected = to_nat(a).div_rem(divisor) else continue
    var number = to_nat(a).limbs
    expect divide(edit number, divisor.limbs) == expected.remainder.limbs
    expect number == expected.quotient.limbs
  }
}
