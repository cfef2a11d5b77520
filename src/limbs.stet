// Arithmetic in place on large numbers. A number is its digits in base 2^64, lowest first, with no
// zero on top. The claims give each result in terms of `limbs_value`, which is exact.
import big { Nat, limbs_value, place_value }

part proofs/limbs

pub spec fn is_trimmed(number: [u64]) -> Bool { number.size == 0 or number[number.size - 1] != 0 }

// What a 1 in this limb is worth.
spec fn weight(at: Int) -> Int { place_value(2 * at) }

pub fn trim(edit number: List<u64>) {
  claim limbs_value(number) == limbs_value(old number) and is_trimmed(number)

  while number.last() == 0 {
    proof big.prefix_value_step(number, number.size - 1)
    number.pop()
  }
}

pub fn is_less(a: [u64], b: [u64]) -> Bool {
  claim if is_trimmed(a) and is_trimmed(b) { result == (limbs_value(a) < limbs_value(b)) }

  proof shorter_is_less(a, b)
  proof shorter_is_less(b, a)
  if a.size != b.size { return a.size < b.size }
  for at in reverse 0..a.size {
    proof top_limb_decides(a, b, at)
    proof top_limb_decides(b, a, at)
    if a[at] != b[at] { return a[at] < b[at] }
  }

  false
}

// Adds `a * b` to `sum`.
pub simd fn add_product(edit sum: List<u64>, a: [u64], b: [u64]) {
  claim limbs_value(sum) == limbs_value(old sum) + limbs_value(a) * limbs_value(b)
  claim is_trimmed(sum)

  (short, long) = if a.size <= b.size { (a, b) } else { (b, a) }
  sum.grow_to(a.size + b.size, 0)
  proof zeros_add_nothing(old sum, sum)
  var overflow: u64 = 0  // 1 if the last row has one more to carry
  for at, limb in short {
    invariant limbs_value(sum) + weight(at + long.size) * overflow
      == limbs_value(old sum) + limbs_value(short[..at]) * limbs_value(long)

    proof big.prefix_value_step(short, at)
    overflow = add_row(edit sum, at, long, limb, overflow)
  }

  var place = a.size + b.size
  while overflow != 0 {
    invariant limbs_value(sum) + weight(place) * overflow
      == limbs_value(old sum) + limbs_value(a) * limbs_value(b)

    spec before = sum
    sum.grow_to(place + 1, 0)
    proof zeros_add_nothing(before, sum)
    proof big.value_after_store(sum, place, sum[place] +% 1)
    proof next_weight(place)
    sum[place] = sum[place] +% 1
    overflow = u64(sum[place] == 0)
    place += 1
  }

  trim(edit sum)
}

// Adds `long * factor` from limb `at` on, and `overflow` to the limb after those. Returns what's
// carried out of that one.
inline fn add_row(edit sum: [u64], at: Int, long: [u64], factor: u64, overflow: u64) -> u64 {
  proved require overflow <= 1
  claim result <= 1
  claim limbs_value(sum) + weight(at + long.size + 1) * result
    == limbs_value(old sum)
      + weight(at) * (limbs_value(long) * factor)
      + weight(at + long.size) * overflow

  top = at + long.size
  carry = add_multiple(edit sum[at..top], long, factor)
  proof value_after_change(old sum, sum, at, top)
  proof big.place_value_of_sum(2 * at, 2 * long.size)
  prove limbs_value(sum) + weight(top) * carry
    == limbs_value(old sum) + weight(at) * (limbs_value(long) * factor)
  partial = sum[top] +% carry
  proof big.value_after_store(sum, top, partial +% overflow)
  proof big.limb_and_carry_value(
    top,
    partial +% overflow,
    Int(partial < carry) + Int(partial +% overflow < partial),
    sum[top] + carry + overflow,
  )
  sum[top] = partial +% overflow
  u64(partial < carry) + u64(sum[top] < partial)
}

// Adds `limbs * factor` to `sum`, and returns the limb that's carried out of it.
inline fn add_multiple(edit sum: [u64], limbs: [u64], factor: u64) -> u64 {
  require sum.size == limbs.size
  claim limbs_value(sum) + weight(limbs.size) * result
    == limbs_value(old sum) + limbs_value(limbs) * factor

  var carry: u64 = 0
  for at, limb in limbs {
    invariant limbs_value(sum) + weight(at) * carry
      == limbs_value(old sum) + limbs_value(limbs[..at]) * factor

    (low, high) = multiply_add(limb, factor, sum[at], carry)
    proof big.prefix_value_step(limbs, at)
    proof big.value_after_store(sum, at, low)
    proof big.limb_and_carry_value(at, low, high, limb * factor + sum[at] + carry)
    (sum[at], carry) = (low, high)
  }

  carry
}

// Returns the low limb and the high one. A product of two limbs plus two more fits in them.
inline fn multiply_add(a: u64, b: u64, addend: u64, carry: u64) -> (u64, u64) {
  claim result.0 + (1 << 64) * result.1 == a * b + addend + carry

  partial = a *% b +% addend
  high = a.mul_high(b) +% u64(partial < addend)
  low = partial +% carry
  (low, high +% u64(low < partial))
}

// Subtracts `amount` and returns true, unless the number is less than that.
pub fn subtract(edit number: List<u64>, amount: [u64]) -> Bool {
  claim if is_trimmed(old number) and is_trimmed(amount) {
    result == (limbs_value(old number) >= limbs_value(amount))
  }

  claim if result {
    limbs_value(number) == limbs_value(old number) - limbs_value(amount) and is_trimmed(number)
  } else {
    number == old number
  }

  if is_less(number, amount) { return false }

  var borrow: u64 = 0
  for at, limb in amount {
    invariant limbs_value(number) - weight(at) * borrow
      == limbs_value(old number) - limbs_value(amount[..at])

    (had, partial) = (number[at], number[at] -% limb)
    proof big.prefix_value_step(amount, at)
    proof big.limb_and_carry_value(
      at,
      partial -% borrow,
      -Int(had < limb or partial < borrow),
      had - limb - borrow,
    )
    number[at] = partial -% borrow
    borrow = u64(had < limb) | u64(partial < borrow)
  }

  var place = amount.size
  while borrow != 0 {
    invariant borrow <= 1 and place >= 0
    invariant limbs_value(number) - weight(place) * borrow
      == limbs_value(old number) - limbs_value(amount)

    borrow = u64(number[place] == 0)
    proof big.value_after_store(number, place, number[place] -% 1)
    proof next_weight(place)
    number[place] = number[place] -% 1
    place += 1
  }

  trim(edit number)
  true
}

// Leaves the quotient in `number`, and returns the remainder.
pub fn divide(edit number: List<u64>, divisor: [u64]) -> List<u64> {
  claim if limbs_value(divisor) > 0 {
    limbs_value(number) == limbs_value(old number) / limbs_value(divisor)
      and limbs_value(result) == limbs_value(old number) % limbs_value(divisor)
  }

  claim is_trimmed(result) and (is_trimmed(number) or not is_trimmed(old number))

  [single] = divisor else {
    parts = Nat.from_limbs(number).div_rem(Nat.from_limbs(divisor)) else panic("the divisor is 0")
    number = parts.quotient.limbs
    return parts.remainder.limbs
  }

  prove limbs_value(divisor) == single
  if single == 1 { return [] }
  var remainder: u64 = 0
  for at in reverse 0..number.size {
    invariant remainder < single or single == 0
    invariant limbs_value(number[at..]) * single + remainder == limbs_value((old number)[at..])

    (number[at], remainder) = remainder.div_wide(number[at], single)
  }

  trim(edit number)
  if remainder == 0 { [] } else { [remainder] }
}

// Subtracts `a * b` and returns true, unless the number is less than that. `product` is scratch.
pub fn subtract_product(
  edit number: List<u64>,
  a: [u64],
  b: [u64],
  edit product: List<u64>,
) -> Bool {
  spec amount = limbs_value(a) * limbs_value(b)
  claim if is_trimmed(old number) { result == (limbs_value(old number) >= amount) }
  claim if result {
    limbs_value(number) == limbs_value(old number) - amount and is_trimmed(number)
  } else {
    number == old number
  }

  product.clear()
  add_product(edit product, a, b)
  subtract(edit number, product)
}
