// Arithmetic in place on large numbers. A number is its digits in base 2^64, lowest first, with no
// zero on top.
import big { Nat }

pub fn trim(edit number: List<u64>) {
  while number.last() == 0 { number.pop() }
}

pub fn is_less(a: [u64], b: [u64]) -> Bool {
  if a.size != b.size { return a.size < b.size }
  for at in reverse 0..a.size {
    if a[at] != b[at] { return a[at] < b[at] }
  }

  false
}

// Adds `a * b` to `sum`.
pub simd fn add_product(edit sum: List<u64>, a: [u64], b: [u64]) {
  (short, long) = if a.size <= b.size { (a, b) } else { (b, a) }
  sum.grow_to(a.size + b.size, 0)
  var overflow: u64 = 0  // 1 if the last row has one more to carry
  for at, limb in short {
    carry = add_multiple(edit sum[at..at + long.size], long, limb)
    partial = sum[at + long.size] +% carry
    sum[at + long.size] = partial +% overflow
    overflow = u64(partial < carry) + u64(sum[at + long.size] < partial)
  }

  var place = a.size + b.size
  while overflow != 0 {
    sum.grow_to(place + 1, 0)
    sum[place] = sum[place] +% 1
    overflow = u64(sum[place] == 0)
    place += 1
  }

  trim(edit sum)
}

// Adds `limbs * factor` to `sum`, and returns the limb that's carried out of it.
inline fn add_multiple(edit sum: [u64], limbs: [u64], factor: u64) -> u64 {
  require sum.size == limbs.size

  // A product of two limbs plus two more fits in two limbs, so `high` never wraps.
  var carry: u64 = 0
  for at, limb in limbs {
    low = limb *% factor +% sum[at]
    high = limb.mul_high(factor) +% u64(low < sum[at])
    sum[at] = low +% carry
    carry = high +% u64(sum[at] < low)
  }

  carry
}

// Subtracts `amount` and returns true, unless the number is less than that.
pub fn subtract(edit number: List<u64>, amount: [u64]) -> Bool {
  if is_less(number, amount) { return false }

  var borrow: u64 = 0
  for at, limb in amount {
    (had, partial) = (number[at], number[at] -% limb)
    number[at] = partial -% borrow
    borrow = u64(had < limb) | u64(partial < borrow)
  }

  var place = amount.size
  while borrow != 0 {
    borrow = u64(number[place] == 0)
    number[place] = number[place] -% 1
    place += 1
  }

  trim(edit number)
  true
}

// Leaves the quotient in `number`, and returns the remainder.
pub fn divide(edit number: List<u64>, divisor: [u64]) -> List<u64> {
  [single] = divisor else {
    parts = Nat.from_limbs(number).div_rem(Nat.from_limbs(divisor)) else panic("the divisor is 0")
    number = parts.quotient.limbs
    return parts.remainder.limbs
  }

  if single == 1 { return [] }
  var remainder: u64 = 0
  for at in reverse 0..number.size {
    (number[at], remainder) = remainder.div_wide(number[at], single)
  }

  trim(edit number)
  if remainder == 0 { [] } else { [remainder] }
}

// Subtracts `a * b` and returns true, unless the number is less than that. `product` is scratch.
pub fn subtract_product(
  edit number: List<u64>,
  a: [u64],
  b: [u64],
  edit product: List<u64>,
) -> Bool {
  product.clear()
  add_product(edit product, a, b)
  subtract(edit number, product)
}
