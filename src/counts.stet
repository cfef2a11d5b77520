// The counts of the entries that have one label and share one end, in order of their width.
//
// Nearly all of a long line's time is spent in `add_products`. The numbers lie end to end in one
// list, so that it reads and writes memory in order, and doesn't allocate or hash for each pair.
import big { Nat }

// A count's digits in base 2^64 are `limbs[start..end]`, with the lowest first and no zero on top.
data Slot { width: Int, start: Size, end: Size }

// The slots before `first` have been taken out.
pub type Counts { slots: List<Slot> = [], limbs: List<u64> = [], first: Size = 0 }

pub fn Counts.new() -> Counts { Counts {} }

pub fn Counts.size(self) -> Int { @slots.size - @first }

pub fn Counts.width_at(self, index: Int) -> Int { @slots[@first + index].width }

pub fn Counts.count_at(self, index: Int) -> Nat {
  Nat.from_limbs(@limbs_of(@slots[@first + index]))
}

// Returns how many of the entries are narrower than `width`.
pub fn Counts.narrower_than(self, width: Int) -> Int {
  @slots[@first..].partition_point(slot => slot.width < width)
}

pub fn Counts.get(self, width: Int) -> Nat? {
  index = @narrower_than(width)
  if index < @size() and @width_at(index) == width { @count_at(index) } else { none }
}

// Adds an entry that's wider than all the others.
pub fn Counts.push(edit self, width: Int, count: Nat) {
  require @slots.is_empty() or @slots[@slots.size - 1].width < width

  start = @limbs.size
  @limbs.extend(count.limbs)
  @slots.push(Slot { width, start, end: @limbs.size })
}

// Removes and returns the count for `width`. Those for narrower widths have to be gone already.
pub fn Counts.take_narrowest(edit self, width: Int) -> Nat? {
  require @size() == 0 or @width_at(0) >= width

  if @size() == 0 or @width_at(0) != width { return none }
  count = @count_at(0)
  @first += 1
  count
}

// Combines an entry of this width and count with each of `partners`: adds the product of their
// counts at the sum of their widths. Calls `added` with each width that had no count before.
pub fn Counts.add_products(edit self, width: Int, count: Nat, partners: Counts, added: fn(Int)) {
  // A product has at most as many limbs as its factors, and a sum at most one more than its parts.
  room = @limbs.size + partners.limbs.size + partners.size() * (count.limbs.size + 1)
  var limbs = List<u64>.filled(room, 0), slots = List<Slot>(), used: Size = 0, next = @first
  slots.reserve(@size() + partners.size())
  for partner in partners.slots[partners.first..] {
    target = width + partner.width
    while next < @slots.size and @slots[next].width < target {
      slots.push(@copy_slot(next, edit limbs, edit used))
      next += 1
    }

    var sum_size = 0
    if next < @slots.size and @slots[next].width == target {
      sum = @limbs_of(@slots[next])
      limbs[used..used + sum.size].copy_from(sum)
      sum_size = sum.size
      next += 1
    } else {
      added(target)
    }

    end = used + add_product(edit limbs[used..], sum_size, count.limbs, partners.limbs_of(partner))
    slots.push(Slot { width: target, start: used, end })
    used = end
  }

  for rest in next..@slots.size { slots.push(@copy_slot(rest, edit limbs, edit used)) }

  limbs.truncate(used)
  self = Counts { slots, limbs }
}

fn Counts.limbs_of(self, slot: Slot) -> [u64] { @limbs[slot.start..slot.end] }

// Copies a slot's count to `limbs[used..]`, and returns its slot there.
fn Counts.copy_slot(self, index: Int, edit limbs: [u64], edit used: Size) -> Slot {
  count = @limbs_of(@slots[index])
  start = used
  used += count.size
  limbs[start..used].copy_from(count)
  Slot { width: @slots[index].width, start, end: used }
}

// Adds `a * b` to the number in `sum[..size]`, which is followed by enough zeros to hold the
// result. Returns its new size.
inline fn add_product(edit sum: [u64], size: Int, a: [u64], b: [u64]) -> Int {
  (short, long) = if a.size <= b.size { (a, b) } else { (b, a) }
  for at, limb in short {
    var carry = add_multiple(edit sum[at..at + long.size], long, limb), place = at + long.size
    while carry != 0 {
      sum[place] = sum[place] +% carry
      carry = u64(sum[place] < carry)
      place += 1
    }
  }

  var new_size = max(size, a.size + b.size) + 1
  while new_size > 0 and sum[new_size - 1] == 0 { new_size -= 1 }
  new_size
}

// Adds `limbs * factor` to `sum`, and returns the limb that's carried out of it.
inline fn add_multiple(edit sum: [u64], limbs: [u64], factor: u64) -> u64 {
  require sum.size == limbs.size

  // A product of two limbs plus two more fits in two limbs, so `high` never wraps.
  var carry: u64 = 0
  for at, limb in limbs {
    low = limb *% factor +% sum[at]
    high = limb.mul_high(factor) +% u64(low < sum[at])
    sum[at] = low +% carry
    carry = high +% u64(sum[at] < low)
  }

  carry
}
