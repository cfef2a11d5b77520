// The counts of the entries that have one label and share one end, in order of their width.
//
// Nearly all of a long line's time is spent in `add_products`. The numbers lie end to end in one
// list and are added to in place, so that it doesn't allocate or hash for each pair.
import big { Nat }

// A count's digits in base 2^64 are `limbs[start..end]`, lowest first. Zeros on top are its room to
// grow.
data Slot { width: Int, start: Size, end: Size }

fn Slot.size(self) -> Int { @end - @start }

pub type Counts {
  slots: List<Slot> = [],
  limbs: List<u64> = [],
  first: Size = 0,      // the slots before this one have been taken out
  abandoned: Size = 0,  // how many limbs belong to no slot any more
}

pub fn Counts.new() -> Counts { Counts {} }

pub fn Counts.size(self) -> Int { @slots.size - @first }

pub fn Counts.width_at(self, index: Int) -> Int { @slots[@first + index].width }

pub fn Counts.count_at(self, index: Int) -> Nat {
  Nat.from_limbs(@limbs_of(@slots[@first + index]))
}

// Returns how many of the entries are narrower than `width`.
pub fn Counts.narrower_than(self, width: Int) -> Int {
  @slots[@first..].partition_point(slot => slot.width < width)
}

pub fn Counts.get(self, width: Int) -> Nat? {
  index = @narrower_than(width)
  if index < @size() and @width_at(index) == width { @count_at(index) } else { none }
}

// Adds an entry that's wider than all the others.
pub fn Counts.push(edit self, width: Int, count: Nat) {
  require @slots.is_empty() or @slots[@slots.size - 1].width < width

  @push_limbs(width, count.limbs)
}

// Removes and returns the count for `width`. Those for narrower widths have to be gone already.
pub fn Counts.take_narrowest(edit self, width: Int) -> Nat? {
  require @size() == 0 or @width_at(0) >= width

  if @size() == 0 or @width_at(0) != width { return none }
  count = @count_at(0)
  @abandoned += @slots[@first].size()
  @first += 1
  count
}

// Combines an entry of this width and count with each of `partners`: adds the product of their
// counts at the sum of their widths. Calls `added` with each width that had no count before.
pub fn Counts.add_products(edit self, width: Int, count: Nat, partners: Counts, added: fn(Int)) {
  if 2 * @abandoned > @limbs.size { @compact() }

  // Both lists are in order of width, so one pass finds each slot. New ones wait at the end.
  known = @slots.size
  var next = @first, is_in_order = true
  for partner in partners.slots[partners.first..] {
    target = width + partner.width
    while next < known and @slots[next].width < target { next += 1 }
    var index = next
    if next == known or @slots[next].width != target {
      if next < known { is_in_order = false }
      index = @slots.size
      @slots.push(Slot { width: target, start: 0, end: 0 })
      added(target)
    }

    // With a zero on top of both the sum and the product, nothing is carried out of the slot.
    needed = count.limbs.size + partner.size() + 1
    if @slots[index].size() < needed or @limbs[@slots[index].end - 1] != 0 { @grow(index, needed) }
    slot = @slots[index]
    add_product(edit @limbs[slot.start..slot.end], count.limbs, partners.limbs_of(partner))
  }

  if not is_in_order { @slots[@first..].sort_by(slot => slot.width) }
}

fn Counts.limbs_of(self, slot: Slot) -> [u64] { @limbs[slot.start..slot.end] }

// Moves a count to the end of the limbs, where it gets at least one more, and `needed` in all.
fn Counts.grow(edit self, index: Int, needed: Int) {
  slot = @slots[index]
  start = @limbs.size
  @limbs.grow_by(max(needed, slot.size() + 1), 0)
  @limbs.copy_items(slot.start, start, slot.size())
  @slots[index] = Slot { width: slot.width, start, end: @limbs.size }
  @abandoned += slot.size()
}

fn Counts.compact(edit self) {
  var packed = Counts {}
  packed.limbs.reserve(@limbs.size - @abandoned)
  for slot in @slots[@first..] { packed.push_limbs(slot.width, @limbs_of(slot)) }
  self = packed
}

fn Counts.push_limbs(edit self, width: Int, limbs: [u64]) {
  start = @limbs.size
  @limbs.extend(limbs)
  @slots.push(Slot { width, start, end: @limbs.size })
}

// Adds `a * b` to `sum`, which has room for the result.
inline fn add_product(edit sum: [u64], a: [u64], b: [u64]) {
  (short, long) = if a.size <= b.size { (a, b) } else { (b, a) }
  var overflow: u64 = 0  // 1 if the last row has one more to carry
  for at, limb in short {
    carry = add_multiple(edit sum[at..at + long.size], long, limb)
    partial = sum[at + long.size] +% carry
    sum[at + long.size] = partial +% overflow
    overflow = u64(partial < carry) + u64(sum[at + long.size] < partial)
  }

  var place = a.size + b.size
  while overflow != 0 {
    sum[place] = sum[place] +% 1
    overflow = u64(sum[place] == 0)
    place += 1
  }
}

// Adds `limbs * factor` to `sum`, and returns the limb that's carried out of it.
inline fn add_multiple(edit sum: [u64], limbs: [u64], factor: u64) -> u64 {
  require sum.size == limbs.size

  // A product of two limbs plus two more fits in two limbs, so `high` never wraps.
  var carry: u64 = 0
  for at, limb in limbs {
    low = limb *% factor +% sum[at]
    high = limb.mul_high(factor) +% u64(low < sum[at])
    sum[at] = low +% carry
    carry = high +% u64(sum[at] < low)
  }

  carry
}
