// Sets of small numbers. Number n is bit `n % 64` of page `n / 64`.

part proofs/bits

pub spec fn contains(pages: [u64], n: Int) -> Bool {
  0 <= n < 64 * pages.size and has_bit(pages[n / 64], n % 64)
}

pub inline fn page_of(n: Int) -> Int { n >> 6 }

pub inline fn bit_of(n: Int) -> u64 { u64(1) << (n & 63) }

// How many pages it takes to hold the numbers below `count`.
pub fn pages_for(count: Int) -> Int { count.ceil_div(64) }

pub inline fn has(pages: [u64], n: Int) -> Bool {
  claim result == contains(pages, n)

  (pages[page_of(n)] & bit_of(n)) != 0
}

pub inline fn add(edit pages: [u64], n: Int) {
  claim every other: Int {
    contains(pages, other) == (other == n or contains(old pages, other))
  }

  pages[page_of(n)] |= bit_of(n)
}

// How many of the page's numbers are below the one that `bit` stands for. It's that number's index
// in a list that has an item for each of them.
pub inline fn rank(page: u64, bit: u64) -> Int { (page & (bit -% 1)).count_ones() }

pub inline fn lowest(page: u64) -> u64 { page & (0 -% page) }

pub inline fn without_lowest(page: u64) -> u64 { page & (page -% 1) }

// Visits the numbers on the page that has this index, in order.
pub inline fn each_on(page: u64, index: Int, visit: fn(Int)) {
  var rest = page
  while rest != 0 {
    visit(64 * index + rest.trailing_zeros())
    rest = without_lowest(rest)
  }
}

// Returns the least number in the set that's at least `n`.
pub inline fn first_from(pages: [u64], n: Int) -> Int? {
  var wanted = 0 -% bit_of(n)
  for page in page_of(n)..pages.size {
    if (pages[page] & wanted) != 0 { return 64 * page + (pages[page] & wanted).trailing_zeros() }
    wanted = u64.max_value()
  }

  none
}

// Swaps bit j of row i with bit i of row j, by swapping ever smaller squares.
pub inline fn transpose(edit rows: [u64; 64]) {
  swap_squares(edit rows, 32, 0x0000_0000_ffff_ffff)
  swap_squares(edit rows, 16, 0x0000_ffff_0000_ffff)
  swap_squares(edit rows, 8, 0x00ff_00ff_00ff_00ff)
  swap_squares(edit rows, 4, 0x0f0f_0f0f_0f0f_0f0f)
  swap_squares(edit rows, 2, 0x3333_3333_3333_3333)
  swap_squares(edit rows, 1, 0x5555_5555_5555_5555)
}

inline fn swap_squares(edit rows: [u64; 64], side: Int, low_halves: u64) {
  for square in 0..32 / side {
    for offset in 0..side {
      upper = 2 * side * square + offset
      differing = ((rows[upper] >> side) ^ rows[upper + side]) & low_halves
      rows[upper] ^= differing <<% side
      rows[upper + side] ^= differing
    }
  }
}
