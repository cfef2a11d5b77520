// Sets of small numbers. Number n is bit `n % 64` of page `n / 64`.

pub inline fn page_of(n: Int) -> Int { n >> 6 }

pub inline fn bit_of(n: Int) -> u64 { u64(1) << (n & 63) }

// How many pages it takes to hold the numbers below `count`.
pub fn pages_for(count: Int) -> Int { count.ceil_div(64) }

pub inline fn has(pages: [u64], n: Int) -> Bool { (pages[page_of(n)] & bit_of(n)) != 0 }

pub inline fn add(edit pages: [u64], n: Int) { pages[page_of(n)] |= bit_of(n) }

// How many of the page's numbers are below the one that `bit` stands for. It's that number's index
// in a list that has an item for each of them.
pub inline fn rank(page: u64, bit: u64) -> Int { (page & (bit -% 1)).count_ones() }

pub inline fn lowest(page: u64) -> u64 { page & (0 -% page) }

pub inline fn without_lowest(page: u64) -> u64 { page & (page -% 1) }
