// What the tricks on a page do to each of its bits.
part of bits

pub proof fn one_bit(page: u64, n: Int) {
  require n >= 0
  claim ((page & bit_of(n)) != 0) == has_bit(page, n % 64)
  claim every k in 0..64 {
    has_bit(page | bit_of(n), k) == (has_bit(page, k) or k == n % 64)
  }

  claim every k in 0..64 {
    has_bit(page & ~bit_of(n), k) == (has_bit(page, k) and k != n % 64)
  }
}

pub proof fn each_bit(a: u64, b: u64) {
  claim every k in 0..64 { has_bit(a | b, k) == (has_bit(a, k) or has_bit(b, k)) }
  claim every k in 0..64 { has_bit(a & b, k) == (has_bit(a, k) and has_bit(b, k)) }
}

// A step of a loop over a page's bits.
pub proof fn lowest_bit(page: u64) {
  require page != 0

  spec first = page.trailing_zeros()
  claim first < 64 and has_bit(page, first) and lowest(page) == bit_of(first)
  claim page ^ lowest(page) == without_lowest(page)
  claim every k in 0..64 {
    has_bit(without_lowest(page), k) == (has_bit(page, k) and k != first)
  }

  claim every k in 0..first { not has_bit(page, k) }
}

// Whether `rest` is `page` without some of its lowest bits.
pub spec fn is_rest(page: u64, rest: u64) -> Bool { rest == page & ~(lowest(rest) -% 1) }

// A loop over a page's bits meets them in order of rank.
pub proof fn next_rank(page: u64, rest: u64) {
  require rest != 0, is_rest(page, rest)
  claim is_rest(page, without_lowest(rest)) and has_bit(page, rest.trailing_zeros())
  claim rank(page, lowest(rest)) < page.count_ones() by { cases rest.trailing_zeros() }
  claim rank(page, lowest(without_lowest(rest))) == rank(page, lowest(rest)) + 1
}

pub proof fn rank_is_below(page: u64, k: Int) {
  require 0 <= k < 64
  claim if has_bit(page, k) { rank(page, bit_of(k)) < page.count_ones() } by { cases k }
}

// A bit that's above all the others comes last, and leaves their ranks alone.
pub proof fn new_highest(page: u64, k: Int) {
  require 0 <= k < 64, page < bit_of(k)

  spec more = page | bit_of(k)
  claim rank(more, bit_of(k)) == page.count_ones() and not has_bit(page, k)
  claim more.count_ones() == page.count_ones() + 1 by { cases k }
  claim every j in 0..64 {
    if has_bit(page, j) { rank(more, bit_of(j)) == rank(page, bit_of(j)) }
  }

  prove more & (bit_of(k) -% 1) == page
  prove every j in 0..64 {
    if has_bit(page, j) { more & (bit_of(j) -% 1) == page & (bit_of(j) -% 1) }
  }
}

pub proof fn first_bit(page: u64) {
  spec first = page.trailing_zeros()
  claim if page == 0 { first == 64 } else { has_bit(page, first) }
  claim every k in 0..first { not has_bit(page, k) }
}
