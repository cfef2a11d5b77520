// Facts about the value of a list of limbs.
part of limbs

proof fn next_weight(at: Int) {
  require at >= 0
  claim weight(at + 1) == (1 << 64) * weight(at)
}

proof fn zeros_add_nothing(number: [u64], grown: [u64]) {
  require number.size <= grown.size, grown[..number.size] == number
  require every at in number.size..grown.size { grown[at] == 0 }
  claim limbs_value(grown) == limbs_value(number)
}

// Changing some limbs changes the value by as much as theirs, at their place.
proof fn value_after_change(before: [u64], after: [u64], start: Int, end: Int) {
  require 0 <= start <= end <= before.size, after.size == before.size
  require after[..start] == before[..start], after[end..] == before[end..]
  claim limbs_value(after) - limbs_value(before)
    == weight(start) * (limbs_value(after[start..end]) - limbs_value(before[start..end]))

  split(before, end)
  split(after, end)
  split(before[..end], start)
  split(after[..end], start)
}

proof fn split(number: [u64], at: Int) {
  require 0 <= at <= number.size
  claim limbs_value(number) == limbs_value(number[..at]) + weight(at) * limbs_value(number[at..])
  claim limbs_value(number[..at]) < weight(at)

  big.value_of_concat(number[..at], number[at..])
}

proof fn shorter_is_less(a: [u64], b: [u64]) {
  claim if a.size < b.size and is_trimmed(b) { limbs_value(a) < limbs_value(b) }
}

proof fn top_limb_decides(a: [u64], b: [u64], at: Int) {
  require 0 <= at < a.size, a.size == b.size, a[at + 1..] == b[at + 1..]
  claim if a[at] < b[at] { limbs_value(a) < limbs_value(b) }

  big.value_split_at_limb(a, at)
  big.value_split_at_limb(b, at)
}
