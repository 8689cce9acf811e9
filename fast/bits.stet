// Lemmas about what counting a mask's bits shows.

pub proof fn ends(mask: u64) {
  claim (mask == 0) == (mask.trailing_zeros() == 64), (mask == 0) == (mask.leading_zeros() == 64)
  claim mask.bit_width() == 64 - mask.leading_zeros()
  claim mask == 0
    or (has_bit(mask, mask.trailing_zeros()) and has_bit(mask, 63 - mask.leading_zeros()))
  claim every k in 0..64 {
    if has_bit(mask, k) { mask.trailing_zeros() <= k <= 63 - mask.leading_zeros() }
  }
}

pub proof fn ends_of_several(mask: u64) {
  claim (mask.count_ones() == 0) == (mask == 0)
  claim if mask.count_ones() >= 2 { mask.trailing_zeros() < 63 - mask.leading_zeros() } by bits
}

pub proof fn below_first(mask: u64) {
  require mask != 0
  claim (mask - 1) & ~mask == lowest(mask.trailing_zeros()) by bits
}

pub spec fn lowest(count: Int) -> u64 {
  require 0 <= count < 64

  (u64(1) <<% count) -% 1
}

pub proof fn count_one_more(mask: u64, count: Int) {
  require 0 < count < 64
  claim (mask & lowest(count)).count_ones()
    == (mask & lowest(count - 1)).count_ones() + Int(has_bit(mask, count - 1)) by bits
}

pub proof fn runs_at_ends(mask: u32) {
  spec low = (~mask).trailing_zeros()
  spec high = (~mask).leading_zeros()
  claim low <= 32, not has_bit(mask, low), every k in 0..low { has_bit(mask, k) }
  claim high <= 32, not has_bit(mask, 31 - high), every k in 32 - high..32 { has_bit(mask, k) }
}

pub proof fn without_first(mask: u32) {
  require mask != 0
  claim every k in 0..32 {
    if has_bit(mask, k) { mask.trailing_zeros() <= k }
  }

  claim every k in 0..32 {
    has_bit(mask & (mask - 1), k) == (has_bit(mask, k) and k != mask.trailing_zeros())
  }
}
