// Why `Mask.each_pixel` skips only the pixels that have no sample in the set.

part of grid

// The first byte that isn't zero, or 8 if there's none.
spec fn first_byte(word: u64) -> Int { (word.trailing_zeros() & ~7) >> 3 }

spec fn is_rest_of(whole: u64, rest: u64) -> Bool {
  opaque

  rest == 0 or rest == whole & (u64.max_value() <<% (rest.trailing_zeros() & 56))
}

proof fn starting_a_half(mask: Mask, half: Int) {
  require 0 <= half < 2

  claim is_rest_of(mask.halves[half], mask.halves[half])
  claim every pixel in 8 * half..8 * half + 8 {
    pixel >= 8 * half + first_byte(mask.halves[half]) or mask.of_pixel(pixel) == 0
  }
}

proof fn visiting_a_pixel(mask: Mask, half: Int, rest: u64) {
  require 0 <= half < 2, rest != 0, is_rest_of(mask.halves[half], rest)

  spec shift = rest.trailing_zeros() & ~7
  spec next = rest & ((rest - 1) & ~(u64(0xff) <<% shift))
  claim 0 <= first_byte(rest) < first_byte(next) <= 8
  claim u8.wrap(rest >> shift) == mask.of_pixel(8 * half + first_byte(rest)) by {
    the_first_byte_is_whole(mask.halves[half], rest)
    a_pixel_is_a_byte(mask, half, first_byte(rest))
  }

  claim is_rest_of(mask.halves[half], next)
  claim every pixel in 8 * half..8 * half + 8 {
    if first_byte(rest) < pixel - 8 * half < first_byte(next) { mask.of_pixel(pixel) == 0 }
  } by {
    skipped_bytes_are_zero(mask.halves[half], rest, pixel - 8 * half)
  }
}

proof fn skipped_bytes_are_zero(whole: u64, rest: u64, byte: Int) {
  require rest != 0, is_rest_of(whole, rest), 0 <= byte < 8

  spec next = rest & ((rest - 1) & ~(u64(0xff) <<% (rest.trailing_zeros() & ~7)))
  claim if first_byte(rest) < byte < first_byte(next) { u8.wrap(whole >> (8 * byte)) == 0 }
}

proof fn a_pixel_is_a_byte(mask: Mask, half: Int, byte: Int) {
  require 0 <= half < 2, 0 <= byte < 8

  claim mask.of_pixel(8 * half + byte) == u8.wrap(mask.halves[half] >> (8 * byte))
}

proof fn the_first_byte_is_whole(whole: u64, rest: u64) {
  require rest != 0, is_rest_of(whole, rest)

  claim rest.trailing_zeros() & ~7 == 8 * first_byte(rest)
  claim u8.wrap(rest >> (8 * first_byte(rest))) == u8.wrap(whole >> (8 * first_byte(rest)))
}

pub proof fn a_part_has_no_other_pixel(some_of: Mask, whole: Mask) {
  require every pixel in 0..tile_pixels {
    every k in 0..samples_per_pixel { whole.has(pixel, k) or not some_of.has(pixel, k) }
  }

  claim every pixel in 0..tile_pixels { whole.of_pixel(pixel) != 0 or some_of.of_pixel(pixel) == 0 }
}
