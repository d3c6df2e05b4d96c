// Counts the colors that `list_colors` has listed, given the samples that it hasn't reached.

part of tile

spec fn is_listed_first(samples: PixelSamples, unlisted: u8, k: Int) -> Bool {
  is_first_of_its_color(samples, k) and not has_bit(unlisted, k)
}

spec fn listed_count(samples: PixelSamples, unlisted: u8) -> Int {
  range_list(0, samples_per_pixel).count(k => is_listed_first(samples, unlisted, k))
}

// Samples of the same color are either all in the mask, or all out of it.
spec fn keeps_colors_together(samples: PixelSamples, mask: u8) -> Bool {
  every k in 0..samples_per_pixel {
    every j in 0..k {
      if samples[j] == samples[k] { has_bit(mask, j) == has_bit(mask, k) }
    }
  }
}

// The first unlisted sample always has a new color.
proof fn listing_the_next_color(samples: PixelSamples, unlisted: u8, matching: u8) {
  require keeps_colors_together(samples, unlisted), unlisted != 0
  require every k in 0..samples_per_pixel {
    has_bit(matching, k) == (samples[k] == samples[unlisted.trailing_zeros()])
  }

  spec rest = unlisted & ~matching
  claim listed_count(samples, rest) == listed_count(samples, unlisted) + 1
  claim keeps_colors_together(samples, rest)
  claim every k in 0..samples_per_pixel {
    has_bit(rest, k) == (has_bit(unlisted, k) and not has_bit(matching, k))
      and (has_bit(unlisted, k) or not has_bit(matching, k))
  }

  claim has_bit(matching, unlisted.trailing_zeros())

  count_differs_at(
    range_list(0, samples_per_pixel),
    unlisted.trailing_zeros(),
    k => is_listed_first(samples, rest, k),
    k => is_listed_first(samples, unlisted, k),
  )
}

proof fn some_color_is_unlisted(samples: PixelSamples, unlisted: u8) {
  require keeps_colors_together(samples, unlisted), unlisted != 0

  claim listed_count(samples, unlisted) < color_count(samples)
}
