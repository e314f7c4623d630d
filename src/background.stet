// Finds a frame's background level and noise, from its finite pixels alone.
//
// Nothing is sorted or copied. A pixel of a given rank is found by bisecting the range of ordinals,
// which takes at most 16 passes that only count, and those run in vectors.
import half { F16 }
import ./pixel { Ordinal, is_finite, max_ordinal, ordinal, value_at }

// In normal noise, this share of the pixels is more than one standard deviation below the median.
const percent_below_one_sigma = 16

// What a frame's finite pixels span.
pub data Census { finite: Size, dimmest: Ordinal, brightest: Ordinal }

pub data Background { median: F64, noise: F64 }

// Returns none if no pixel is finite.
pub simd fn take_census(pixels: [F16]) -> Census? {
  var finite = 0, dimmest = i16(max_ordinal), brightest = i16(-max_ordinal)
  for each in pixels {
    finite += Int(is_finite(each))
    dimmest = min(dimmest, if is_finite(each) { ordinal(each) } else { max_ordinal })
    brightest = max(brightest, if is_finite(each) { ordinal(each) } else { -max_ordinal })
  }

  if finite == 0 { none } else { Census { finite, dimmest, brightest } }
}

pub fn estimate(pixels: [F16], census: Census) -> Background {
  (lower, upper) = middle_pair(pixels, census)
  median = (value_at(lower) + value_at(upper)) / 2.0

  // The noise is read from the dim side, which the star's own light doesn't reach.
  rank = census.finite * percent_below_one_sigma / 100
  one_sigma_below = select(pixels, rank, census.dimmest, lower)
  Background { median, noise: median - value_at(one_sigma_below) }
}

// Returns the two middle finite pixels, which are the same one if their number is odd.
fn middle_pair(pixels: [F16], census: Census) -> (Ordinal, Ordinal) {
  lower = select(pixels, (census.finite - 1) / 2, census.dimmest, census.brightest)
  upper_rank = census.finite / 2
  if count_up_to(pixels, lower) > upper_rank { return (lower, lower) }
  (lower, select(pixels, upper_rank, lower, census.brightest))
}

// Returns the finite pixel that would be at index `rank` if they were sorted. It has to be between
// `lowest` and `highest`.
fn select(pixels: [F16], rank: Int, lowest: Ordinal, highest: Ordinal) -> Ordinal {
  var low = lowest, high = highest
  while low < high {
    middle = low + (high - low) / 2
    if count_up_to(pixels, middle) > rank { high = middle } else { low = middle + 1 }
  }

  low
}

simd fn count_up_to(pixels: [F16], limit: Ordinal) -> Size {
  pixels.count(each => is_finite(each) & (ordinal(each) <= i16(limit)))
}
