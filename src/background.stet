// Finds a frame's background level and noise, from its finite pixels alone.
//
// Nothing is sorted or copied. A pixel of a given rank is found by bisecting the range of ordinals,
// which takes at most 16 passes that only count, and those run in vectors.
import half { F16 }
import ./pixel { Ordinal, is_finite, max_ordinal, ordinal, sign_bit, value_at }
import ./rules { finite_count, finite_up_to, has_floor, has_rank, median_of, noise_of, ranked }

part proofs/background

// In normal noise, this share of the pixels is more than one standard deviation below the median.
// As many are that far above it.
pub const percent_beyond_one_sigma = 16

// Pixels are counted in blocks whose count fits in a vector's 16-bit lanes.
const block_size = 1 << 15

// What a frame's finite pixels span.
pub data Census { finite: Size, dimmest: Ordinal, brightest: Ordinal }

// The background that's subtracted is the median, and the noise is the frame's own.
// A sky is floored if its dim side is too flat to show all its noise, as when the camera clips it
// to 0 or counts in coarse steps.
pub data Background { median: F64, noise: F64, is_floored: Bool }

pub spec fn describes(census: Census, pixels: [F16]) -> Bool {
  census.finite == finite_count(pixels)
    and census.finite > 0
    and pixels.any(each => is_finite(each) and ordinal(each) == census.dimmest)
    and pixels.any(each => is_finite(each) and ordinal(each) == census.brightest)
    and every each in pixels {
      if is_finite(each) { census.dimmest <= ordinal(each) <= census.brightest }
    }
}

// Returns none if no pixel is finite.
pub simd fn take_census(pixels: [F16]) -> Census? {
  claim (result is none) == (finite_count(pixels) == 0)
  claim if result is some(census) { describes(census, pixels) }

  var finite = 0, dimmest = i16(max_ordinal), brightest = i16(-max_ordinal)
  for at, each in pixels {
    invariant finite == finite_count(pixels[..at])
    invariant if finite == 0 {
      brightest == -max_ordinal
    } else {
      any seen in 0..at {
        is_finite(pixels[seen]) and ordinal(pixels[seen]) == brightest
      }
    }

    invariant if finite == 0 {
      dimmest == max_ordinal
    } else {
      any seen in 0..at { is_finite(pixels[seen]) and ordinal(pixels[seen]) == dimmest }
    }

    finite += Int(is_finite(each))
    dimmest = min(dimmest, if is_finite(each) { ordinal(each) } else { max_ordinal })
    brightest = max(brightest, if is_finite(each) { ordinal(each) } else { -max_ordinal })
  }

  if finite == 0 { none } else { Census { finite, dimmest, brightest } }
}

pub fn estimate(pixels: [F16], census: Census) -> Background {
  proved require describes(census, pixels)

  claim identical(result.median, median_of(pixels))
  claim identical(result.noise, noise_of(pixels))
  claim result.is_floored == has_floor(pixels)

  (lower, upper) = middle_pair(pixels, census)
  median = (value_at(lower) + value_at(upper)) / 2.0

  // The noise is read from the dim side, which the star's own light doesn't reach.
  rank = census.finite * percent_beyond_one_sigma / 100
  one_sigma_below = select(pixels, census, rank, census.dimmest, lower)
  percentile = value_at(one_sigma_below)

  // Only one value has each rank, so these four are the ones that the claims name.
  proof {
    ranks_are_unique(pixels, lower, (census.finite - 1) / 2)
    ranks_are_unique(pixels, upper, census.finite / 2)
    ranks_are_unique(pixels, one_sigma_below, rank)
    ranks_are_unique(pixels, census.dimmest, 0)
  }

  is_floored = percentile == median or percentile == value_at(census.dimmest)
  Background { median, noise: median - percentile, is_floored }
}

// Returns the two middle finite pixels, which are the same one if their number is odd.
fn middle_pair(pixels: [F16], census: Census) -> (Ordinal, Ordinal) {
  proved require describes(census, pixels)

  claim has_rank(pixels, result.0, (census.finite - 1) / 2)
  claim has_rank(pixels, result.1, census.finite / 2)

  lower = select(pixels, census, (census.finite - 1) / 2, census.dimmest, census.brightest)
  upper_rank = census.finite / 2
  if count_up_to(pixels, census, lower) > upper_rank { return (lower, lower) }
  (lower, select(pixels, census, upper_rank, lower, census.brightest))
}

// Returns the finite pixel that would be at index `rank` if they were sorted.
fn select(pixels: [F16], census: Census, rank: Int, lowest: Ordinal, highest: Ordinal) -> Ordinal {
  proved require census.finite == finite_count(pixels)
  proved require finite_up_to(pixels, lowest - 1) <= rank < finite_up_to(pixels, highest)

  claim has_rank(pixels, result, rank)

  var low = lowest, high = highest
  while low < high {
    // The wanted pixel is always from `low` to `high`.
    invariant finite_up_to(pixels, low - 1) <= rank < finite_up_to(pixels, high)

    middle = low + (high - low) / 2
    if count_up_to(pixels, census, middle) > rank { high = middle } else { low = middle + 1 }
  }

  low
}

// Counts the finite pixels at or below `limit`. Those on one side of zero are a range of bit
// patterns, which is much quicker to test for than an ordinal is to work out.
fn count_up_to(pixels: [F16], census: Census, limit: Ordinal) -> Int {
  proved require census.finite == finite_count(pixels)

  claim result == finite_up_to(pixels, limit)

  if limit < 0 {
    return count_patterns(pixels, u16(sign_bit - limit), sign_bit + max_ordinal)
  }

  census.finite - count_patterns(pixels, u16(limit + 1), max_ordinal)
}

simd fn count_patterns(pixels: [F16], first: u16, last: u16) -> Int {
  require first <= last + 1, last < 0xffff

  claim result == pixels.count(each => first <= each.bits() <= last)

  span = last + 1 - first
  var total = 0
  for block in pixels.chunks(block_size) {
    var found = u16(0)
    for each in block { found += u16(each.bits() -% first < span) }
    total += found
  }

  total
}
