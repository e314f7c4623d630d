// Shows that each rank has one value, and that only the finite pixels decide it.
part of background

proof fn ranks_are_unique(pixels: [F16], found: Ordinal, rank: Int) {
  require has_rank(pixels, found, rank)

  claim identical(ranked(pixels, rank), value_at(found))

  prove every other: Ordinal {
    if has_rank(pixels, other, rank) { other == found }
  }

  prove range_list(-max_ordinal, max_ordinal + 1)[found + max_ordinal] == found
}

pub spec fn is_same_sky(first: [F16], second: [F16]) -> Bool {
  finite_count(first) == finite_count(second)
    and identical(median_of(first), median_of(second))
    and identical(noise_of(first), noise_of(second))
    and has_floor(first) == has_floor(second)
}

pub proof fn only_finite_pixels_count(first: [F16], second: [F16]) {
  require first.size == second.size
  require every index, each in first {
    each.bits() == second[index].bits() or not (is_finite(each) or is_finite(second[index]))
  }

  claim is_same_sky(first, second)

  prove finite_count(first) == finite_count(second)
  prove every limit: Int { finite_up_to(first, limit) == finite_up_to(second, limit) }
  prove every rank: Int { identical(ranked(first, rank), ranked(second, rank)) }
}
