part of singles

spec fn uncommon_in(singles: [Finding], total: Tally) -> Int {
  singles.count(single => is_uncommon(single.tally, total))
}

spec fn uncommon_reaching(singles: [Finding], total: Tally, floor: Int) -> Int {
  singles.count(single => is_uncommon(single.tally, total) and single.score >= floor)
}

// The single at this rank is on a list, going by the tallies that the first round has.
spec fn is_chosen(sorted: [Finding], rank: Int, total: Tally, width: Width) -> Bool {
  0 <= rank < sorted.size
    and (rank < width
      or (is_uncommon(sorted[rank].tally, total) and uncommon_in(sorted[..rank], total) < width))
}

// The seeds are just the chosen singles whose ranks are below `end`.
spec fn are_chosen(
  seeds: [Finding],
  sorted: [Finding],
  end: Int,
  total: Tally,
  width: Width,
) -> Bool {
  (every seed in seeds {
    any rank in 0..end {
      is_chosen(sorted, rank, total, width) and sorted[rank] == seed
    }
  })
    and every rank in 0..end {
      if is_chosen(sorted, rank, total, width) { seeds.has(sorted[rank]) }
    }
}

spec fn id_of(single: Finding) -> Int { single.conditions.first() else 0 }

// What the first round knows once it has counted its contenders, and sorted all of the singles.
spec fn is_counted(
  evidence: Evidence,
  by_id: [Finding],
  sorted: [Finding],
  floor: Int,
  width: Width,
) -> Bool {
  by_id.size == evidence.suspects.size
    and (every id, single in by_id { single.conditions == [id] })
    and is_permutation(sorted, by_id)
    and are_best_first(sorted)
    and are_in_order(sorted)
    and (every single in sorted { is_good_enough(single, evidence, floor) })
    and (floor == 0 or uncommon_reaching(sorted, evidence.total, floor) >= width)
}

// The suspects that weren't counted are too weak for either list, so their tallies can't mislead.
proof fn lists_are_true(
  evidence: Evidence,
  by_id: [Finding],
  sorted: [Finding],
  floor: Int,
  width: Width,
) {
  require is_counted(evidence, by_id, sorted, floor, width)
  claim every rank, single in sorted {
    if is_chosen(sorted, rank, evidence.total, width) {
      single.score >= floor
    } else {
      not is_listed(evidence, id_of(single), width)
    }
  }

  prove every rank, single in sorted {
    if is_chosen(sorted, rank, evidence.total, width) {
      single.score >= floor
    } else {
      not is_listed(evidence, id_of(single), width)
    }
  } by {
    count_by_id(by_id, sorted, other => is_stronger(evidence, other, id_of(single)))
    count_by_id(
      by_id,
      sorted,
      other => is_stronger(evidence, other, id_of(single)) and is_in_half(evidence, other),
    )
    if single.score >= floor {
      earlier_ones_are_stronger(evidence, by_id, sorted, floor, width, rank)
    } else {
      weak_one_is_outnumbered(evidence, by_id, sorted, floor, width, rank)
    }
  }
}

proof fn count_by_id(by_id: [Finding], sorted: [Finding], counts: fn(Int) -> Bool) {
  require is_permutation(sorted, by_id), every id, single in by_id { single.conditions == [id] }
  claim range_list(0, by_id.size).count(counts) == sorted.count(single => counts(id_of(single)))

  prove by_id.map(single => id_of(single)) == range_list(0, by_id.size)
}

spec fn stronger_in(singles: [Finding], evidence: Evidence, id: Int) -> Int {
  singles.count(other => is_stronger(evidence, id_of(other), id))
}

spec fn stronger_in_half(singles: [Finding], evidence: Evidence, id: Int) -> Int {
  singles.count(
    other => is_stronger(evidence, id_of(other), id) and is_in_half(evidence, id_of(other))
  )
}

proof fn earlier_ones_are_stronger(
  evidence: Evidence,
  by_id: [Finding],
  sorted: [Finding],
  floor: Int,
  width: Width,
  rank: Int,
) {
  require is_counted(evidence, by_id, sorted, floor, width), 0 <= rank < sorted.size
  require sorted[rank].score >= floor

  id = id_of(sorted[rank])
  claim stronger_in(sorted, evidence, id) >= rank
  claim stronger_in_half(sorted, evidence, id) >= uncommon_in(sorted[..rank], evidence.total)
  claim is_in_half(evidence, id) == is_uncommon(sorted[rank].tally, evidence.total)

  prove every single in sorted { single.conditions == [id_of(single)] }
  prove every other in sorted[..rank] { id_of(other) != id }
  prove every other in sorted[..rank] {
    other.is_exact(evidence) and is_stronger(evidence, id_of(other), id)
  }

  prove sorted == sorted[..rank] + sorted[rank..]
  prove stronger_in(sorted[..rank], evidence, id) == rank
  prove stronger_in_half(sorted[..rank], evidence, id)
    == uncommon_in(sorted[..rank], evidence.total)
}

proof fn weak_one_is_outnumbered(
  evidence: Evidence,
  by_id: [Finding],
  sorted: [Finding],
  floor: Int,
  width: Width,
  rank: Int,
) {
  require is_counted(evidence, by_id, sorted, floor, width), 0 <= rank < sorted.size
  require sorted[rank].score < floor

  id = id_of(sorted[rank])
  claim not is_chosen(sorted, rank, evidence.total, width)
  claim stronger_in(sorted, evidence, id) >= stronger_in_half(sorted, evidence, id) >= width

  prove every single in sorted { single.conditions == [id_of(single)] }
  prove sorted == sorted[..rank] + sorted[rank..]

  // Even its true score is under the floor, which a whole list of uncommon suspects reaches.
  prove evidence.true_score([id]) < floor
  prove every other in sorted {
    if other.score >= floor {
      is_stronger(evidence, id_of(other), id)
        and is_in_half(evidence, id_of(other)) == is_uncommon(other.tally, evidence.total)
    }
  }
}
