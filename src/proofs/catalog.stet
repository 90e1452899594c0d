// Lemmas for the claims in catalog.stet.
part of catalog

spec fn runs_in(runs: [Run], slot: Int) -> Int { runs.count(run => run.extent.has(slot)) }

proof fn at_most_one(runs: [Run], slot: Int) {
  require are_apart(runs)
  claim runs_in(runs, slot) <= 1

  if runs.size > 0 { at_most_one(runs[..runs.size - 1], slot) }
}

proof fn ranges_are_apart(extents: [Extent], gap_start: Int, gap_end: Int, end: Int, slot: Int) {
  require gap_start <= gap_end
  claim blocks_between(extents, 0, gap_start, slot) + blocks_between(extents, gap_end, end, slot)
    <= blocks_in(extents, slot)

  if extents.size > 0 {
    ranges_are_apart(extents[..extents.size - 1], gap_start, gap_end, end, slot)
  }
}
