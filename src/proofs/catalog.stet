// Lemmas for the claims in catalog.stet.
part of catalog

spec fn runs_in(runs: [Run], slot: Int) -> Int { runs.count(run => run.extent.has(slot)) }

proof fn at_most_one(runs: [Run], slot: Int) {
  require are_apart(runs)
  claim runs_in(runs, slot) <= 1

  if runs.size > 0 { at_most_one(runs[..runs.size - 1], slot) }
}
