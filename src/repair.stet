// Mending a store. Rebuilt blocks go through the journal like any others, so a repair that's
// interrupted can simply be run again.
import ./batch { Batch }
import ./report { Finding, Outcome }
import ./scrub { RowFaults }
import ./store { Store }

// Call this only once the rebuilding is on the drives.
fn tell_done(take findings: List<Finding>, tell: fn(Finding)) {
  for finding in take findings {
    outcome: Outcome = if finding.outcome is :lost { :lost } else { :rebuilt }
    tell(Finding { ..finding, outcome })
  }
}

// Rebuilds all that can be, and tells what it rebuilt and what's lost.
pub fn run(edit store: Store, tell: fn(Finding)) {
  records = scrub.bad_records(store)
  journaled = scrub.journaled_blocks(store)
  var row_faults = RowFaults(store)
  store.begin_repair()
  tell_done(journaled, tell)

  var batch = Batch(), untold = List<Finding>()
  for group in 0..store.group_count() {
    if not store.is_in_use(group) { continue }
    saved = store.row(group)
    diagnosis = scrub.diagnose(store, group, saved)
    untold.extend(diagnosis.findings)
    if take diagnosis.change is some(change) {
      rows_match = if saved is some(row) { row_faults.compare(store, group, row) } else { true }
      if not change.blocks.is_empty() or saved != change.row or not rows_match {
        batch.add(store.layout, change)
      }
    }

    if batch.is_full(store.layout) { store.commit(batch.drain(), none) }
    if batch.is_empty() { tell_done(replace(edit untold, []), tell) }
  }

  if not batch.is_empty() or not records.is_empty() { store.end_repair(batch.drain()) }
  tell_done(untold + row_faults.findings(store) + records, tell)
}
