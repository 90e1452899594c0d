// Looking for damage, and working out what would mend it. Nothing here writes.
import ./group { Fault, Reading, Row }
import ./journal { GroupChange, NewBlock }
import ./parity { Block }
import ./plan { Plan, Role }
import ./report { Finding, Outcome, Subject }
import ./stamp { unstamped }
import ./store { Store }
import ./survey { Survey }

type Remedy = nothing | recalculate | rebuild(position: Size) | give_up

// `is_used` says which blocks hold part of a file. The parity isn't one of them.
fn remedy(readings: [Reading], is_used: [Bool]) -> Remedy {
  require is_used.size == readings.size

  claim (result is :nothing) == every reading in readings { reading is not :bad(_) }

  // New parity would make a bad block of a file unrecoverable for good.
  claim if result is :recalculate {
    every at in 0..readings.size {
      if is_used[at] { readings[at] is not :bad(_) }
    }
  }

  claim if result is :rebuild(at) {
    at < readings.size and is_used[at] and readings[at] is :bad(_)
  }

  // It gives up just when a file's block is bad, and so is another block of its group.
  claim (result is :give_up) == any one in 0..readings.size {
    is_used[one]
      and readings[one] is :bad(_)
      and any other in 0..readings.size { other != one and readings[other] is :bad(_) }
  }

  for position, reading in readings {
    if reading is not :bad(_) or not is_used[position] { continue }
    for other, neighbor in readings {
      if other != position and neighbor is :bad(_) { return :give_up }
    }

    return :rebuild(position)
  }

  if readings.any(reading => reading is :bad(_)) { :recalculate } else { :nothing }
}

// What a slot holds, if it's the parity or part of a file.
fn subject_at(store: Store, group: Size, position: Size) -> Subject? {
  width = store.layout.width()
  if position == width { return :parity(group) }
  owner = try store.usage.owner(group * width + position)
  size = store.catalog.files[owner.name].size
  report.range_of(owner.name, size, store.layout.block_size, owner.index)
}

// New parity for the blocks that files use, which leaves out any others.
fn recalculated(
  store: Store,
  group: Size,
  row: Row,
  readings: [Reading],
  is_used: [Bool],
) -> GroupChange {
  proved require every position, reading in readings {
    if reading is :intact(block) { row.vouches_for(position, block) }
  }

  roles = is_used[..is_used.size - 1].map(used => if used { Role.kept } else { Role.unused })
  fresh = Plan { row, roles, method: :recalculate }
  var kept = List<Block>()
  for position in fresh.reads() {
    :intact(block) = readings[position] else panic("no file's block is bad")
    kept.push(block)
  }

  // No block is added, so none needs a stamp.
  fresh.change(group, store.next_generation(), unstamped, store.layout.block_size, kept, [])
}

// `change` is the group as a repair would leave it. It's none if the group has to be left alone.
pub data Diagnosis { findings: List<Finding> = [], change: GroupChange? }

// Reads all of a group that holds part of a file, and whose newest row is `saved`.
pub fn diagnose(store: Store, group: Size, saved: Row?) -> Diagnosis {
  // A repair writes no data block but one that matches the checksum that it had, and no block at
  // all in a group with losses.
  claim if result.change is some(change) {
    change.group == group and every block in change.blocks {
      block.position == store.layout.width()
        or (saved is some(row) and row.vouches_for(block.position, block.bytes))
    }
  }

  claim if result.change is some(change) and any each in result.findings { each.outcome is :lost } {
    change.blocks.is_empty()
  }

  // It proposes new parity only if every block of a file in the group was read, and is intact.
  claim if result.change is some(change)
      and any block in change.blocks { block.position == store.layout.width() } {
    any survey.whole_group returned found {
      every at in 0..store.layout.width() {
        if store.usage.has(group * store.layout.width() + at) {
          found.readings.get(at) is some(:intact(_))
        }
      }
    }
  }

  width = store.layout.width()
  Survey { row, is_used, readings, causes } = survey.whole_group(store, group, saved)
  sound = row.with_losses(false, store.next_generation())

  match remedy(readings, is_used) {
    :nothing => return Diagnosis { change: GroupChange { group, row: sound, blocks: [] } }
    :recalculate => return Diagnosis {
      findings: [Finding { outcome: :rebuildable, subject: :parity(group), causes }],
      change: recalculated(store, group, row, readings, is_used),
    }
    :rebuild(position) => if row.rebuild(position, readings) is some(bytes) {
      subject = subject_at(store, group, position) else panic("a file uses this slot")
      return Diagnosis {
        findings: [Finding { outcome: :rebuildable, subject, causes }],
        change: GroupChange { group, row: sound, blocks: [NewBlock { position, bytes }] },
      }
    }
    :give_up => {}
  }

  // The group's blocks are left as they are, in case a lost folder turns up again.
  var findings = List<Finding>()
  for position in 0..width {
    if readings[position] is :bad(_) and subject_at(store, group, position) is some(subject) {
      findings.push(Finding { outcome: :lost, subject, causes })
    }
  }

  // A row that lacks checksums mustn't be written over one that has them.
  if row.sums[width] is none and store.may_have_better_row(group, saved) {
    return Diagnosis { findings, change: none }
  }

  // Even an empty row is written, or one that isn't believed would be once its folder is sound.
  marked = row.with_losses(true, store.next_generation())
  Diagnosis { findings, change: GroupChange { group, row: marked, blocks: [] } }
}

fn finding(store: Store, subject: Subject, position: Size, fault: Fault) -> Finding {
  Finding { outcome: :rebuildable, subject, causes: [store.cause(position, fault)] }
}

// The blocks that a folder lacks and the pending update has, so that they need no parity.
pub fn journaled_blocks(store: Store) -> List<Finding> {
  var findings = List<Finding>()
  update = store.pending else return findings
  for change in update.changes {
    if not store.is_in_use(change.group) { continue }
    for block in change.blocks {
      if store.members[block.position].fault() is none { continue }
      :bad(fault) = store.block_copy(change.group, change.row, block.position) else continue
      subject = subject_at(store, change.group, block.position) else continue
      findings.push(finding(store, subject, block.position, fault))
    }
  }

  findings
}

// What's wrong with each folder's label, catalog and journal, and the length of its blocks.
pub fn bad_records(store: Store) -> List<Finding> {
  var findings = List<Finding>()
  for position, member in store.members {
    if member.fault() is some(fault) { findings.push(finding(store, :label, position, fault)) }
    if member.journal_fault() is some(fault) {
      findings.push(finding(store, :journal, position, fault))
    }

    is_catching_up = member.fault() is none and store.pending?.catalog is not none
    if not is_catching_up and store.catalog_copy(position) is :bad(fault) {
      findings.push(finding(store, :catalog, position, fault))
    }

    if member.fault() is none and store.is_cut_short(position) {
      findings.push(finding(store, :length, position, :missing))
    }
  }

  findings
}

// The first fault that was seen in each folder's checksums.
pub type RowFaults { faults: List<Fault?> }

// Starts with the pending update's rows, since finishing it would hide that a folder lacked them.
pub fn RowFaults.new(store: Store) -> RowFaults {
  var seen = RowFaults { faults: List.filled(store.members.size, none) }
  update = store.pending else return seen
  for change in update.changes {
    if store.is_in_use(change.group) { _ = seen.compare(store, change.group, change.row) }
  }

  seen
}

// Compares each folder's copy of a row with the newest, and returns whether they all match.
pub fn RowFaults.compare(edit self, store: Store, group: Size, newest: Row) -> Bool {
  is_pending = store.pending?.change_to(group) is not none
  var all_match = true
  for position, member in store.members {
    if is_pending and member.fault() is none { continue }
    fault: Fault = match store.row_copy(position, group) {
      :intact(row) if row == newest => continue
      :intact(_) => :stale
      :bad(found) => found
    }

    all_match = false
    if @faults[position] is none { @faults[position] = fault }
  }

  all_match
}

pub fn RowFaults.findings(self, store: Store) -> List<Finding> {
  var findings = List<Finding>()
  for position, seen in @faults {
    if seen is some(fault) { findings.push(finding(store, :checksums, position, fault)) }
  }

  findings
}

// Reads the whole store, and tells what a repair would rebuild and what's lost.
pub fn check(store: Store, tell: fn(Finding)) {
  claim never uses files except [files.read, tell]

  var row_faults = RowFaults(store)
  for each in journaled_blocks(store) { tell(each) }
  for group in 0..store.group_count() {
    if not store.is_in_use(group) { continue }
    saved = store.row(group)
    diagnosis = diagnose(store, group, saved)
    for each in diagnosis.findings { tell(each) }
    if diagnosis.change is not none and saved is some(row) {
      _ = row_faults.compare(store, group, row)
    }
  }

  for each in row_faults.findings(store) + bad_records(store) { tell(each) }
}
