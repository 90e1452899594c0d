// Making and opening a store. `open` works out which folders are up to date, and writes nothing.
part store_blocks, store_commit, store_repair

import io
import tasks
import ./catalog { Catalog, Entry, Usage, load, share_no_slot }
import ./drive { Access, Drive, Part }
import ./group { Fault, Reading, Row }
import ./journal { GroupChange, Update }
import ./label { BatchSize, BlockSize, Label, Layout, Version }
import ./member { Member }
import ./refusal { Refusal }
import ./report { Cause }
import ./rows
import ./stamp { Stamp }

// A `pending` update is in the journal, but may not have reached every folder. The store is read as
// if it had, so reading needs no writes, and `version` and `catalog` are those that follow it.
pub type Store {
  pub readonly layout: Layout,
  pub readonly members: List<Member>,
  pub readonly version: Version,
  pub readonly catalog: Catalog,
  pub readonly usage: Usage,
  pub readonly pending: Update?,
  // The id of the updates that are committed from now on.
  command_id: u64,
  // During a repair, the group and position of each block that came from the journal.
  redone: Set<(Size, Size)>? = none,
}
  // So no store that's open has two blocks in one slot.
  claim @usage.describes(@catalog.files)

  // Format 1 can't tell a block's checksum from that of the last block in its slot.
  claim @layout.is_after_format_1

fn random_id() -> u64 { Random.bytes(8).le64(0) else panic("asked for eight bytes") }

pub fn check_not_within(inner: Path, outer: Path) {
  // A folder that can't be looked at is reported when it's opened.
  overlaps = (io.is_same_file(inner, outer) or io.is_within(inner, outer)) catch _ { false }
  if overlaps {
    fail Refusal.overlapping_folders(inner.display(), outer.display())
  }
}

// One loss would take both of two folders that overlap, and a lock taken twice would wait forever.
fn check_apart(paths: [Path]) {
  for at, inner in paths {
    for other, outer in paths {
      if at != other { check_not_within(inner, outer) }
    }
  }
}

// Opens each folder, and returns them in the order given. They're locked in the order of their
// inodes, so that two commands can't each hold one that the other needs, whatever they were given.
fn open_each<T: Owned, E>(paths: [Path], open: fn(Path, Bool) -> T fails E) -> List<T> {
  // A folder that can't be looked at is reported when it's opened.
  stats = paths.map(path => io.stat(path) catch _ { none })
  var order = List.filled_by(paths.size, position => position)
  order.sort_by(position => (stats[position]?.device else 0, stats[position]?.inode else 0))

  var opened = order.map(position => (position, open(paths[position], position == paths.size - 1)))
  opened.sort_by_int(pair => pair.0)
  var in_order = List<T>()
  for (_, each) in take opened { in_order.push(each) }
  in_order
}

// Makes an empty store. The last folder will hold the parity.
pub fn Store.create(paths: [Path], block_size: BlockSize, batch_size: BatchSize) {
  check_apart(paths)
  for path in paths { io.make_folders(path) }
  check_apart(paths)  // A link may have led nowhere until now.
  drives = open_each(paths, (path, holds_parity) => Drive.open(path, holds_parity, :writing))
  for drive in drives {
    if not drive.is_empty() { fail Refusal.already_in_use(drive.name) }
  }

  layout = Layout {
    store_id: random_id(),
    folder_count: paths.size,
    block_size,
    batch_size,
    is_after_format_1: true,
  }

  for position, drive in drives {
    version = Version { generation: 0, id: 0 }
    drive.save_label(Label { layout, position, version, catalog_generation: 0 })
  }
}

// Returns the newest label, after checking that the folders make up one store, in the right order.
fn newest_label(members: [Member]) -> Label {
  claim if succeeds {
    result.layout.is_after_format_1 and every member in members {
      if member.label is :intact(label) {
        label.layout == result.layout and result.version.may_follow(label.version)
      }
    }
  }

  for member in members {
    if member.label is :intact(label) and not label.layout.is_after_format_1 {
      fail Refusal.format_1(member.drive.name)
    }
  }

  newest = members.max_by(member => member.generation() else -1) else fail Refusal.no_store
  :intact(head) = newest.label else {
    for member in members { member.fail_if_unreadable() }
    fail Refusal.no_store
  }

  if head.layout.folder_count != members.size {
    fail Refusal.wrong_folder_count(head.layout.folder_count)
  }

  for position, member in members {
    :intact(label) = member.label else continue
    name = member.drive.name
    if label.layout != head.layout { fail Refusal.different_stores(newest.drive.name, name) }
    if label.position != position { fail Refusal.wrong_position(name, label.position) }
    if head.version.has_forgotten(label.version) { fail Refusal.too_far_behind(name) }
    if not head.version.may_follow(label.version) {
      fail Refusal.different_histories(newest.drive.name, name)
    }
  }

  head
}

// Returns the update that a crash interrupted, if one of the folders has its journal.
fn find_interrupted(edit members: [Member], head: Label) -> Update? {
  var journals = List<Update>()
  for position, edit member in members {
    update = member.take_update(head.layout.store_id) else continue

    // Of two rival updates, only the one that reached its second holder can have been applied.
    (_, second) = journal.holders(update.version.generation, head.layout.folder_count)
    journals.insert(if position == second { 0 } else { journals.size }, update)
  }

  journal.interrupted(journals, head.version)
}

// A folder is up to date if it has the newest label's version, or if the pending update applies.
fn mark_stale(edit members: [Member], newest: Version, pending: Update?) {
  for edit member in members {
    :intact(label) = member.label else continue

    // Finishing the update would shut this folder out, if a crash then came before its new label.
    if pending is some(update) and update.version.has_forgotten(label.version) {
      fail Refusal.too_far_behind(member.drive.name)
    }

    is_current = pending?.applies_to(label.version) else (label.version == newest)
    if not is_current { member.mark_stale() }
  }
}

pub type CatalogCopy = intact(Catalog) | bad(Fault)

fn read_catalog(drive: Drive, layout: Layout, generation: Size) -> CatalogCopy {
  if generation == 0 { return :intact(Catalog {}) }
  saved = drive.read_catalog(generation) catch e { return :bad(Fault.of(e)) }
  record = saved else return :bad(:missing)
  catalog = Catalog.decode(layout.store_id, record) else return :bad(:corrupt)
  if catalog.generation == generation { :intact(catalog) } else { :bad(:stale) }
}

pub fn Store.catalog_copy(self, position: Size) -> CatalogCopy {
  read_catalog(@members[position].drive, @layout, @catalog.generation)
}

// A copy that's intact may still be from another history, so their contents are compared.
pub fn Store.has_catalog_everywhere(self) -> Bool {
  for position in 0..@members.size {
    :intact(saved) = @catalog_copy(position) else return false
    if saved != @catalog { return false }
  }

  true
}

fn find_catalog(members: [Member], head: Label) -> Catalog {
  for member in members {
    if member.fault() is some(fault) and fault is not :unfinished { continue }
    if read_catalog(member.drive, head.layout, head.catalog_generation) is :intact(catalog) {
      return catalog
    }
  }

  fail Refusal.no_catalog
}

pub fn Store.open(paths: [Path], access: Access) -> Store {
  claim if succeeds { newest_label returned _ }

  check_apart(paths)
  var members = open_each(paths, (path, holds_parity) => Member.open(path, holds_parity, access))
  head = newest_label(members)
  pending = find_interrupted(edit members, head)
  mark_stale(edit members, head.version, pending)
  catalog = pending?.catalog else find_catalog(members, head)
  Store {
    layout: head.layout,
    members,
    version: pending?.version else head.version,
    usage: catalog.usage(),
    catalog,
    pending,
    command_id: random_id(),
  }
}

// Opens a store that has all of its folders, since what's written now has to survive the loss of
// any one of them.
pub fn Store.open_to_update(paths: [Path]) -> Store {
  claim if succeeds { result.pending is none }

  var store = Store.open(paths, :writing)
  for position, member in store.members {
    member.fail_if_unreadable()
    if (member.fault() else member.journal_fault()) is not none or store.is_cut_short(position) {
      fail Refusal.needs_repair(member.drive.name)
    }
  }

  store.recover()
  store
}
