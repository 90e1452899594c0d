// Which folders a repair may take in, and how they're labeled as it begins and ends.
part of store

// Whether a folder has a later catalog than the store's. One that can't be read just now may be.
fn Store.is_behind(self, drive: Drive) -> Bool {
  drive.catalog_generations().any(
    generation => generation > @catalog.generation
      and read_catalog(drive, @layout, generation) is :intact(_) | :bad(:unreadable)
  )
}

fn Store.check_repairable(self) {
  // A damaged label can't say that its folder is ahead. Removing it is how a user gives that up.
  for member in @members {
    if member.label is :corrupt | :unreadable(_) and @is_behind(member.drive) {
      fail Refusal.later_catalog(member.drive.name)
    }
  }

  // What can't be read isn't overwritten unasked, since it may well be intact.
  for member in @members {
    if member.record_error() is some(error) { fail Refusal.unreadable(error) }
  }

  for member in @members {
    // A missing folder isn't made here, since its drive may just not be mounted.
    if member.drive.unavailability() is some(reason) { fail Refusal.unavailable(reason) }
    if member.generation() is none and member.drive.has_other_files() {
      fail Refusal.already_in_use(member.drive.name)
    }
  }
}

// Takes in the folders that aren't up to date, which stay untrusted until `end_repair`.
pub fn Store.begin_repair(edit self) {
  claim if succeeds { @pending is none }

  @check_repairable()

  // The first update labels these folders, so that they can outlive those that are up to date.
  catalog_record = @catalog.encode(@layout.store_id)
  for member in @members {
    if member.fault() is not none {
      member.drive.save_catalog(@catalog.generation, catalog_record)
    }
  }

  var redone = Set<(Size, Size)>()
  if @pending is some(update) {
    for change in update.changes {
      for block in change.blocks { _ = redone.add((change.group, block.position)) }
    }
  }

  @recover()
  @redone = redone

  // A folder that's away may hold the only journal of an update that would compete with this
  // repair's next one. So that one is empty, and moves the labels on before any block is written.
  if @members.any(member => member.fault() is not none) { @commit([], none) }
}

// Commits a repair's last changes with a new copy of the catalog, and labels its folders as sound.
pub fn Store.end_repair(edit self, take changes: List<GroupChange>) {
  @commit(changes, @catalog.files)
  size = @group_count() * @layout.block_size
  for position, edit member in @members {
    synced_sizes = member.drive.sizes()
    member.drive.grow_to(:blocks, size)
    for part in Part.all { member.drive.sync(part, synced_sizes[Int(part)]) }
    if member.fault() is none { continue }

    catalog_generation = @catalog.generation
    member.relabel(Label { layout: @layout, position, version: copy @version, catalog_generation })
  }
}
