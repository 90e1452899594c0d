// The one way that blocks and checksums are changed: journal an update twice, then apply it.
part of store

// Gets the folders ready for writing, and finishes an update that a crash interrupted.
fn Store.recover(edit self) {
  for edit member in @members { member.drive.allow_writes() }
  if @pending.take() is some(update) { @carry_out(update, :redone) }
}

pub fn Store.next_generation(self) -> Size { @version.generation + 1 }

pub fn new_stamp() -> Stamp { stamp.choose(random_id()) }

// Whether these changes write nothing but parity, and slots that no file uses.
pub spec fn Store.is_spared_by(self, changes: [GroupChange]) -> Bool {
  width = @layout.folder_count - 1
  every change in changes {
    every block in change.blocks {
      block.position == width or load(@catalog.files, change.group * width + block.position) == 0
    }
  }
}

// Changes these groups, and replaces the list of files if there's a new one, all or nothing. It
// fails unless each drive has `headroom` to spare. After any failure, open the store again.
pub fn Store.commit(
  edit self,
  take changes: List<GroupChange>,
  take files: Map<Text, Entry>?,
  headroom: Size = 0,
) {
  proved require if files is some(listed) { share_no_slot(listed) }
  claim @layout == old @layout and identical(@pending, old @pending)
  claim if succeeds and (old files) is some(listed) { identical(@catalog.files, listed) }

  // Space is given back by the old catalog only if the update was taken back, and by the new one
  // only once it's committed.
  claim before Store.trim(store) {
    if Store.apply called {
      Store.carry_out returned _
        and (old files) is some(listed)
        and identical(store.catalog.files, listed)
    } else {
      Store.remove_journals returned _ and identical(store.catalog, old @catalog)
    }
  }

  claim if (old files) is none {
    identical(@catalog, old @catalog) and identical(@usage, old @usage)
  }

  oldest = @members.filter_map(member => member.generation()).min() else @version.generation
  version = @version.next(@command_id, oldest)
  has_files = files is not none
  var catalog: Catalog? = none
  if take files is some(listed) {
    catalog = Catalog { generation: version.generation, files: listed }
  }

  @carry_out(Update { parent: @version, version, changes, catalog }, :new(headroom))
  if has_files { @trim() }
}

// Gives back the space after the last group in use, with any batches of an unfinished file.
fn Store.trim(self) {
  // It never cuts off a group that holds part of a file.
  claim never uses files except [Drive.shrink_to]
  claim before Drive.shrink_to(_, part, size) {
    every slot: Size {
      if load(@catalog.files, slot) > 0 { (slot / @layout.width() + 1) * @stride(part) <= size }
    }
  }

  count = @group_count()
  for member in @members {
    for part in Part.all { member.drive.shrink_to(part, count * @stride(part)) }
  }
}

// The bytes that each group takes in one of a folder's files.
fn Store.stride(self, part: Part) -> Size {
  match part {
    :blocks => @layout.block_size
    :checksums => rows.size(@layout)
  }
}

// For the label, and for the file system's own records.
const spare_room = 65_536

// A drive that filled up after the journaling would hold up every later update, even a removal. So
// this finds out beforehand.
fn Store.make_room(self, changes: [GroupChange], free_size: Size) {
  for member in @members {
    if changes.first() is some(first) and changes.last() is some(last) {
      for part in Part.all {
        member.drive.reserve(part, first.group * @stride(part), (last.group + 1) * @stride(part))
      }
    }

    member.drive.require_room(free_size + spare_room)
  }
}

spec fn Store.is_at(self, position: Int, drive: Drive) -> Bool {
  @members.get(position) is some(member) and identical(member.drive, drive)
}

fn Store.save_journal(self, position: Size, record: [u8]) {
  claim if succeeds {
    any Drive.save_journal(drive, saved) returned _ { saved == record and @is_at(position, drive) }
  }

  @members[position].drive.save_journal(record)
}

type Attempt = new(headroom: Size) | redone

fn Store.carry_out(edit self, take update: Update, attempt: Attempt) {
  claim @layout == old @layout and identical(@pending, old @pending)
  claim if succeeds and (old update).catalog is some(catalog) { identical(@catalog, catalog) }
  claim if (old update).catalog is none {
    identical(@catalog, old @catalog) and identical(@usage, old @usage)
  }

  // Even an update that's being redone is journaled in two different folders first.
  claim before io.File.write_at(_, _, _) {
    any Store.save_journal(_, one, record) returned _ {
      record == (old update).encode(old @layout.store_id)
        and any Store.save_journal(_, other, twin) returned _ { one != other and twin == record }
    }
  }

  // The update that was journaled is the one that's written.
  claim never uses io.File.write_at except [Store.apply]
  claim before Store.apply(_, _, applied, _, _) { applied == old update }

  // A failed sync cuts a file back only to the size that it had before this.
  claim before Store.apply(_, position, _, _, sizes) {
    any Drive.sizes(drive) returned had { (old self).is_at(position, drive) and had == sizes }
  }

  // Once writing has begun, the journals aren't removed until it has been tried for every folder.
  // That they also stay if it failed is only tested.
  claim before Drive.remove_journal(_) {
    (attempt is :new(_) and not Store.apply called) or Store.apply.calls.size == old @members.size
  }

  record = update.encode(@layout.store_id)
  catalog_record = update.catalog?.encode(@layout.store_id)
  usage = update.catalog?.usage()  // A catalog that can't be opened mustn't be saved.
  synced_sizes = @members.map(member => member.drive.sizes())
  (first, second) = journal.holders(update.version.generation, @layout.folder_count)
  {
    if attempt is :new(headroom) {
      @make_room(update.changes, record.size + (catalog_record?.size else 0) + headroom)
    }

    @save_journal(first, record)
    @save_journal(second, record)
  } catch e {
    // Nothing has been overwritten yet, so a new update is taken back. If that fails too, it's left
    // as a crash would leave it.
    if attempt is :new(_) {
      {
        @members[second].drive.remove_journal()  // Alone, it could win over a later update's.
        @remove_journals()
        @trim()
      } catch _ {}
    }

    fail e
  }

  // The drives work at the same time. A failure is returned so that it doesn't cancel the others.
  failures = tasks.map_index(@members.size, position => {
    @apply(position, update, catalog_record, synced_sizes[position]) catch e { return some(e) }
    none
  })

  for failure in take failures {
    if take failure is some(error) { fail error }
  }

  @version = update.version
  if take update.catalog is some(catalog) and take usage is some(used) {
    @usage = used
    @catalog = catalog
  }

  @remove_journals()
}

fn Store.remove_journals(self) {
  for member in @members { member.drive.remove_journal() }
}

spec fn are_writes_synced() -> Bool {
  after Drive.overwrite(_, written, _, _) returned _ { Drive.sync(_, written) returned _ }
}

// Writes one folder's share of an update. It's safe to do this again after a crash.
fn Store.apply(
  self,
  position: Size,
  update: Update,
  catalog_record: List<u8>?,
  synced_sizes: [Size],
) {
  // It writes nothing but the update's rows and this folder's blocks, each in its own place.
  claim never uses io.File.write_at except [Drive.overwrite]
  claim before Drive.overwrite(target, part, at, bytes) {
    @is_at(position, target) and any change in update.changes {
      at == change.group * @stride(part) and match part {
        :blocks => any block in change.blocks {
          block.position == position and block.bytes == bytes
        }
        :checksums => change.row.sums.size == @layout.folder_count
          and bytes == rows.encode(@layout, change.group, change.row)
      }
    }
  }

  claim before Drive.sync(_, part, size) { synced_sizes.get(Int(part)) == size }

  // Every write is synced before the label vouches for it, and before the journals can go.
  claim before Drive.save_label(_, _) { are_writes_synced() }
  claim if succeeds { are_writes_synced() }

  // Only a folder under repair is labeled ahead of its writes. It always is, and its label says so.
  spec is_sound = @members.get(position) is some(member) and member.fault() is none
  claim before Drive.save_label(_, saved) {
    saved.version == update.version and saved.is_under_repair != is_sound
  }

  claim before Drive.overwrite(_, _, _, _) {
    if is_sound { not Drive.save_label called } else { Drive.save_label returned _ }
  }

  drive = @members[position].drive
  is_under_repair = @members[position].fault() is not none
  catalog_generation = update.catalog?.generation else @catalog.generation
  label = Label {
    layout: @layout,
    position,
    version: update.version,
    catalog_generation,
    is_under_repair,
  }

  // A folder under repair is labeled first, or its old catalog could be read against new checksums.
  if is_under_repair { save_records(drive, label, catalog_record) }

  for change in update.changes {
    if change.block_at(position) is some(block) {
      drive.overwrite(:blocks, change.group * @layout.block_size, block)
    }

    row = rows.encode(@layout, change.group, change.row)
    drive.overwrite(:checksums, change.group * row.size, row)
  }

  if update.changes.last() is some(last) {
    drive.grow_to(:blocks, (last.group + 1) * @layout.block_size)
    for part in Part.all { drive.sync(part, synced_sizes[Int(part)]) }
  }

  prove are_writes_synced()

  // Any other label vouches for the blocks, and so comes after them.
  if not is_under_repair { save_records(drive, label, catalog_record) }
}

// Whenever this is stopped, the folder has a label and the catalog that it names.
fn save_records(drive: Drive, label: Label, new_catalog: List<u8>?) {
  if new_catalog is some(record) { drive.save_catalog(label.catalog_generation, record) }
  drive.save_label(label)
  drive.remove_catalogs_except(label.catalog_generation)
}
