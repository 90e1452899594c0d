// An update as it's journaled: everything that it takes to redo it, without reading any folder.
import bytes { Bytes }
import ./catalog { Catalog }
import ./group { Row }
import ./label { Version }
import ./parity { Block }
import ./seal

pub data NewBlock { position: Size, bytes: Block }
pub data GroupChange { group: Size, row: Row, blocks: List<NewBlock> }

// `changes` are in the order of their groups. A file that's larger than a batch takes several
// updates. They write only slots that no file uses, and only the last has a `catalog`, so the file
// appears all at once.
pub data Update { parent: Version, version: Version, changes: List<GroupChange>, catalog: Catalog? }

pub Update is Bytes { is_saved = true }

pub fn Update.encode(self, store_id: u64) -> List<u8> { seal.close(store_id, bytes.encode(self)) }

pub fn Update.decode(store_id: u64, record: [u8]) -> Update? {
  bytes.try_decode<Update>(try seal.open(store_id, record))
}

pub proof fn a_journal_reads_back(update: Update, store_id: u64) {
  claim Update.decode(store_id, update.encode(store_id)) == update
}

pub fn Update.change_to(self, group: Size) -> read GroupChange? {
  change = try @changes.get(@changes.partition_point(each => each.group < group))
  if change.group == group { change } else { none }
}

pub fn GroupChange.block_at(self, position: Size) -> read Block? {
  block = try @blocks.first_where(each => each.position == position)
  block.bytes
}

// Whether writing this change's blocks over a group that held `before` leaves it holding `after`.
pub spec fn GroupChange.leaves(self, before: [Block], after: [Block]) -> Bool {
  after.size == before.size
    and every block in @blocks { after.get(block.position) == block.bytes }
    and every position in 0..before.size {
      after[position] == before[position] or any block in @blocks { block.position == position }
    }
}

// Whether a folder at `version` has everything that came before this update, and nothing later.
pub fn Update.applies_to(self, version: Version) -> Bool {
  version == @parent or version == @version
}

// Returns the update that a crash interrupted, given the journals that were found and the newest
// label's version. Any other is from a folder that was set aside, and redoing it would undo
// newer work. Of two that are equally new, it returns the first.
pub fn interrupted(journals: [Update], newest: Version) -> Update? {
  claim if result is some(update) { update.parent == newest or update.version == newest }
  claim every other in journals {
    if other.parent == newest or other.version == newest {
      result is some(update) and update.version.generation >= other.version.generation
    }
  }

  journals.filter(update => update.applies_to(newest)).max_by(update => update.version.generation)
}

// The positions of the two folders that journal an update. They take turns, to spread the writes.
pub fn holders(generation: Size, folder_count: Size) -> (Size, Size) {
  require folder_count >= 2
  claim result.0 != result.1, result.0 < folder_count, result.1 < folder_count

  first = generation % folder_count
  (first, if first + 1 < folder_count { first + 1 } else { 0 })
}
