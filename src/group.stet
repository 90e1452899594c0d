// The rules for one group: a block from each data folder, and their parity.
//
// A block's position in its group is the number of its folder. The parity's is the last.
import bytes { Bytes }
import io
import xxh
import ./parity { Block }
import ./stamp { Stamp, unstamped }

// A block's checksum, and the stamp of the command that wrote it.
pub data Sum { value: u64, stamp: Stamp }

// What each block of a group should hold, as of the update `generation`. A data block with no
// checksum is vacant: the parity leaves it out, whatever bytes are there. `has_losses` means that a
// repair couldn't mend the group, so its parity protects nothing.
pub data Row { generation: Size, sums: List<Sum?>, has_losses: Bool = false } where sums.size >= 2

pub Row is Bytes {
  version = 2

  fn upgrade(take old: RowV1) -> Row {
    sums = old.sums.map(sum => sum.map(value => Sum { value, stamp: unstamped }))
    Row { generation: old.generation, sums, has_losses: old.has_losses }
  }
}

// A row as the first release journaled it.
data RowV1 { generation: Size, sums: List<u64?>, has_losses: Bool = false } where sums.size >= 2

pub RowV1 is Bytes

pub fn Row.vacant(folder_count: Size) -> Row {
  Row { generation: 0, sums: List.filled(folder_count, none) }
}

pub fn Row.parity_position(self) -> Size { @sums.size - 1 }

// A row that changes gets a new generation, so that its older copies are known to be stale.
pub fn Row.with_losses(self, has_losses: Bool, generation: Size) -> Row {
  if has_losses == @has_losses { self } else { Row { ..self, has_losses, generation } }
}

// Whether the catalog has a block with this stamp at `position`, and the row knows nothing of it.
fn Row.lacks(self, position: Size, stamp: Stamp?) -> Bool {
  stamp is not none and @sums[position]?.stamp != stamp
}

// The number of the catalog's blocks that this row has no checksum for. `stamps` has the stamp of
// each data slot that a file uses.
pub fn Row.gap_count(self, stamps: [Stamp?]) -> Size {
  var count: Size = 0
  for position, stamp in stamps {
    if @lacks(position, stamp) { count += 1 }
  }

  count
}

// Drops the checksums that aren't those of the catalog's blocks. The parity was worked out without
// those blocks, so its checksum goes too.
pub fn Row.tied_to(self, stamps: [Stamp?]) -> Row {
  require stamps.size == @parity_position()

  var row = copy self
  for position, stamp in stamps {
    if @lacks(position, stamp) {
      row.sums[position] = none
      row.sums[stamps.size] = none
    }
  }

  row
}

// This mustn't be a CRC. Those are linear, so errors that cancel in the parity could cancel in the
// checksum too.
pub fn checksum(bytes: [u8]) -> u64 { xxh.xxh64(bytes) }

// Why a block, or one of the store's own records, can't be used.
pub table Fault | description: Str {
  missing       | "missing"
  unreadable    | "unreadable"
  stale         | "stale"
  corrupt       | "corrupt"
  no_checksum   | "no checksum"
}

pub fn Fault.of(error: io.Error) -> Fault {
  if error.reason is :missing { :missing } else { :unreadable }
}

pub type Reading = intact(Block) | vacant | bad(Fault)

// Judges the bytes that were read at `position`, from a folder that last took part in the update
// `folder_generation`.
pub fn Row.judge(self, position: Size, take bytes: Block, folder_generation: Size?) -> Reading {
  require position < @sums.size
  claim result is not :vacant
  claim (result is :intact(_)) == (@sums[position]?.value == checksum(old bytes))
  claim if result is :intact(block) { block == old bytes }

  expected = @sums[position] else return :bad(:no_checksum)
  if checksum(bytes) == expected.value { return :intact(bytes) }
  is_behind = folder_generation is some(generation) and generation < @generation
  :bad(if is_behind { :stale } else { :corrupt })
}

// Rebuilds the data block at `position` from the rest of its group, or returns none if it's lost.
pub fn Row.rebuild(self, position: Size, readings: [Reading]) -> Block? {
  require readings.size == @sums.size, position < @parity_position()

  // Stale or damaged parity is never used, and nor is any other bad block.
  claim if result is not none { readings[readings.size - 1] is :intact(_) }
  claim every other in 0..readings.size {
    if other != position and readings[other] is :bad(_) { result is none }
  }

  claim if result is some(block) { @sums[position]?.value == checksum(block) }

  :intact(old_parity) = readings[@parity_position()] else return none
  var others = List<Block>()
  for other in 0..@parity_position() {
    if other == position { continue }
    match readings[other] {
      :intact(block) => others.push(block)
      :vacant => {}
      :bad(_) => return none
    }
  }

  block = parity.rebuild(old_parity, others)
  if @sums[position]?.value == checksum(block) { block } else { none }
}
