// The rules for one group: a block from each data folder, and their parity.
//
// A block's position in its group is the number of its folder. The parity's is the last.
part proofs/group

import bytes { Bytes }
import io
import xxh
import ./parity { Block, column }
import ./stamp { Stamp }

// A block's checksum, and the stamp of the command that wrote it.
pub data Sum { value: u64, stamp: Stamp }

// What each block of a group should hold, as of the update `generation`. A data block with no
// checksum is vacant: the parity leaves it out, whatever bytes are there. `has_losses` means that a
// repair couldn't mend the group, so its parity protects nothing.
pub data Row { generation: Size, sums: List<Sum?>, has_losses: Bool = false } where sums.size >= 2

pub Row is Bytes { version = 2 }

pub fn Row.vacant(folder_count: Size) -> Row {
  Row { generation: 0, sums: List.filled(folder_count, none) }
}

pub fn Row.parity_position(self) -> Size { @sums.size - 1 }

// A row that changes gets a new generation, so that its older copies are known to be stale.
pub fn Row.with_losses(self, has_losses: Bool, generation: Size) -> Row {
  if has_losses == @has_losses { self } else { Row { ..self, has_losses, generation } }
}

// Whether the catalog has a block with this stamp at `position`, and the row knows nothing of it.
fn Row.lacks(self, position: Size, stamp: Stamp?) -> Bool {
  stamp is not none and @sums[position]?.stamp != stamp
}

// The number of the catalog's blocks that this row has no checksum for. `stamps` has the stamp of
// each data slot that a file uses.
pub fn Row.gap_count(self, stamps: [Stamp?]) -> Size {
  var count: Size = 0
  for position, stamp in stamps {
    if @lacks(position, stamp) { count += 1 }
  }

  count
}

// Drops the checksums that aren't those of the catalog's blocks. The parity was worked out without
// those blocks, so its checksum goes too.
pub fn Row.tied_to(self, stamps: [Stamp?]) -> Row {
  require stamps.size == @parity_position()
  claim result.sums.size == @sums.size
  claim every position, stamp in stamps {
    if stamp is none or @sums[position]?.stamp == stamp {
      result.sums[position] == @sums[position]
    } else {
      result.sums[position] is none and result.sums[stamps.size] is none
    }
  }

  // A row that's up to date is left as it is.
  claim if every position, stamp in stamps { stamp is none or @sums[position]?.stamp == stamp } {
    result == self
  }

  var row = copy self
  for position, stamp in stamps {
    if @lacks(position, stamp) {
      row.sums[position] = none
      row.sums[stamps.size] = none
    }
  }

  row
}

// This mustn't be a CRC. Those are linear, so errors that cancel in the parity could cancel in the
// checksum too.
pub fn checksum(bytes: [u8]) -> u64 { xxh.xxh64(bytes) }

// The exclusive-or of the byte at offset `at` in those of the first `count` blocks that have
// checksums.
pub spec fn summed_column(sums: [Sum?], blocks: [Block], count: Int, at: Int) -> u8 {
  if count <= 0 { return 0 }
  byte = if sums.get(count - 1) is some(some(_)) { byte_of(blocks, count - 1, at) } else { 0 }
  summed_column(sums, blocks, count - 1, at) ^ byte
}

pub spec fn byte_of(blocks: [Block], position: Int, at: Int) -> u8 {
  block = blocks.get(position) else return 0
  block.get(at) else 0
}

// Whether the last of a group's `blocks` is the parity of exactly the others that have checksums.
pub spec fn has_right_parity(sums: [Sum?], blocks: [Block]) -> Bool {
  parity = blocks.last() else return false
  blocks.size == sums.size
    and sums[sums.size - 1] is not none
    and every block in blocks { block.size == parity.size }
    and every at in 0..parity.size { parity[at] == summed_column(sums, blocks, sums.size - 1, at) }
}

// Whether the row has a checksum at `position`, and these bytes match it.
pub fn Row.vouches_for(self, position: Int, bytes: [u8]) -> Bool {
  @sums.get(position) is some(some(sum)) and sum.value == checksum(bytes)
}

// Why a block, or one of the store's own records, can't be used.
pub table Fault | description: Str {
  missing       | "missing"
  unreadable    | "unreadable"
  stale         | "stale"
  corrupt       | "corrupt"
  unfinished    | "unfinished"
  no_checksum   | "no checksum"
}

pub fn Fault.of(error: io.Error) -> Fault {
  if error.reason is :missing { :missing } else { :unreadable }
}

pub type Reading = intact(Block) | vacant | bad(Fault)

// Judges the bytes that were read at `position`, from a folder that last took part in the update
// `folder_generation`.
pub fn Row.judge(self, position: Size, take bytes: Block, folder_generation: Size?) -> Reading {
  require position < @sums.size
  claim result is not :vacant
  claim (result is :intact(_)) == (@sums[position]?.value == checksum(old bytes))
  claim if result is :intact(block) { block == old bytes }

  expected = @sums[position] else return :bad(:no_checksum)
  if checksum(bytes) == expected.value { return :intact(bytes) }
  is_behind = folder_generation is some(generation) and generation < @generation
  :bad(if is_behind { :stale } else { :corrupt })
}

// Whether `readings` has every block that has a checksum, apart from the one that's `lost`.
spec fn has_the_rest(sums: [Sum?], blocks: [Block], readings: [Reading], lost: Int) -> Bool {
  blocks.size == sums.size and readings.size == sums.size and every other in 0..sums.size {
    if other == lost {
      true
    } else if sums[other] is none {
      readings[other] is :vacant
    } else {
      readings[other] is :intact(block) and block == blocks[other]
    }
  }
}

// Rebuilds the data block at `position` from the rest of its group, or returns none if it's lost.
pub fn Row.rebuild(self, position: Size, readings: [Reading]) -> Block? {
  require readings.size == @sums.size, position < @parity_position()

  // Stale or damaged parity is never used, and nor is any other bad block.
  claim if result is not none { readings[readings.size - 1] is :intact(_) }
  claim every other in 0..readings.size {
    if other != position and readings[other] is :bad(_) { result is none }
  }

  claim if result is some(block) { @sums[position]?.value == checksum(block) }

  // From right parity and the rest of the group, it gives back the very block that was lost.
  claim every blocks: List<Block> {
    if has_right_parity(@sums, blocks)
        and has_the_rest(@sums, blocks, readings, position)
        and @sums[position]?.value == checksum(blocks[position]) {
      result is some(block) and block == blocks[position]
    }
  }

  :intact(old_parity) = readings[@parity_position()] else return none
  spec rest = @sums.with_item_at(position, none)
  var others = List<Block>()
  for other in 0..@parity_position() {
    invariant every blocks: List<Block> {
      if has_the_rest(@sums, blocks, readings, position) {
        every at: Size { column(others, at) == summed_column(rest, blocks, other, at) }
      }
    }

    if other == position { continue }
    match readings[other] {
      :intact(block) => others.push(block)
      :vacant => {}
      :bad(_) => return none
    }
  }

  block = parity.rebuild(old_parity, others)
  prove every blocks: List<Block> {
    if has_right_parity(@sums, blocks)
        and has_the_rest(@sums, blocks, readings, position)
        and @sums[position] is not none {
      block == blocks[position]
    }
  } by {
    prove every at in 0..block.size { block[at] == blocks[position][at] } by {
      leave_out(@sums, blocks, position, @sums.size - 1, at)
    }
  }

  if @sums[position]?.value == checksum(block) { block } else { none }
}
