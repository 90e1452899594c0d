// The choice between adjusting a group's parity and recalculating it.
part proofs/plan

import ./group { Row, Sum, byte_of, checksum, has_right_parity, summed_column }
import ./journal { GroupChange, NewBlock }
import ./parity { Block, column }
import ./stamp { Stamp, unstamped }

// What an update does with each data slot of a group. An unused slot may still count in the
// parity, if it held part of a file that has gone.
pub type Role = kept | written | unused

pub type Method = adjust | recalculate

pub data Plan { row: Row, roles: List<Role>, method: Method } where roles.size + 1 == row.sums.size

// Chooses the method that reads fewer blocks. A tie goes to recalculating, which doesn't rely on
// the old parity.
pub fn choose(take row: Row, take roles: List<Role>) -> Plan {
  require roles.size + 1 == row.sums.size
  claim result.row == old row and result.roles == old roles
  claim if (old row).has_losses { result.method is :recalculate }
  claim (old row).has_losses or every method: Method {
    result.needed().size <= Plan { ..result, method }.needed().size
  }

  adjusting = Plan { row, roles, method: :adjust }
  recalculating = Plan { row, roles, method: :recalculate }
  if row.has_losses { return recalculating }
  if adjusting.reads().size < recalculating.reads().size { adjusting } else { recalculating }
}

// The positions, among the first `count`, that have this role.
pub spec fn with_role(roles: [Role], role: Role, count: Int) -> [Int] {
  claim every position in result { 0 <= position < count and roles.get(position) == role }
  claim every position in 0..count {
    if roles.get(position) == role { result.has(position) }
  }

  claim every later in 0..result.size {
    every at in 0..later { result[at] < result[later] }
  }

  if count <= 0 { return [] }
  earlier = with_role(roles, role, count - 1)
  if roles.get(count - 1) == role { earlier + [count - 1] } else { earlier }
}

fn Plan.positions(self, role: Role) -> List<Size> {
  claim result == with_role(@roles, role, @roles.size)

  var found = List<Size>()
  for position, each in @roles {
    if each == role { found.push(position) }
  }

  found
}

// The written positions, among the first `count`, whose old blocks count in the parity.
pub spec fn Plan.replaced(self, count: Int) -> [Int] {
  with_role(@roles, :written, count).filter(position => @row.sums[position] is not none)
}

pub spec fn Plan.needed(self) -> [Int] {
  match @method {
    :recalculate => with_role(@roles, :kept, @roles.size)
    :adjust => [@roles.size] + @replaced(@roles.size)
  }
}

// Whether `taken` is the blocks at these positions.
pub spec fn are_at(taken: [Block], blocks: [Block], positions: [Int]) -> Bool {
  taken.size == positions.size
    and every at, position in positions { blocks.get(position) == taken[at] }
}

// The positions of the old blocks that the method needs.
pub fn Plan.reads(self) -> List<Size> {
  claim result == @needed()

  match @method {
    :recalculate => @positions(:kept)
    :adjust => {
      var needed = @positions(:written).filter(position => @row.sums[position] is not none)
      needed.insert(0, @row.parity_position())
      needed
    }
  }
}

// Whether these are the blocks that the method needs, and each matches its checksum.
pub spec fn Plan.vouches_for(self, old_blocks: [Block]) -> Bool {
  old_blocks.size == @needed().size
    and every at, position in @needed() { @row.vouches_for(position, old_blocks[at]) }
}

// Whether the method can be used on a group that holds these blocks.
pub spec fn Plan.suits(self, blocks: [Block], block_size: Int) -> Bool {
  blocks.size == @row.sums.size
    and every block in blocks { block.size == block_size }
    and match @method {
      :adjust => has_right_parity(@row.sums, blocks)
      :recalculate => every at, role in @roles { role is not :kept or @row.sums[at] is not none }
    }
}

// Works out the group's new parity and checksums, from the blocks that `reads` named and a new
// block for each slot that's written.
pub fn Plan.change(
  self,
  group: Size,
  generation: Size,
  stamp: Stamp,
  block_size: Size,
  old_blocks: [Block],
  take added: List<Block>,
) -> GroupChange {
  require added.size == @positions(:written).size

  // No parity is worked out from old parity, or any other old block, that's stale or damaged.
  proved require @vouches_for(old_blocks)
  spec written_slots = with_role(@roles, :written, @roles.size)

  // The new blocks go to the written slots in order, and nothing else is written but the parity.
  claim result.group == group and result.row.sums.size == @row.sums.size
  claim result.blocks.size == written_slots.size + 1
  claim every at, position in written_slots {
    result.blocks[at].position == position and result.blocks[at].bytes == (old added)[at]
  }

  claim result.blocks[written_slots.size].position == @roles.size

  // Each block that's written gets its own checksum, and those that stay keep theirs.
  claim every block in result.blocks {
    result.row.sums.get(block.position) is some(some(sum))
      and sum.value == checksum(block.bytes)
      and (sum.stamp == stamp or block.position == @roles.size)
  }

  claim every position, role in @roles {
    if role is :unused and @method is :recalculate {
      result.row.sums[position] is none
    } else {
      role is :written or result.row.sums[position] == @row.sums[position]
    }
  }

  // Either method leaves the parity of exactly the blocks that have checksums. Only adjusting
  // relies on the old parity.
  claim every before: List<Block> {
    every after: List<Block> {
      if @suits(before, block_size)
          and are_at(old_blocks, before, @needed())
          and result.leaves(before, after) {
        has_right_parity(result.row.sums, after)
      }
    }
  }

  var row = Row { ..@row, generation }
  new_parity = match @method {
    :adjust => parity.adjust(old_blocks[0], old_blocks[1..], added)
    :recalculate => {
      row.has_losses = false
      for position, role in @roles {
        invariant every other in 0..row.sums.size {
          row.sums[other]
            == if other < position and @roles[other] is :unused { none } else { @row.sums[other] }
        }

        if role is :unused { row.sums[position] = none }
      }

      parity.recalculate(block_size, old_blocks, added)
    }
  }

  prove @gives(old_blocks, added, new_parity)
  written = @positions(:written)
  var blocks = List<NewBlock>()
  spec cleared = row.sums
  for at, bytes in take added {
    invariant blocks.size == at and row.sums.size == cleared.size
    invariant every done in 0..at {
      blocks[done].position == written[done]
        and blocks[done].bytes == (old added)[done]
        and row.sums[written[done]] == Sum { value: checksum(blocks[done].bytes), stamp }
    }

    invariant every position, role in @roles {
      role is :written or row.sums[position] == cleared[position]
    }

    row.sums[written[at]] = Sum { value: checksum(bytes), stamp }
    blocks.push(NewBlock { position: written[at], bytes })
  }

  // Parity is in no file, so the catalog has no stamp to compare with its own.
  row.sums[@roles.size] = Sum { value: checksum(new_parity), stamp: unstamped }
  blocks.push(NewBlock { position: @roles.size, bytes: new_parity })
  change = GroupChange { group, row, blocks }
  prove every block in change.blocks {
    block.bytes.size == block_size or (@method is :adjust and old_blocks[0].size != block_size)
  }

  prove every before: List<Block> {
    every after: List<Block> {
      if @suits(before, block_size)
          and are_at(old_blocks, before, @needed())
          and change.leaves(before, after) {
        has_right_parity(change.row.sums, after)
      }
    }
  } by {
    leaves_right_parity(self, block_size, old_blocks, old added, before, change.row.sums, after)
  }

  change
}
