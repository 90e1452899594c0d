// The choice between adjusting a group's parity and recalculating it.
import ./group { Row, Sum, checksum }
import ./journal { GroupChange, NewBlock }
import ./parity { Block }
import ./stamp { Stamp, unstamped }

// What an update does with each data slot of a group. An unused slot may still count in the
// parity, if it held part of a file that has gone.
pub type Role = kept | written | unused

pub type Method = adjust | recalculate

pub data Plan { row: Row, roles: List<Role>, method: Method } where roles.size + 1 == row.sums.size

// Chooses the method that reads fewer blocks. A tie goes to recalculating, which doesn't rely on
// the old parity.
pub fn choose(take row: Row, take roles: List<Role>) -> Plan {
  require roles.size + 1 == row.sums.size
  claim if (old row).has_losses { result.method is :recalculate }

  adjusting = Plan { row, roles, method: :adjust }
  recalculating = Plan { row, roles, method: :recalculate }
  if row.has_losses { return recalculating }
  if adjusting.reads().size < recalculating.reads().size { adjusting } else { recalculating }
}

fn Plan.positions(self, role: Role) -> List<Size> {
  var found = List<Size>()
  for position, each in @roles {
    if each == role { found.push(position) }
  }

  found
}

// The positions of the old blocks that the method needs.
pub fn Plan.reads(self) -> List<Size> {
  match @method {
    :recalculate => @positions(:kept)
    :adjust => {
      var needed = @positions(:written).filter(position => @row.sums[position] is not none)
      needed.insert(0, @row.parity_position())
      needed
    }
  }
}

// Works out the group's new parity and checksums, from the blocks that `reads` named and a new
// block for each slot that's written.
pub fn Plan.change(
  self,
  group: Size,
  generation: Size,
  stamp: Stamp,
  block_size: Size,
  old_blocks: [Block],
  take added: List<Block>,
) -> GroupChange {
  var row = Row { ..@row, generation }
  new_parity = match @method {
    :adjust => parity.adjust(old_blocks[0], old_blocks[1..], added)
    :recalculate => {
      row.has_losses = false
      for position in @positions(:unused) { row.sums[position] = none }
      parity.recalculate(block_size, old_blocks, added)
    }
  }

  written = @positions(:written)
  var blocks = List<NewBlock>()
  for at, bytes in take added {
    row.sums[written[at]] = Sum { value: checksum(bytes), stamp }
    blocks.push(NewBlock { position: written[at], bytes })
  }

  row.sums[@roles.size] = Sum { value: checksum(new_parity), stamp: unstamped }
  blocks.push(NewBlock { position: @roles.size, bytes: new_parity })
  GroupChange { group, row, blocks }
}
