// Reading files back. A bad block is rebuilt in memory, and nothing is written to the store.
import ./group { Reading, Row }
import ./parity { Block }
import ./refusal { Refusal }
import ./report { Cause, Finding }
import ./store { Store }

// Reads a group's parity, the blocks that count in it, and any others that `is_used` names.
pub fn survey(store: Store, group: Size, row: Row, is_used: fn(Size) -> Bool) -> List<Reading> {
  claim result.size == row.sums.size
  claim every position, reading in result {
    if position == row.parity_position() or row.sums[position] is not none {
      reading is not :vacant
    }
  }

  claim every position, reading in result {
    if reading is :intact(block) { row.vouches_for(position, block) }
  }

  var readings = List<Reading>()
  for position, sum in row.sums {
    is_vacant = sum is none and position != row.parity_position() and not is_used(position)
    readings.push(if is_vacant { :vacant } else { store.read_block(group, row, position) })
  }

  readings
}

pub fn causes_of(store: Store, readings: [Reading]) -> List<Cause> {
  var causes = List<Cause>()
  for position, reading in readings {
    if reading is :bad(fault) { causes.push(store.cause(position, fault)) }
  }

  causes
}

// `block` is none if it's lost. `causes` is empty if it was read without rebuilding.
pub data Fetched { block: Block?, causes: List<Cause> }

pub fn block(store: Store, slot: Size) -> Fetched {
  // Read or rebuilt, a block has to match the checksum that was written with it.
  spec width = store.layout.width()
  claim if result.block is some(bytes) {
    any Store.row(_, asked) returned some(row) {
      asked == slot / width and store.is_tied(asked, row) and row.vouches_for(slot % width, bytes)
    }
  }

  group = slot / store.layout.width()
  position = slot % store.layout.width()
  row = store.row(group) else Row.vacant(store.layout.folder_count)
  if take store.read_block(group, row, position) is :intact(bytes) {
    return Fetched { block: bytes, causes: [] }
  }

  readings = survey(store, group, row, other => other == position)
  Fetched { block: row.rebuild(position, readings), causes: causes_of(store, readings) }
}

// The part of a file that one block holds. Its bytes are zeros if it's lost.
pub data Piece { bytes: [u8], is_lost: Bool }

// Passes each piece of a file to `add`, and tells of every one that was rebuilt or lost. Returns
// the number of bytes that are lost.
pub fn file<E>(store: Store, name: Str, tell: fn(Finding), add: fn(Piece) fails E) -> Size {
  claim never uses files except [files.read, add, tell]

  entry = store.catalog.files.get(name) else fail Refusal.no_such_file(name)
  block_size = store.layout.block_size
  var index: Size = 0, lost: Size = 0
  for extent in entry.extents {
    for slot in extent.first..extent.first + extent.count {
      fetched = block(store, slot)
      if not fetched.causes.is_empty() {
        tell(Finding {
          outcome: if fetched.block is none { :lost } else { :rebuilt },
          subject: report.range_of(name, entry.size, block_size, index),
          causes: fetched.causes,
        })
      }

      size = min(block_size, entry.size - index * block_size)
      if fetched.block is some(bytes) {
        add(Piece { bytes: bytes[..size], is_lost: false })
      } else {
        lost += size
        zeros = List.filled(size, u8(0))
        add(Piece { bytes: zeros, is_lost: true })
      }

      index += 1
    }
  }

  lost
}
