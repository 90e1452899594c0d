// Reading a whole group, and judging each of its blocks.
import ./group { Reading, Row }
import ./report { Cause }
import ./store { Store }

// Each list but `causes` has an item for each position. `is_used` says which blocks were read as
// part of a file, and the parity is never one of those. `causes` names the blocks that are bad.
pub data Survey { row: Row, is_used: List<Bool>, readings: List<Reading>, causes: List<Cause> }

// Reads the group's parity, the blocks that count in it, and any others that are used.
fn read_blocks(store: Store, group: Size, take saved: Row?, take is_used: List<Bool>) -> Survey {
  claim result.is_used == old is_used
  claim if (old saved) is some(row) {
    result.row == row
  } else {
    result.row.sums.size == store.layout.folder_count
      and every sum in result.row.sums { sum is none }
  }

  claim result.readings.size == result.row.sums.size
  claim every position, reading in result.readings {
    if position == result.row.parity_position() or result.row.sums[position] is not none {
      reading is not :vacant
    }
  }

  claim every position, reading in result.readings {
    if reading is :intact(block) { result.row.vouches_for(position, block) }
  }

  // If no folder has an intact row, a vacant one can stand in, since it vouches for no block. The
  // parity and each used block are then found bad, and nothing is believed or rebuilt.
  row = take saved else Row.vacant(store.layout.folder_count)
  var readings = List<Reading>(), causes = List<Cause>()
  for position, sum in row.sums {
    is_vacant = sum is none and position != row.parity_position() and not is_used[position]
    reading: Reading = if is_vacant { :vacant } else { store.read_block(group, row, position) }
    if reading is :bad(fault) { causes.push(store.cause(position, fault)) }
    readings.push(reading)
  }

  Survey { row, is_used, readings, causes }
}

// Surveys a group for all of its files. `saved` is what `Store.row` gave for it.
pub fn whole_group(store: Store, group: Size, take saved: Row?) -> Survey {
  width = store.layout.width()
  is_used = List.filled_by(width + 1, at => at < width and store.usage.is_used(group * width + at))
  read_blocks(store, group, saved, is_used)
}

// Surveys a group just to rebuild the block at `position`. Another file's block that has no
// checksum couldn't help with that, so it's neither read nor named as a cause.
pub fn to_rebuild(store: Store, group: Size, take saved: Row?, position: Size) -> Survey {
  is_used = List.filled_by(store.layout.folder_count, at => at == position)
  read_blocks(store, group, saved, is_used)
}
