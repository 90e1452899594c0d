// Reading files back. A bad block is rebuilt in memory, and nothing is written to the store.
import ./parity { Block }
import ./refusal { Refusal }
import ./report { Cause, Finding }
import ./store { Store }
import ./survey { Survey }

// `block` is none if it's lost. `causes` is empty if it was read without rebuilding.
pub data Fetched { block: Block?, causes: List<Cause> }

pub fn block(store: Store, slot: Size) -> Fetched {
  // Read or rebuilt, a block has to match the checksum that was written with it.
  spec width = store.layout.width()
  claim if result.block is some(bytes) {
    any Store.row(_, asked) returned some(row) {
      asked == slot / width and store.is_tied(asked, row) and row.vouches_for(slot % width, bytes)
    }
  }

  group = slot / store.layout.width()
  position = slot % store.layout.width()
  saved = store.row(group)
  if saved is some(row) and take store.read_block(group, row, position) is :intact(bytes) {
    return Fetched { block: bytes, causes: [] }
  }

  Survey { row, readings, causes, .. } = survey.to_rebuild(store, group, saved, position)
  Fetched { block: row.rebuild(position, readings), causes }
}

// The part of a file that one block holds. Its bytes are zeros if it's lost.
pub data Piece { bytes: [u8], is_lost: Bool }

// Passes each piece of a file to `add`, and tells of every one that was rebuilt or lost. Returns
// the number of bytes that are lost.
pub fn file<E>(store: Store, name: Str, tell: fn(Finding), add: fn(Piece) fails E) -> Size {
  claim never uses files except [files.read, add, tell]

  entry = store.catalog.files.get(name) else fail Refusal.no_such_file(name)
  block_size = store.layout.block_size
  var index: Size = 0, lost: Size = 0
  for extent in entry.extents {
    for slot in extent.first..extent.first + extent.count {
      fetched = block(store, slot)
      if not fetched.causes.is_empty() {
        tell(Finding {
          outcome: if fetched.block is none { :lost } else { :rebuilt },
          subject: report.range_of(name, entry.size, block_size, index),
          causes: fetched.causes,
        })
      }

      size = min(block_size, entry.size - index * block_size)
      if fetched.block is some(bytes) {
        add(Piece { bytes: bytes[..size], is_lost: false })
      } else {
        lost += size
        zeros = List.filled(size, u8(0))
        add(Piece { bytes: zeros, is_lost: true })
      }

      index += 1
    }
  }

  lost
}
