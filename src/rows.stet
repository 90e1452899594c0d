// How a row is kept in a folder's file of checksums. Rows have a fixed size, so that an update
// rewrites just those of its own groups.
import ./group { Row, Sum }
import ./label { Layout }
import ./seal
import ./stamp { Stamp }

const header_size = 9  // the generation, and whether the group has losses

// Each block's entry is its stamp, or 0 if it's vacant, and then its checksum.
const entry_size = 16

pub fn size(layout: Layout) -> Size { header_size + entry_size * layout.folder_count + seal.size }

fn key(layout: Layout, group: Size) -> u64 { layout.store_id ^ u64(group) }

pub fn encode(layout: Layout, group: Size, row: Row) -> List<u8> {
  require row.sums.size == layout.folder_count
  claim result.size == size(layout)

  var body = List<u8>()
  body.put_le64(u64(row.generation))
  body.push(if row.has_losses { 1 } else { 0 })
  for position, sum in row.sums {
    invariant body.size == header_size + entry_size * position

    body.put_le64(sum?.stamp else 0)
    body.put_le64(sum?.value else 0)
  }

  seal.close(key(layout, group), body)
}

pub fn decode(layout: Layout, group: Size, record: [u8]) -> Row? {
  require record.size == size(layout)

  body = try seal.open(key(layout, group), record)
  generation = try Size.of(try body.le64(0))
  var sums = List<Sum?>()
  for entry in body[header_size..].chunks(entry_size) {
    number = try entry.le64(0)
    value = try entry.le64(8)
    sums.push(Stamp.of(number).map(stamp => Sum { value, stamp }))
  }

  Row { generation, sums, has_losses: body[8] != 0 }
}

test "a row reads back only in its own place" (row: Row, store_id: u64) {
  layout = Layout {
    store_id,
    folder_count: row.sums.size,
    block_size: 1,
    batch_size: 1,
    is_after_format_1: true,
  }

  record = encode(layout, 3, row)
  expect decode(layout, 3, record) == row
  expect decode(layout, 4, record) is none
}
