// How a row is kept in a folder's file of checksums. Rows have a fixed size, so that an update
// rewrites just those of its own groups.
import ./group { Row }
import ./label { Layout }
import ./seal

const header_size = 9  // the generation, and whether the group has losses
const entry_size = 9   // whether there's a checksum, and its value

pub fn size(layout: Layout) -> Size { header_size + entry_size * layout.folder_count + seal.size }

fn key(layout: Layout, group: Size) -> u64 { layout.store_id ^ u64(group) }

pub fn encode(layout: Layout, group: Size, row: Row) -> List<u8> {
  require row.sums.size == layout.folder_count

  var body = List<u8>()
  body.put_le64(u64(row.generation))
  body.push(if row.has_losses { 1 } else { 0 })
  for sum in row.sums {
    body.push(if sum is none { 0 } else { 1 })
    body.put_le64(sum else 0)
  }

  seal.close(key(layout, group), body)
}

pub fn decode(layout: Layout, group: Size, record: [u8]) -> Row? {
  require record.size == size(layout)

  body = try seal.open(key(layout, group), record)
  generation = try Size.of(try body.le64(0))
  var sums = List<u64?>()
  for entry in body[header_size..].chunks(entry_size) {
    sums.push(if entry[0] == 0 { none } else { entry.le64(1) })
  }

  Row { generation, sums, has_losses: body[8] != 0 }
}

test "a row reads back only in its own place" (row: Row, store_id: u64) {
  layout = Layout { store_id, folder_count: row.sums.size, block_size: 1, batch_size: 1 }
  record = encode(layout, 3, row)
  expect decode(layout, 3, record) == row
  expect decode(layout, 4, record) is none
}
