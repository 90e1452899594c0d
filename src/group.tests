const blocks: List<Block> = [[1, 2], [4, 8], [16, 32], [21, 42]]

fn full_row() -> Row {
  Row { generation: 5, sums: blocks.map(block => some(Sum { value: checksum(block), stamp: 7 })) }
}

fn intact_readings() -> List<Reading> { blocks.map(block => Reading.intact(block)) }

test "a block is judged by its checksum" {
  row = full_row()
  expect row.judge(0, [1, 2], 4) == :intact([1, 2])
  expect row.judge(0, [1, 3], 4) == :bad(:stale)
  expect row.judge(0, [1, 3], 5) == :bad(:corrupt)
  expect row.judge(0, [1, 3], none) == :bad(:corrupt)
  expect Row.vacant(4).judge(0, [1, 2], 5) == :bad(:no_checksum)
}

test "one bad block is rebuilt, and two are lost" {
  position = each(0..3)
  other = each(0..4)
  var readings = intact_readings()
  readings[position] = :bad(:missing)
  readings[other] = :bad(:stale)
  expect full_row().rebuild(position, readings)
    == if other == position { some(blocks[position]) } else { none }
}

test "a rebuilt block that doesn't match its checksum is lost" {
  var readings = intact_readings()
  readings[3] = :intact([21, 43])
  expect full_row().rebuild(0, readings) is none
}
