fn sum_of(block: [u8]) -> Sum { Sum { value: checksum(block), stamp: 7 } }

fn full_row(folder_count: Size) -> Row {
  Row { generation: 1, sums: List.filled(folder_count, some(sum_of([]))) }
}

test "the method that reads less is chosen" {
  narrow = choose(full_row(5), [:kept, :kept, :written, :kept])
  expect narrow.method == :adjust and narrow.reads() == [4, 2]

  wide = choose(full_row(5), [:written, :written, :written, :kept])
  expect wide.method == :recalculate and wide.reads() == [3]

  tie = choose(full_row(5), [:kept, :kept, :written, :unused])
  expect tie.method == :recalculate and tie.reads() == [0, 1]

  expect choose(Row.vacant(3), [:written, :unused]).reads().is_empty()
}

data Slot { role: Role, is_vacant: Bool, before: u8, after: u8 }

fn Slot.counts(self) -> Bool { @role is :kept or not @is_vacant }

test "either method leaves the parity of the blocks that have checksums" (
  slots: List<Slot>,
  method: Method,
) {
  if slots.is_empty() { return }
  var old_parity: u8 = 0, sums = List<Sum?>()
  for slot in slots {
    if slot.counts() { old_parity ^= slot.before }
    sums.push(if slot.counts() { some(sum_of([slot.before])) } else { none })
  }

  sums.push(sum_of([old_parity]))
  var disk: List<Block> = slots.map(slot => List.filled(1, slot.before))
  disk.push([old_parity])

  plan = Plan { row: Row { generation: 1, sums }, roles: slots.map(slot => slot.role), method }
  added = slots.filter(slot => slot.role is :written).map(slot => List.filled(1, slot.after))
  change = plan.change(0, 2, 8, 1, plan.reads().map(position => copy disk[position]), added)
  for block in change.blocks { disk[block.position] = block.bytes }

  var total: u8 = 0
  for position, sum in change.row.sums {
    if sum is not none { total ^= disk[position][0] }
    is_needed = position == slots.size or slots[position].role is not :unused
    expect sum?.value == checksum(disk[position]) or (sum is none and not is_needed)
  }

  expect total == 0
  for position, slot in slots {
    expect disk[position] == [if slot.role is :written { slot.after } else { slot.before }]
    if change.row.sums[position] is some(sum) {
      expect sum.stamp == if slot.role is :written { 8 } else { 7 }
    }
  }
}
