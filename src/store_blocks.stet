// Reading a group's checksums and blocks.
part of store

pub type RowCopy = intact(Row) | bad(Fault)

pub fn Store.row_copy(self, position: Size, group: Size) -> RowCopy {
  size = rows.size(@layout)
  record = @members[position].drive.read(:checksums, group * size, size) catch e {
    return :bad(Fault.of(e))
  }

  :intact(rows.decode(@layout, group, record) else return :bad(:corrupt))
}

// Returns the newest copy of a group's row. Only a group that holds part of a file has one.
pub fn Store.row(self, group: Size) -> Row? {
  if @pending?.change_to(group) is some(change) { return change.row }

  var newest: Row? = none
  for position, member in @members {
    if member.fault is not none { continue }
    :intact(row) = @row_copy(position, group) else continue
    if row.generation > (newest?.generation else -1) { newest = row }
  }

  newest
}

// Reads a block from its folder, even if a pending update has a newer one.
pub fn Store.block_copy(self, group: Size, row: Row, position: Size) -> Reading {
  member = @members[position]
  size = @layout.block_size
  bytes = member.drive.read(:blocks, group * size, size) catch e { return :bad(Fault.of(e)) }
  row.judge(position, bytes, member.generation)
}

pub fn Store.read_block(self, group: Size, row: Row, position: Size) -> Reading {
  if @pending?.change_to(group)?.block_at(position) is some(block) {
    return row.judge(position, block, none)
  }

  @block_copy(group, row, position)
}

pub fn Store.cause(self, position: Size, fault: Fault) -> Cause {
  Cause { folder: @members[position].drive.name, fault }
}
