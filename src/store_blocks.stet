// Reading a group's checksums and blocks.
part of store

pub type RowCopy = intact(Row) | bad(Fault)

pub fn Store.row_copy(self, position: Size, group: Size) -> RowCopy {
  size = rows.size(@layout)
  record = @members[position].drive.read(:checksums, group * size, size) catch e {
    return :bad(Fault.of(e))
  }

  :intact(rows.decode(@layout, group, record) else return :bad(:corrupt))
}

// Returns the newest copy of a group's row. Only a group that holds part of a file has one.
pub fn Store.row(self, group: Size) -> Row? {
  var newest: Row? = none
  for position, member in @members {
    if member.fault is not none { continue }
    :intact(row) = @row_copy(position, group) else continue
    if row.generation > (newest?.generation else -1) { newest = row }
  }

  newest
}

pub fn Store.read_block(self, group: Size, row: Row, position: Size) -> Reading {
  member = @members[position]
  size = @layout.block_size
  bytes = member.drive.read(:blocks, group * size, size) catch e { return :bad(Fault.of(e)) }
  row.judge(position, bytes, member.generation)
}
