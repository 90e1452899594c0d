// Reading a group's checksums and blocks.
part of store

pub type RowCopy = intact(Row) | bad(Fault)

pub fn Store.row_copy(self, position: Size, group: Size) -> RowCopy {
  size = rows.size(@layout)
  drive = @members[position].drive
  record = drive.read(:checksums, group * size, size) catch e { return :bad(Fault.of(e)) }
  if rows.decode(@layout, group, record) is some(row) { return :intact(row) }
  :bad(if drive.lacked(:checksums, (group + 1) * size) { :missing } else { :corrupt })
}

// Returns the copy of a group's row that knows the most of the catalog's blocks. Among those, it's
// the newest in a folder that's up to date, if there is one.
fn Store.best_row(self, group: Size, stamps: [Stamp?]) -> Row? {
  var best: Row? = none, best_rank = (0, false, 0)
  for position, member in @members {
    :intact(row) = @row_copy(position, group) else continue
    rank = (-row.gap_count(stamps), member.fault() is none, Int(row.generation))
    if best is none or rank > best_rank { (best, best_rank) = (row, rank) }
  }

  best
}

// Whether each block of a file in this group has the checksum that was written with it, or else
// neither it nor the parity has one.
pub spec fn Store.is_tied(self, group: Int, row: Row) -> Bool {
  width = @layout.folder_count - 1
  row.sums.size == width + 1 and every _, entry in @catalog.files {
    every extent in entry.extents {
      every position in 0..width {
        if extent.has(group * width + position) {
          if row.sums[position] is some(sum) {
            sum.stamp == extent.stamp
          } else {
            row.sums[width] is none
          }
        }
      }
    }
  }
}

// Returns a group's row, without any checksum that's out of date. Only a group that holds part of a
// file has one.
pub fn Store.row(self, group: Size) -> Row? {
  claim if result is some(row) { @is_tied(group, row) }

  width = @layout.width()
  stamps = List.filled_by(width, position => @usage.stamp(group * width + position))
  row = @pending?.change_to(group)?.row else try @best_row(group, stamps)
  row.tied_to(stamps)
}

// Looks again, since a read that failed may have hidden a row that knows more than `found`.
pub fn Store.may_have_better_row(self, group: Size, found: Row?) -> Bool {
  for position in 0..@members.size {
    if @row_copy(position, group) is :bad(:unreadable) { return true }
  }

  @row(group) != found
}

// Reads a block from its folder, even if a pending update has a newer one.
pub fn Store.block_copy(self, group: Size, row: Row, position: Size) -> Reading {
  claim result is not :vacant
  claim if result is :intact(block) { row.vouches_for(position, block) }

  member = @members[position]
  size = @layout.block_size

  // A repair's writes leave zeros in a short file, which could pass for a block that's all zeros.
  if @redone is some(redone) and not redone.has((group, position)) {
    if member.drive.lacked(:blocks, (group + 1) * size) { return :bad(:missing) }
  }

  bytes = member.drive.read(:blocks, group * size, size) catch e { return :bad(Fault.of(e)) }
  row.judge(position, bytes, member.generation())
}

pub fn Store.read_block(self, group: Size, row: Row, position: Size) -> Reading {
  claim result is not :vacant
  claim if result is :intact(block) { row.vouches_for(position, block) }

  if @pending?.change_to(group)?.block_at(position) is some(block) {
    return row.judge(position, block, none)
  }

  @block_copy(group, row, position)
}

pub fn Store.cause(self, position: Size, fault: Fault) -> Cause {
  Cause { folder: @members[position].drive.name, fault }
}

// The number of groups, up to the last that holds part of a file.
pub fn Store.group_count(self) -> Size {
  claim every slot: Size {
    if @usage.has(slot) { slot / @layout.width() < result }
  }

  @usage.end().ceil_div(@layout.width())
}

pub fn Store.is_in_use(self, group: Size) -> Bool {
  width = @layout.width()
  for slot in group * width..(group + 1) * width {
    if @usage.is_used(slot) { return true }
  }

  false
}

// Every folder's blocks reach the end of the last group, so a file that was removed or truncated
// is noticed without reading it. Only the groups that a pending update adds may be absent.
pub fn Store.is_cut_short(self, position: Size) -> Bool {
  var count = @group_count()
  while count > 0 and @pending?.change_to(count - 1) is not none { count -= 1 }
  size = @members[position].drive.size(:blocks) catch _ { return true }
  size < count * @layout.block_size
}
