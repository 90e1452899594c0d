// Changes to groups that are gathered to be journaled together.
import ./journal { GroupChange }
import ./label { Layout }
import ./rows

pub type Batch { pub readonly changes: List<GroupChange> = [], size: Size = 0 }

pub fn Batch.new() -> Batch { Batch {} }

fn change_size(layout: Layout, block_count: Size) -> Size {
  rows.size(layout) + block_count * layout.block_size
}

// The room that a new file has to leave on each drive, so that a repair can still be journaled. A
// batch may go over by one group, and doubling allows for the journal's own format.
pub fn headroom(layout: Layout) -> Size {
  2 * (layout.batch_size + change_size(layout, layout.folder_count))
}

pub fn Batch.add(edit self, layout: Layout, take change: GroupChange) {
  @size += change_size(layout, change.blocks.size)
  @changes.push(change)
}

pub fn Batch.is_empty(self) -> Bool { @changes.is_empty() }

pub fn Batch.is_full(self, layout: Layout) -> Bool { @size >= layout.batch_size }

pub fn Batch.drain(edit self) -> List<GroupChange> {
  @size = 0
  replace(edit @changes, [])
}
