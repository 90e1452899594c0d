// Changes to groups that are gathered to be journaled together.
import ./journal { GroupChange }
import ./label { Layout }
import ./rows

pub type Batch { changes: List<GroupChange> = [], size: Size = 0 }

pub fn Batch.new() -> Batch { Batch {} }

pub fn Batch.add(edit self, layout: Layout, take change: GroupChange) {
  @size += rows.size(layout) + change.blocks.size * layout.block_size
  @changes.push(change)
}

pub fn Batch.is_empty(self) -> Bool { @changes.is_empty() }

pub fn Batch.is_full(self, layout: Layout) -> Bool { @size >= layout.batch_size }

pub fn Batch.drain(edit self) -> List<GroupChange> {
  @size = 0
  replace(edit @changes, [])
}
