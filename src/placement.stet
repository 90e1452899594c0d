// Putting an update's new blocks into unused slots, so that the old version of a file stays whole
// until the catalog names the new one.
import ./batch { Batch, headroom }
import ./catalog { Entry, Extent, Usage, blocks_in, load, share_no_slot }
import ./group { Row }
import ./parity { Block }
import ./plan { Plan, Role }
import ./report { Damage }
import ./store { Store, new_stamp }

// Adjusting parity doesn't read the blocks that stay in a group, so the `cheapest` method may put a
// new block beside a bad one, where it has no protection. `checked` always recalculates, and passes
// over the groups that are already known to be bad.
pub type Policy = cheapest | checked(bad_groups: Set<Size>)

// How many groups had their parity adjusted or recalculated.
pub data Summary { adjusted: Size = 0, recalculated: Size = 0 }

// An update's new blocks, as a file with no size. `batch` has those that aren't committed yet, and
// `damage` is the bad blocks that were met on the way.
pub type Placement {
  pub readonly entry: Entry,
  pub readonly batch: Batch,
  pub readonly summary: Summary,
  damage: List<Damage>,
}

// Returns the old blocks that the plan needs, or none if one of them is bad.
fn read_for(store: Store, group: Size, chosen: Plan, edit damage: List<Damage>) -> List<Block>? {
  claim if result is some(blocks) { chosen.vouches_for(blocks) }

  var blocks = List<Block>()
  for position in chosen.reads() {
    match take store.read_block(group, chosen.row, position) {
      :intact(block) => blocks.push(block)
      :bad(fault) => {
        damage.push(Damage { group, cause: store.cause(position, fault) })
        return none
      }
      :vacant => panic("a block that's read is never vacant")
    }
  }

  blocks
}

// Returns a plan and the old blocks that it needs, or none if it meets a bad block that has to
// stay.
fn prepare(
  store: Store,
  group: Size,
  roles: [Role],
  policy: Policy,
  edit damage: List<Damage>,
) -> (Plan, List<Block>)? {
  claim if result is some((chosen, blocks)) { chosen.roles == roles and chosen.vouches_for(blocks) }

  // If no block stays, the old row doesn't matter. If one does and the row is lost, a vacant one
  // gets that block and the parity found bad.
  saved = if roles.has(:kept) { store.row(group) } else { none }
  cheaper = plan.choose(saved else Row.vacant(store.layout.folder_count), roles)
  if policy is :cheapest and cheaper.method is :adjust {
    if read_for(store, group, cheaper, edit damage) is some(blocks) { return (cheaper, blocks) }
  }

  // Recalculating needs neither the parity nor the replaced blocks, so it also mends them.
  safer = Plan { ..cheaper, method: :recalculate }
  (safer, try read_for(store, group, safer, edit damage))
}

// Gives the first `wanted` unused slots of a group to the update.
fn roles_in(usage: Usage, group: Size, width: Size, wanted: Size) -> List<Role> {
  claim result.size == width
  claim every position, role in result { (role is :kept) == usage.has(group * width + position) }

  var roles = List<Role>(), left = wanted
  for slot in group * width..(group + 1) * width {
    if usage.is_used(slot) {
      roles.push(:kept)
    } else if left > 0 {
      roles.push(:written)
      left -= 1
    } else {
      roles.push(:unused)
    }
  }

  roles
}

// Whether each of the file's blocks has an unused slot to itself, before `end`.
spec fn takes_only_unused(entry: Entry, usage: Usage, end: Int) -> Bool {
  every slot: Int {
    blocks_in(entry.extents, slot) <= Int(slot < end and not usage.has(slot))
  }
}

// Puts `count` blocks into unused slots. It asks for the blocks in order, and commits each batch
// that fills up.
pub fn place<E>(
  edit store: Store,
  count: Size,
  policy: Policy,
  block_at: fn(Store, Size, edit List<Damage>) -> Block fails E,
) -> Placement {
  claim if succeeds { store.is_spared_by(result.batch.changes) }
  claim identical(store.catalog, old store.catalog) and identical(store.pending, old store.pending)
  claim before Store.commit(current, changes) {
    current.is_spared_by(changes) and identical(current.pending, (old store).pending)
  }

  claim if count == 0 { Store.commit never called }

  // It takes only unused slots, and none twice.
  claim if succeeds {
    every slot: Int {
      blocks_in(result.entry.extents, slot) + load(store.catalog.files, slot) <= 1
    }
  }

  layout = store.layout
  width = layout.width()
  stamp = new_stamp()
  var placed = Entry {}, batch = Batch(), summary = Summary {}, damage = List<Damage>()
  var index: Size = 0, next_group: Size = 0
  while index < count {
    invariant identical(store.catalog, old store.catalog) and store.layout == layout
    invariant identical(store.pending, old store.pending)
    invariant store.is_spared_by(batch.changes)
    invariant takes_only_unused(placed, store.usage, next_group * width)

    if batch.is_full(layout) { store.commit(batch.drain(), none, headroom(layout)) }
    group = store.usage.next_free(next_group * width) / width
    prove group >= next_group
    prove group * width >= next_group * width
    next_group = group + 1
    if policy is :checked(bad_groups) and bad_groups.has(group) { continue }
    roles = roles_in(store.usage, group, width, count - index)
    (chosen, old_blocks) = prepare(store, group, roles, policy, edit damage) else continue

    var added = List<Block>()
    for position, role in roles {
      invariant takes_only_unused(placed, store.usage, group * width + position)

      if role is not :written { continue }
      added.push(block_at(store, index, edit damage))
      placed.extend(Extent { first: group * width + position, count: 1, stamp })
      index += 1
    }

    generation = store.next_generation()
    change = chosen.change(group, generation, stamp, layout.block_size, old_blocks, added)
    prove every block in change.blocks {
      block.position == width or roles[block.position] is :written
    }

    prove store.is_spared_by([change])
    batch.add(layout, change)
    match chosen.method {
      :adjust => summary.adjusted += 1
      :recalculate => summary.recalculated += 1
    }
  }

  Placement { entry: placed, batch, summary, damage }
}

// Commits the last batch with the new list of files, and then tells of the damage that was met. It
// fails unless each drive has `extra_room` to spare, beyond the usual `headroom`.
pub fn Placement.commit(
  edit self,
  edit store: Store,
  take files: Map<Text, Entry>,
  tell: fn(Damage),
  extra_room: Size = 0,
) {
  proved require store.is_spared_by(@batch.changes), share_no_slot(files)
  claim if succeeds {
    identical(store.catalog.files, old files)
      and any Store.commit(_, _, named, _) returned _ { named is not none }
  }

  store.commit(@batch.drain(), files, headroom(store.layout) + extra_room)
  for damage in @damage { tell(damage) }
}
