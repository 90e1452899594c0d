// Storing files. New blocks always go into unused slots, so the old version of a file stays whole
// until the catalog names the new one.
import io
import ./batch { Batch }
import ./catalog { Entry, Extent, Usage }
import ./group { Row }
import ./parity { Block }
import ./plan { Plan, Role }
import ./report { Cause }
import ./store { Store }

// How many groups had their parity adjusted or recalculated, and the bad blocks met on the way.
pub data Summary { adjusted: Size = 0, recalculated: Size = 0, damage: List<Damage> = [] }
pub data Damage { group: Size, cause: Cause }

// Returns the old blocks that the plan needs, or none if one of them is bad.
fn read_for(store: Store, group: Size, chosen: Plan, edit summary: Summary) -> List<Block>? {
  var blocks = List<Block>()
  for position in chosen.reads() {
    match take store.read_block(group, chosen.row, position) {
      :intact(block) => blocks.push(block)
      :bad(fault) => {
        summary.damage.push(Damage { group, cause: store.cause(position, fault) })
        return none
      }
      :vacant => panic("a block that's read is never vacant")
    }
  }

  blocks
}

// Returns a plan and the old blocks that it needs, or none if a block that has to stay is bad. New
// blocks would have no protection beside that one.
fn prepare(
  store: Store,
  group: Size,
  roles: [Role],
  edit summary: Summary,
) -> (Plan, List<Block>)? {
  saved = if roles.has(:kept) { store.row(group) } else { none }
  cheaper = plan.choose(saved else Row.vacant(store.layout.folder_count), roles)
  if read_for(store, group, cheaper, edit summary) is some(blocks) { return (cheaper, blocks) }
  if cheaper.method is :recalculate { return none }

  // Recalculating needs neither the parity nor the replaced blocks, so it also mends them.
  safer = Plan { ..cheaper, method: :recalculate }
  (safer, try read_for(store, group, safer, edit summary))
}

// Gives the first `wanted` unused slots of a group to the update.
fn roles_in(usage: Usage, group: Size, width: Size, wanted: Size) -> List<Role> {
  var roles = List<Role>(), left = wanted
  for slot in group * width..(group + 1) * width {
    if usage.is_used(slot) {
      roles.push(:kept)
    } else if left > 0 {
      roles.push(:written)
      left -= 1
    } else {
      roles.push(:unused)
    }
  }

  roles
}

// Puts `count` new blocks into unused slots, and returns where they are. It commits each batch
// that fills up, and leaves the last in `pending`.
fn place<E>(
  edit store: Store,
  edit pending: Batch,
  edit summary: Summary,
  count: Size,
  block_number: fn(Store, Size) -> Block fails E,
) -> Entry {
  layout = store.layout
  width = layout.width()
  usage = store.catalog.usage()
  var placed = Entry {}, done: Size = 0, from: Size = 0
  while done < count {
    if pending.is_full(layout) { store.commit(pending.drain(), none) }
    group = usage.next_free(from) / width
    from = (group + 1) * width
    roles = roles_in(usage, group, width, count - done)
    (chosen, old_blocks) = prepare(store, group, roles, edit summary) else continue

    var added = List<Block>()
    for position, role in roles {
      if role is not :written { continue }
      added.push(block_number(store, done))
      placed.extend(Extent { first: group * width + position, count: 1 })
      done += 1
    }

    change = chosen.change(group, store.next_generation(), layout.block_size, old_blocks, added)
    pending.add(layout, change)
    match chosen.method {
      :adjust => summary.adjusted += 1
      :recalculate => summary.recalculated += 1
    }
  }

  placed
}

// Stores the contents of `source` under this name, in place of any file that has it.
pub fn put(edit store: Store, name: Str, source: io.File) -> Summary {
  block_size = store.layout.block_size
  var pending = Batch(), summary = Summary {}
  entry = source.fail_if_changed(() => {
    size = source.size()
    placed = place(
      edit store,
      edit pending,
      edit summary,
      size.ceil_div(block_size),
      (_, index) => {
        at = index * block_size
        var block =
          source.read_exact(at, min(block_size, size - at)) else fail source.error(:changed)
        block.grow_to(block_size, 0)
        block
      },
    )

    Entry { ..placed, size }
  })

  var files = copy store.catalog.files
  files[name] = entry
  store.commit(pending.drain(), files)
  summary
}
