// Storing, changing and removing files. Each update tells of the bad blocks that it meets.
part update_tree, proofs/update_tree

import io
import ./audit { Audit }
import ./catalog { Catalog, Entry, blocks_in, load, share_no_slot }
import ./compare
import ./dataset { Listed }
import ./fetch { Fetched }
import ./parity { Block }
import ./placement { Placement, Policy, Summary, place }
import ./plan { Plan }
import ./refusal { Refusal }
import ./report { Damage }
import ./store { Store }
import ./tree { Tree }

// The `size` bytes of `source` are to replace those of the file `base`, from offset `at` on.
data Patch { base: read Entry, at: Size, source: read io.File, size: Size }

fn Patch.end(self) -> Size { @at + @size }

// Returns the patched file's block number `index`.
fn Patch.block(self, store: Store, index: Size, edit damage: List<Damage>) -> Block {
  block_size = store.layout.block_size
  start = index * block_size
  from = max(@at, start)
  to = min(@end(), start + block_size)
  var fresh = @source.read_exact(from - @at, to - from) else fail @source.error(:changed)
  if from == start and to >= min(@base.size, start + block_size) {
    fresh.grow_to(block_size, 0)
    return fresh
  }

  slot = @base.slot_of(index) else panic("a patch leaves no gap")
  Fetched { block: found, causes } = fetch.block(store, slot)
  for cause in causes {
    damage.push(Damage { group: slot / store.layout.width(), cause })
  }

  var block = take found else fail Refusal.partly_lost(start)
  block[from - start..to - start].copy_from(fresh)
  block
}

// Places the patch's blocks, and also returns the patched file.
fn place_patch(edit store: Store, patch: Patch) -> (Placement, Entry) {
  claim if succeeds { store.is_spared_by(result.0.batch.changes) }
  claim identical(store.catalog, old store.catalog)

  // Beside its old slots, the file gets only unused ones, and none twice.
  claim if succeeds {
    every slot: Int {
      blocks_in(result.1.extents, slot) + load(store.catalog.files, slot)
        <= blocks_in(patch.base.extents, slot) + 1
    }
  }

  first = patch.at / store.layout.block_size
  end = if patch.size == 0 { first } else { patch.end().ceil_div(store.layout.block_size) }
  placement = place(edit store, end - first, :cheapest, (current, index, edit damage) => {
    patch.block(current, first + index, edit damage)
  })

  entry = patch.base.spliced(first, placement.entry, max(patch.base.size, patch.end()))
  (placement, entry)
}

fn commit_patched(
  edit store: Store,
  name: Str,
  base: Entry,
  at: Size,
  source: io.File,
  tell: fn(Damage),
) -> Summary {
  proved require base.extents.is_empty() or store.catalog.files.get(name) == base
  claim if succeeds {
    every other: Text {
      other == name or store.catalog.files.get(other) == (old store).catalog.files.get(other)
    }
  }

  var (placement, entry) = source.fail_if_changed(() => {
    size = source.size()
    dataset.check_size(source, size)
    place_patch(edit store, Patch { base, at, source, size })
  })

  spec patched = entry
  var files = copy store.catalog.files
  files[name] = entry

  // The new version takes the place of the old one, so the slots that it keeps count once.
  prove every slot: Int {
    load(files, slot) + blocks_in(base.extents, slot)
      <= load(store.catalog.files, slot) + blocks_in(patched.extents, slot)
  }

  placement.commit(edit store, files, tell)
  placement.summary
}

// Stores the contents of `source` under this name, in place of any file that has it.
pub fn put(edit store: Store, name: Str, source: io.File, tell: fn(Damage)) -> Summary {
  commit_patched(edit store, name, Entry {}, 0, source, tell)
}

// Writes the contents of `source` over a stored file from offset `at`, which may be its end.
pub fn write(edit store: Store, name: Str, at: Size, source: io.File, tell: fn(Damage)) -> Summary {
  base = copy store.catalog.files.get(name) else fail Refusal.no_such_file(name)
  if at > base.size { fail Refusal.past_the_end(name, base.size) }
  commit_patched(edit store, name, base, at, source, tell)
}

// The file's blocks stay in their groups' parity until that's next recalculated.
pub fn remove(edit store: Store, name: Str) {
  var files = copy store.catalog.files
  if files.swap_remove(name) is none { fail Refusal.no_such_file(name) }
  store.commit([], files)
}
