// Storing, changing and removing files. Each update tells of the bad blocks that it meets.
import io
import ./audit { Audit }
import ./catalog { Catalog, Entry, blocks_in, load }
import ./compare
import ./dataset
import ./fetch { Fetched }
import ./parity { Block }
import ./placement { Placement, Summary }
import ./plan { Plan }
import ./refusal { Refusal }
import ./report { Damage }
import ./store { Store }
import ./tree { Tree }

// The `size` bytes of `source` are to replace those of the file `base`, from offset `at` on.
data Patch { base: read Entry, at: Size, source: read io.File, size: Size }

fn Patch.end(self) -> Size { @at + @size }

// Returns the patched file's block number `index`.
fn Patch.block(self, store: Store, index: Size, edit damage: List<Damage>) -> Block {
  block_size = store.layout.block_size
  start = index * block_size
  from = max(@at, start)
  to = min(@end(), start + block_size)
  var fresh = @source.read_exact(from - @at, to - from) else fail @source.error(:changed)
  if from == start and to >= min(@base.size, start + block_size) {
    fresh.grow_to(block_size, 0)
    return fresh
  }

  slot = @base.slot_of(index) else panic("a patch leaves no gap")
  Fetched { block: found, causes } = fetch.block(store, slot)
  for cause in causes {
    damage.push(Damage { group: slot / store.layout.width(), cause })
  }

  var block = take found else fail Refusal.partly_lost(start)
  block[from - start..to - start].copy_from(fresh)
  block
}

// Places the patch's blocks, and returns the patched file.
fn place_patch(edit store: Store, patch: Patch, edit placement: Placement) -> Entry {
  proved require store.is_spared_by(placement.batch.changes)
  claim store.is_spared_by(placement.batch.changes)
  claim identical(store.catalog, old store.catalog)

  // Beside its old slots, the file gets only unused ones, and none twice.
  claim if succeeds {
    every slot: Int {
      blocks_in(result.extents, slot) + load(store.catalog.files, slot)
        <= blocks_in(patch.base.extents, slot) + 1
    }
  }

  first = patch.at / store.layout.block_size
  end = if patch.size == 0 { first } else { patch.end().ceil_div(store.layout.block_size) }
  placed = placement.place(edit store, end - first, (current, index, edit damage) => {
    patch.block(current, first + index, edit damage)
  })

  patch.base.spliced(first, placed, max(patch.base.size, patch.end()))
}

fn commit_patched(
  edit store: Store,
  name: Str,
  base: Entry,
  at: Size,
  source: io.File,
  tell: fn(Damage),
) -> Summary {
  proved require base.extents.is_empty() or store.catalog.files.get(name) == base
  claim if succeeds {
    every other: Text {
      other == name or store.catalog.files.get(other) == (old store).catalog.files.get(other)
    }
  }

  var placement = Placement(:cheapest)
  entry = source.fail_if_changed(() => {
    size = source.size()
    dataset.check_size(source, size)
    place_patch(edit store, Patch { base, at, source, size }, edit placement)
  })

  spec patched = entry
  var files = copy store.catalog.files
  files[name] = entry

  // The new version takes the place of the old one, so the slots that it keeps count once.
  prove every slot: Int {
    load(files, slot) + blocks_in(base.extents, slot)
      <= load(store.catalog.files, slot) + blocks_in(patched.extents, slot)
  }

  placement.commit(edit store, files, tell)
  placement.summary
}

// Stores the contents of `source` under this name, in place of any file that has it.
pub fn put(edit store: Store, name: Str, source: io.File, tell: fn(Damage)) -> Summary {
  commit_patched(edit store, name, Entry {}, 0, source, tell)
}

// Writes the contents of `source` over a stored file from offset `at`, which may be its end.
pub fn write(edit store: Store, name: Str, at: Size, source: io.File, tell: fn(Damage)) -> Summary {
  base = copy store.catalog.files.get(name) else fail Refusal.no_such_file(name)
  if at > base.size { fail Refusal.past_the_end(name, base.size) }
  commit_patched(edit store, name, base, at, source, tell)
}

// A later removal or repair needs room for two more copies of the catalog. This update's journal
// and the old catalog make way for them, but one tree can make the catalog many times longer.
fn catalog_growth(store: Store, files: Map<Text, Entry>) -> Size {
  id = store.layout.store_id
  max(Catalog { files }.encode(id).size - store.catalog.encode(id).size, 0)
}

// The files and bytes that are now in a tree, the number of names that left it, and the number of
// files that were left alone.
pub data TreeSummary { files: Size, bytes: Size, removed: Size, unchanged: Size }

// Makes the files below `folder` the whole of the tree. Those that it doesn't have yet are placed
// as if they were one file, so they share groups and batches, and one catalog names them all.
pub fn put_tree(edit store: Store, tree: Tree, folder: io.Folder, tell: fn(Damage)) -> TreeSummary {
  // Every other file is untouched.
  claim if succeeds {
    every other: Text {
      other.starts_with(tree.prefix)
        or store.catalog.files.get(other) == (old store).catalog.files.get(other)
    }
  }

  // The tree has each file that was listed, and no other.
  claim if succeeds {
    any dataset.list returned found {
      every name: Text {
        if name.starts_with(tree.prefix) {
          store.catalog.files.has(name) == any file in found { name == tree.prefix + file.path }
        }
      }
    }
  }

  // A file that was found unchanged keeps its slots. If all were, none left the tree and every
  // folder has the catalog, nothing is written.
  claim if succeeds {
    any compare.unchanged_paths returned same {
      every path in same {
        store.catalog.files.get(tree.prefix + path)
          == (old store).catalog.files.get(tree.prefix + path)
      }
    }
  }

  claim never uses files except [files.read, Store.commit, tell]
  claim if succeeds and result.removed == 0 {
    any dataset.list returned found {
      any compare.unchanged_paths returned same {
        if every file in found { same.has(file.path) } {
          not Store.commit called or Store.has_catalog_everywhere returned false
        }
      }
    }
  }

  // It ends with a new catalog, or has found the old one in every folder.
  claim if succeeds {
    Store.has_catalog_everywhere returned true
      or any Store.commit(_, _, named, _) returned _ { named is not none }
  }

  // New blocks go only where every block that stays has matched its checksum, under new parity.
  claim before Plan.change(chosen) { chosen.method is :recalculate }

  // No batch changes the list of files until the last file has been read and checked.
  claim before Store.commit(_, _, named, _) { named is none or dataset.Reader.finish returned _ }

  listed = dataset.list(folder)
  var audit = Audit(store)
  unchanged = compare.unchanged_paths(store, edit audit, tree, folder, listed, tell)
  var placement = Placement(:checked(audit.bad_groups))

  changed = listed.filter(file => not unchanged.has(file.path))
  block_size = store.layout.block_size
  count = changed.sum(file => file.size.ceil_div(block_size))
  var reader = dataset.Reader(folder, listed, unchanged)
  var placed = placement.place(edit store, count, (_, _, _) => reader.next_block(block_size))
  reader.finish()

  var files = tree.removed_from(store.catalog.files, spared: unchanged)
  for at, file in reverse changed {
    invariant every slot: Int { load(files, slot) + blocks_in(placed.extents, slot) <= 1 }
    invariant every name: Text {
      if name.starts_with(tree.prefix) and not unchanged.has(tree.path_of(name)) {
        files.has(name) == any done in changed[at..] { name == tree.prefix + done.path }
      } else {
        files.get(name) == store.catalog.files.get(name)
      }
    }

    files[tree.prefix + file.path] = placed.split_off(file.size, block_size)
  }

  removed = store.catalog.files.count((name, _) => not files.has(name))
  if not changed.is_empty() or removed > 0 or not store.has_catalog_everywhere() {
    extra_room = catalog_growth(store, files)
    placement.commit(edit store, files, tell, extra_room)
  }

  bytes = listed.sum(file => file.size)
  TreeSummary { files: listed.size, bytes, removed, unchanged: unchanged.size }
}

// The file's blocks stay in their groups' parity until that's next recalculated.
pub fn remove(edit store: Store, name: Str) {
  var files = copy store.catalog.files
  if files.swap_remove(name) is none { fail Refusal.no_such_file(name) }
  store.commit([], files)
}

pub fn remove_tree(edit store: Store, tree: Tree) {
  // The whole tree goes in one update, and every other file is untouched.
  claim Store.commit.calls.size <= 1
  claim if succeeds {
    every name: Text {
      store.catalog.files.get(name)
        == if name.starts_with(tree.prefix) { none } else { (old store).catalog.files.get(name) }
    }
  }

  files = tree.removed_from(store.catalog.files, spared: Set())
  if files.size == store.catalog.files.size { fail Refusal.no_such_tree(tree.name()) }
  store.commit([], files)
}
