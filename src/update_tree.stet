// Storing and removing a whole tree, in one update.
part of update

// The files and bytes that are now in a tree, the number of names that left it, and the number of
// files that were left alone.
pub data TreeSummary { files: Size, bytes: Size, removed: Size, unchanged: Size }

// Places the `changed` files, which `reader` gives, as if they were one. So they share groups and
// batches.
fn place_files(
  edit store: Store,
  changed: [Listed],
  take reader: dataset.Reader,
  policy: Policy,
) -> Placement {
  claim if succeeds { store.is_spared_by(result.batch.changes) }
  claim identical(store.catalog, old store.catalog)
  claim if changed.is_empty() { Store.commit never called }

  block_size = store.layout.block_size
  count = changed.sum(file => file.size.ceil_div(block_size))
  placement = place(edit store, count, policy, (_, _, _) => reader.next_block(block_size))
  reader.finish()
  placement
}

// Whether `after` is `before`, with the `changed` files in place of all the tree's but those that
// are `unchanged`.
spec fn replaces_tree(
  tree: Tree,
  before: Map<Text, Entry>,
  after: Map<Text, Entry>,
  unchanged: Set<Text>,
  changed: [Listed],
) -> Bool {
  every name: Text {
    if name.starts_with(tree.prefix) and not unchanged.has(tree.path_of(name)) {
      after.has(name) == any file in changed { name == tree.prefix + file.path }
    } else {
      after.get(name) == before.get(name)
    }
  }
}

// Returns the store's list of files, with just the `unchanged` and the `changed` ones in the tree.
// `placed` has the blocks of those that changed, in order.
fn files_with_tree(
  store: Store,
  tree: Tree,
  unchanged: Set<Text>,
  changed: [Listed],
  take placed: Entry,
) -> Map<Text, Entry> {
  proved require every file in changed { not unchanged.has(file.path) }
  proved require every slot: Int {
    load(store.catalog.files, slot) + blocks_in(placed.extents, slot) <= 1
  }

  claim share_no_slot(result)
  claim replaces_tree(tree, store.catalog.files, result, unchanged, changed)

  var files = tree.removed_from(store.catalog.files, spared: unchanged)
  for at, file in reverse changed {
    invariant every slot: Int { load(files, slot) + blocks_in(placed.extents, slot) <= 1 }
    invariant replaces_tree(tree, store.catalog.files, files, unchanged, changed[at..])

    files[tree.prefix + file.path] = placed.split_off(file.size, store.layout.block_size)
  }

  files
}

// Even a tree that hasn't changed is committed again if that mends a bad copy of the catalog.
fn needs_commit(store: Store, changed: Size, removed: Size) -> Bool {
  changed > 0 or removed > 0 or not store.has_catalog_everywhere()
}

// A later removal or repair needs room for two more copies of the catalog. This update's journal
// and the old catalog make way for them, but one tree can make the catalog many times longer.
fn catalog_growth(store: Store, files: Map<Text, Entry>) -> Size {
  id = store.layout.store_id
  max(Catalog { files }.encode(id).size - store.catalog.encode(id).size, 0)
}

// Makes the files below `folder` the whole of the tree.
pub fn put_tree(edit store: Store, tree: Tree, folder: io.Folder, tell: fn(Damage)) -> TreeSummary {
  // Every other file is untouched.
  claim if succeeds {
    every other: Text {
      other.starts_with(tree.prefix)
        or store.catalog.files.get(other) == (old store).catalog.files.get(other)
    }
  }

  // The tree has each file that was listed, and no other.
  claim if succeeds {
    any dataset.list returned found {
      every name: Text {
        if name.starts_with(tree.prefix) {
          store.catalog.files.has(name) == any file in found { name == tree.prefix + file.path }
        }
      }
    }
  }

  // A file that was found unchanged keeps its slots. If all were, none left the tree and every
  // folder has the catalog, nothing is written.
  claim if succeeds {
    any compare.unchanged_paths returned same {
      every path in same {
        store.catalog.files.get(tree.prefix + path)
          == (old store).catalog.files.get(tree.prefix + path)
      }
    }
  }

  claim never uses files except [files.read, Store.commit, tell]
  claim if succeeds and result.removed == 0 {
    any dataset.list returned found {
      any compare.unchanged_paths returned same {
        if every file in found { same.has(file.path) } {
          not Store.commit called or Store.has_catalog_everywhere returned false
        }
      }
    }
  }

  // It ends with a new catalog, or has found the old one in every folder.
  claim if succeeds {
    Store.has_catalog_everywhere returned true
      or any Store.commit(_, _, named, _) returned _ { named is not none }
  }

  // New blocks go only where every block that stays has matched its checksum, under new parity.
  claim before Plan.change(chosen) { chosen.method is :recalculate }

  // No batch changes the list of files until the last file has been read and checked.
  claim before Store.commit(_, _, named, _) { named is none or dataset.Reader.finish returned _ }

  listed = dataset.list(folder)
  var audit = Audit(store)
  unchanged = compare.unchanged_paths(store, edit audit, tree, folder, listed, tell)
  changed = listed.filter(file => not unchanged.has(file.path))

  policy = Policy.checked(audit.bad_groups)
  reader = dataset.Reader(folder, listed, skipped: unchanged)
  var placement = place_files(edit store, changed, reader, policy)

  files = files_with_tree(store, tree, unchanged, changed, placement.entry)
  proof has_listed_files(tree, store.catalog.files, files, listed, unchanged, changed)
  removed = store.catalog.files.count((name, _) => not files.has(name))
  if needs_commit(store, changed.size, removed) {
    extra_room = catalog_growth(store, files)
    placement.commit(edit store, files, tell, extra_room)
  }

  bytes = listed.sum(file => file.size)
  TreeSummary { files: listed.size, bytes, removed, unchanged: unchanged.size }
}

pub fn remove_tree(edit store: Store, tree: Tree) {
  // The whole tree goes in one update, and every other file is untouched.
  claim Store.commit.calls.size <= 1
  claim if succeeds {
    every name: Text {
      store.catalog.files.get(name)
        == if name.starts_with(tree.prefix) { none } else { (old store).catalog.files.get(name) }
    }
  }

  files = tree.removed_from(store.catalog.files, spared: Set())
  if files.size == store.catalog.files.size { fail Refusal.no_such_tree(tree.name()) }
  store.commit([], files)
}
