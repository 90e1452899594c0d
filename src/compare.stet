// Finding the files of a folder that the store already has. Their bytes are compared, since two
// different blocks can have the same checksum.
import io
import ./audit { Audit }
import ./catalog { Entry }
import ./dataset { Listed }
import ./report { Damage }
import ./store { Store }
import ./tree { Tree }

// Whether the block in this slot begins with the `size` bytes that `source` has from `at` on. A
// block whose group has any bad block matches nothing.
fn block_matches(
  edit audit: Audit,
  slot: Size,
  source: io.File,
  at: Size,
  size: Size,
  tell: fn(Damage),
) -> Bool {
  claim if succeeds {
    any Audit.block(_, asked, _) returned found {
      asked == slot and any io.File.read_exact(file, from, count) returned some(fresh) {
        file.name == source.name
          and from == at
          and count == size
          and result == (found is some(stored) and stored.starts_with(fresh))
      }
    }
  }

  found = audit.block(slot, tell)
  fresh = source.read_exact(at, size) else fail source.error(:changed)
  found is some(stored) and stored.starts_with(fresh)
}

// Whether this slot holds the file's block that begins at offset `at`.
spec fn is_block_at(entry: Entry, block_size: Int, slot: Int, at: Int) -> Bool {
  any number, extent in entry.extents {
    earlier = entry.extents[..number].sum(each => each.count)
    extent.has(slot) and at == (earlier + slot - extent.first) * block_size
  }
}

// Whether each byte before `end` is in a piece that matched its own block of the stored file.
spec fn has_matched(entry: Entry, block_size: Int, path: Str, end: Int) -> Bool {
  every offset in 0..end {
    any block_matches(_, slot, source, at, size, _) returned true {
      source.name == path and at <= offset < at + size and is_block_at(entry, block_size, slot, at)
    }
  }
}

fn file_matches(
  store: Store,
  edit audit: Audit,
  entry: Entry,
  folder: io.Folder,
  file: Listed,
  tell: fn(Damage),
) -> Bool {
  // A file that differs in its size or in any byte is never taken for unchanged.
  claim if succeeds and result {
    entry.size == file.size
      and has_matched(entry, store.layout.block_size, folder.name_of(file.path), file.size)
  }

  if entry.size != file.size { return false }

  block_size = store.layout.block_size
  source = folder.open(file.path)
  file.check_as_listed(source)
  var at: Size = 0
  for number, extent in entry.extents {
    invariant at == entry.extents[..number].sum(each => each.count) * block_size
    invariant has_matched(entry, block_size, source.name, min(at, file.size))

    for slot in extent.first..extent.first + extent.count {
      invariant at
        == (entry.extents[..number].sum(each => each.count) + slot - extent.first) * block_size

      size = min(block_size, file.size - at)
      if not block_matches(edit audit, slot, source, at, size, tell) { return false }
      at += block_size
    }
  }

  at >= file.size
}

fn first_slot(store: Store, name: Str) -> Size {
  store.catalog.files.get(name)?.extents.first()?.first else 0
}

// Returns the paths of the listed files that the tree has with the same bytes, and in groups that
// have no bad block.
pub fn unchanged_paths(
  store: Store,
  edit audit: Audit,
  tree: Tree,
  folder: io.Folder,
  listed: [Listed],
  tell: fn(Damage),
) -> Set<Text> {
  claim never uses files except [files.read, tell]
  claim if succeeds {
    every path in result {
      store.catalog.files.has(tree.prefix + path) and any file in listed { file.path == path }
    }
  }

  claim if succeeds {
    every path in result {
      any file_matches(_, _, entry, _, file, _) returned true {
        file.path == path
          and listed.has(file)
          and store.catalog.files.get(tree.prefix + path) == entry
      }
    }
  }

  // In the order of their slots, the small files that share a group need just one reading of it.
  in_order = listed.sorted_by(file => first_slot(store, tree.prefix + file.path))
  var paths = Set<Text>()
  for file in in_order {
    entry = store.catalog.files.get(tree.prefix + file.path) else continue
    if file_matches(store, edit audit, entry, folder, file, tell) { _ = paths.add(file.path) }
  }

  paths
}
