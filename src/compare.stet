// Finding the files of a folder that the store already has. Their bytes are compared, since two
// different blocks can have the same checksum.
import io
import ./catalog { Entry }
import ./dataset { Listed }
import ./fetch { Fetched }
import ./store { Store }
import ./tree { Tree }

// Whether the block in this slot begins with the `size` bytes that `source` has from `at` on. A
// block that's lost matches nothing.
fn block_matches(
  store: Store,
  slot: Size,
  source: io.File,
  at: Size,
  size: Size,
  notice: fn(Size, Fetched),
) -> Bool {
  claim if succeeds {
    any fetch.block(_, asked) returned fetched {
      asked == slot and any io.File.read_exact(file, from, count) returned some(fresh) {
        file.name == source.name
          and from == at
          and count == size
          and result == (fetched.block is some(stored) and stored.starts_with(fresh))
      }
    }
  }

  fetched = fetch.block(store, slot)
  if not fetched.causes.is_empty() { notice(slot, fetched) }
  fresh = source.read_exact(at, size) else fail source.error(:changed)
  fetched.block is some(stored) and stored.starts_with(fresh)
}

// Whether this slot holds the file's block that begins at offset `at`.
spec fn is_block_at(entry: Entry, block_size: Int, slot: Int, at: Int) -> Bool {
  any number, extent in entry.extents {
    earlier = entry.extents[..number].sum(each => each.count)
    extent.has(slot) and at == (earlier + slot - extent.first) * block_size
  }
}

// Whether each byte before `end` is in a piece that matched its own block of the stored file.
spec fn has_matched(entry: Entry, block_size: Int, path: Str, end: Int) -> Bool {
  every offset in 0..end {
    any block_matches(_, slot, source, at, size, _) returned true {
      source.name == path and at <= offset < at + size and is_block_at(entry, block_size, slot, at)
    }
  }
}

fn file_matches(
  store: Store,
  entry: Entry,
  folder: io.Folder,
  file: Listed,
  notice: fn(Size, Fetched),
) -> Bool {
  // A file that differs in its size or in any byte is never taken for unchanged.
  claim if succeeds and result {
    entry.size == file.size
      and has_matched(entry, store.layout.block_size, folder.name_of(file.path), file.size)
  }

  if entry.size != file.size { return false }

  block_size = store.layout.block_size
  source = folder.open(file.path)
  var at: Size = 0
  for number, extent in entry.extents {
    invariant at == entry.extents[..number].sum(each => each.count) * block_size
    invariant has_matched(entry, block_size, source.name, min(at, file.size))

    for slot in extent.first..extent.first + extent.count {
      invariant at
        == (entry.extents[..number].sum(each => each.count) + slot - extent.first) * block_size

      size = min(block_size, file.size - at)
      if not block_matches(store, slot, source, at, size, notice) { return false }
      at += block_size
    }
  }

  at >= file.size
}

// Returns the paths of the listed files that the tree has with the same bytes. Each slot that's
// found to be bad is passed to `notice`.
pub fn unchanged_paths(
  store: Store,
  tree: Tree,
  folder: io.Folder,
  listed: [Listed],
  notice: fn(Size, Fetched),
) -> Set<Text> {
  claim never uses files except [files.read, notice]
  claim if succeeds {
    every path in result {
      store.catalog.files.has(tree.prefix + path) and any file in listed { file.path == path }
    }
  }

  claim if succeeds {
    every path in result {
      any file_matches(_, entry, _, file, _) returned true {
        file.path == path
          and listed.has(file)
          and store.catalog.files.get(tree.prefix + path) == entry
      }
    }
  }

  var paths = Set<Text>()
  for file in listed {
    entry = store.catalog.files.get(tree.prefix + file.path) else continue
    if file_matches(store, entry, folder, file, notice) { _ = paths.add(file.path) }
  }

  paths
}
