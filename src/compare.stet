// Finding the files of a folder that the store already has. Their bytes are compared, since two
// different blocks can have the same checksum.
import io
import ./catalog { Entry }
import ./dataset { Listed }
import ./fetch { Fetched }
import ./store { Store }
import ./tree { Tree }

// Whether the block in this slot begins with the `size` bytes that `source` has from `at` on. A
// block that's lost matches nothing.
fn block_matches(
  store: Store,
  slot: Size,
  source: io.File,
  at: Size,
  size: Size,
  notice: fn(Size, Fetched),
) -> Bool {
  fetched = fetch.block(store, slot)
  if not fetched.causes.is_empty() { notice(slot, fetched) }
  fresh = source.read_exact(at, size) else fail source.error(:changed)
  fetched.block is some(stored) and stored[..size] == fresh
}

fn file_matches(
  store: Store,
  entry: Entry,
  folder: io.Folder,
  file: Listed,
  notice: fn(Size, Fetched),
) -> Bool {
  if entry.size != file.size { return false }

  source = folder.open(file.path)
  var at: Size = 0
  for extent in entry.extents {
    for slot in extent.first..extent.first + extent.count {
      size = min(store.layout.block_size, file.size - at)
      if not block_matches(store, slot, source, at, size, notice) { return false }
      at += size
    }
  }

  at == file.size
}

// Returns the paths of the listed files that the tree has with the same bytes. Each slot that's
// found to be bad is passed to `notice`.
pub fn unchanged_paths(
  store: Store,
  tree: Tree,
  folder: io.Folder,
  listed: [Listed],
  notice: fn(Size, Fetched),
) -> Set<Text> {
  var paths = Set<Text>()
  for file in listed {
    entry = store.catalog.files.get(tree.prefix + file.path) else continue
    if file_matches(store, entry, folder, file, notice) { _ = paths.add(file.path) }
  }

  paths
}
