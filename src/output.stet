// Making the folder that a tree is fetched into. It isn't left to `file_trees.save_tree_with`,
// which refuses some names that a dataset may have.
import codec
import file_details
import io
import system { Setting }

// The limits in package.stet allow no name beside `name` but those that a save of it would use, so
// this has their form. The name is cut short to leave room for the rest.
fn temporary_name(name: Str) -> Text {
  start = system.decode_file_name(system.raw_name_bytes(name).first_items(222))
  ".{start}.{codec.hex(Random.bytes(8))}.saving~"
}

// Drops any slashes at the end, which would make it mean a folder that's already there.
pub fn path_of(out: Setting) -> Path {
  parts = out.split_settings("/")
  var path = parts[0]
  for at, piece in parts {
    if at > 0 and not piece.is_empty() { path = "{path}/{piece}" }
  }

  if path.is_empty() { "{out}" } else { "{path}" }
}

// Makes the folder `out`, with what `fill` puts in it. It appears complete or not at all.
pub fn make_folder<E>(out: Path, fill: fn(io.Folder) fails E) {
  // It gets its name only once it has been synced.
  claim before io.Folder.rename_new(_, _, _, _, _) { io.Folder.sync_tree returned _ }
  claim if succeeds { io.Folder.rename_new returned _ }

  if io.exists(out) { fail io.error(out, :exists) }
  file_details.with_parent(out, (parent, name) => {
    temporary = temporary_name(name)
    {
      parent.make_folders(temporary, durable: false)
      folder = parent.subfolder(temporary)
      fill(folder)
      folder.sync_tree()
      parent.rename_new(temporary, name)
    } catch e {
      parent.remove_tree(temporary) catch _ {}
      fail e
    }
  })
}

// Makes a new file below the folder, with the pieces that `fill` adds. A Folder refuses any path
// that would lead out of it.
pub fn add_file<E>(folder: io.Folder, path: Str, fill: fn(fn([u8]) fails io.Error) fails E) {
  claim never uses files except [
    io.Folder.make_folders,
    io.Folder.create_new,
    io.File.add,
    io.File.close,
    fill,
  ]
  claim before io.Folder.make_folders(top, _, _, _) { identical(top, folder) }
  claim before io.Folder.create_new(top, _, _, _, _) { identical(top, folder) }

  if path.cut_last('/') is (above, some(_)) { folder.make_folders(above, durable: false) }
  file = folder.create_new(path, replacing: none)
  fill(piece => file.add(piece))
  file.close()
}
