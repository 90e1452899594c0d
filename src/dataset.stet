// Reading the folder that a tree is stored from. It follows no link below that folder, and has one
// file open at a time.
import file_details
import io
import system { FileTime, Stat }
import ./parity { Block }
import ./refusal { Refusal }
import ./tree { Name }

// A file as it was when the folder was listed. `path` is its path within the folder.
pub data Listed { path: Text, size: Size, stat: Stat }

// Fails if the file has changed, or if it's another one that has been moved to its name.
pub fn Listed.check_as_listed(self, source: io.File) {
  if source.stat() != @stat { fail source.error(:changed) }
}

// Fails if there's more in the file than its size says, as in /proc.
pub fn check_size(source: io.File, size: Size) {
  if source.read_exact(size, 1) is not none { fail Refusal.wrong_size(source.name) }
}

// The file is opened now, so that one that can't be stored is refused before any is written.
fn describe(folder: io.Folder, path: Str) -> Listed {
  if Name.of(path) is none { fail Refusal.bad_name(folder.name_of(path)) }
  source = folder.open(path)
  stat = source.stat()
  size = source.size()
  check_size(source, size)
  Listed { path, size, stat }
}

// What shows whether a folder has gained or lost a name. No program can put the time `changed`
// back, but it may not move within a tick of the drive's clock, so the names count too.
data Look { path: Text, inode: Int, changed: FileTime, names: List<Text> }

// The time is read first, so that it's from before any change that the names miss.
fn look_at(folder: io.Folder, path: Str) -> Look {
  details = file_details.metadata_in(folder, path) else fail folder.error(path, :missing)
  Look { path, inode: details.inode, changed: details.changed, names: folder.list_names(path) }
}

// Returns every file below the folder, in the order of their paths, and fails if there's none. It
// isn't `walk`, which passes over whatever vanishes while it looks.
pub fn list(folder: io.Folder) -> List<Listed> {
  var files = List<Listed>(), looks: List<Look> = [look_at(folder, "")]
  var paths = copy looks[0].names
  while paths.pop() is some(path) {
    stat = folder.stat(path) else fail folder.error(path, :missing)
    match stat.kind {
      :file => files.push(describe(folder, path))
      :folder => {
        look = look_at(folder, path)
        for name in look.names { paths.push("{path}/{name}") }
        looks.push(look)
      }
      else => fail Refusal.special_file(folder.name_of(path))
    }
  }

  // A file that moved from a folder that was yet to be listed to one that had been is in neither
  // list. But if no folder has changed by now, the lists were all true at once.
  for look in looks {
    if look_at(folder, look.path) != look { fail folder.error(look.path, :changed) }
  }

  if files.is_empty() { fail Refusal.no_files(folder.name) }
  files.sort_by(file => file.path[..])
  files
}

// Gives the blocks of each file in turn. It gives none for the paths that are `skipped`, but checks
// those files like the rest. `source` is `files[index]`, which is read up to `at`.
pub type Reader {
  folder: read io.Folder,
  files: [Listed],
  skipped: read Set<Text>,
  source: io.File,
  index: Size = 0,
  at: Size = 0,
}

pub fn Reader.new(folder: io.Folder, files: [Listed], skipped: Set<Text>) -> Reader {
  require not files.is_empty()

  Reader { folder, files, skipped, source: folder.open(files[0].path) }
}

fn Reader.check_as_listed(self) { @files[@index].check_as_listed(@source) }

fn Reader.next_file(edit self) {
  @check_as_listed()
  @index += 1
  @source = @folder.open(@files[@index].path)
  @at = 0
}

// Each file's last block is padded with zeros.
pub fn Reader.next_block(edit self, block_size: Size) -> Block {
  while @at == @files[@index].size or @skipped.has(@files[@index].path) { @next_file() }
  size = min(block_size, @files[@index].size - @at)
  var block = @source.read_exact(@at, size) else fail @source.error(:changed)
  @at += size
  block.grow_to(block_size, 0)
  block
}

// Checks the file that gave the last block, and the empty or skipped ones after it.
pub fn Reader.finish(edit self) {
  while @index + 1 < @files.size { @next_file() }
  @check_as_listed()
}
