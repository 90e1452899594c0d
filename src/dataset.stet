// Reading the folder that a tree is stored from. It follows no link below that folder, and has one
// file open at a time.
import io
import system { FileTime }
import ./parity { Block }
import ./refusal { Refusal }
import ./tree { Name }

// A file as it was when the folder was listed. `path` is its path within the folder.
pub data Listed { path: Text, size: Size, modified: FileTime }

// Fails if there's more in the file than its size says, as in /proc.
pub fn check_size(source: io.File, size: Size) {
  if source.read_exact(size, 1) is not none { fail Refusal.wrong_size(source.name) }
}

// The file is opened now, so that one that can't be stored is refused before any is written.
fn describe(folder: io.Folder, path: Str) -> Listed {
  if Name.of(path) is none { fail Refusal.bad_name(folder.name_of(path)) }
  source = folder.open(path)
  modified = source.stat().modified
  size = source.size()
  check_size(source, size)
  Listed { path, size, modified }
}

// Returns every file below the folder, in the order of their paths, and fails if there's none. It
// isn't `walk`, which passes over whatever vanishes while it looks.
pub fn list(folder: io.Folder) -> List<Listed> {
  var files = List<Listed>(), paths = folder.list_names()
  while paths.pop() is some(path) {
    stat = folder.stat(path) else fail folder.error(path, :missing)
    match stat.kind {
      :file => files.push(describe(folder, path))
      :folder => for name in folder.list_names(path) { paths.push("{path}/{name}") }
      else => fail Refusal.special_file(folder.name_of(path))
    }
  }

  if files.is_empty() { fail Refusal.no_files(folder.name) }
  files.sort_by(file => file.path[..])
  files
}

// Gives the blocks of each file in turn. It gives none for the paths that are `skipped`, but checks
// those files like the rest. `source` is `files[index]`, which is read up to `at`.
pub type Reader {
  folder: read io.Folder,
  files: [Listed],
  skipped: read Set<Text>,
  source: io.File,
  index: Size = 0,
  at: Size = 0,
}

pub fn Reader.new(folder: io.Folder, files: [Listed], skipped: Set<Text>) -> Reader {
  require not files.is_empty()

  Reader { folder, files, skipped, source: folder.open(files[0].path) }
}

fn Reader.check_unchanged(self) {
  listed = @files[@index]
  stat = @source.stat()
  if stat.size != listed.size or stat.modified != listed.modified { fail @source.error(:changed) }
}

fn Reader.next_file(edit self) {
  @check_unchanged()
  @index += 1
  @source = @folder.open(@files[@index].path)
  @at = 0
}

// Each file's last block is padded with zeros.
pub fn Reader.next_block(edit self, block_size: Size) -> Block {
  while @at == @files[@index].size or @skipped.has(@files[@index].path) { @next_file() }
  size = min(block_size, @files[@index].size - @at)
  var block = @source.read_exact(@at, size) else fail @source.error(:changed)
  @at += size
  block.grow_to(block_size, 0)
  block
}

// Checks the file that gave the last block, and the empty or skipped ones after it.
pub fn Reader.finish(edit self) {
  while @index + 1 < @files.size { @next_file() }
  @check_unchanged()
}
