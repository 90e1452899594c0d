// One of a store's folders, and the files in it:
//
//   label       which store this is, and the last update that the folder took part in
//   catalog.N   the list of files, as update N left it
//   blocks      this folder's block of each group. In the parity folder it's named parity
//   checksums   a row for each group, with the checksums of all of its blocks
//   journal     the update that's under way, in two of the folders
//
// The blocks and the checksums are written in place. The others are replaced whole.
import io
import system
import ./group { Fault }
import ./label { Label }

const label_name = "label"
const catalog_prefix = "catalog."
const journal_name = "journal"

pub type Access = reading | writing
pub type Part = blocks | checksums

// A folder or a file that's open, or else the error that each call on it fails with.
type Handle<T> = open(T) | failed(io.Error)

fn Handle.get(self) -> read T {
  match self {
    :open(opened) => opened
    :failed(error) => fail error
  }
}

// `first_size` is the size that the file had when the folder was opened. One that's missing, or
// couldn't be opened, leaves the rest of the folder in use.
data PartFile { file: Handle<io.File>, first_size: Size = 0 }

type Opened { folder: io.Folder, lock: io.Lock, parts: [PartFile; 2] }

pub type Drive { pub readonly name: Text, holds_parity: Bool, handle: Handle<Opened> }

table file_name(part: Part, holds_parity: Bool) -> Str {
  :blocks    | true  => "parity"
  :blocks    | false => "blocks"
  :checksums | _     => "checksums"
}

fn open_part(folder: io.Folder, name: Str) -> PartFile {
  {
    file = folder.open(name)
    PartFile { first_size: file.size(), file: :open(file) }
  } catch e {
    PartFile { file: :failed(e) }
  }
}

// Opens and locks the folder. Readers share the lock, and a writer waits to have it alone.
pub fn Drive.open(path: Path, holds_parity: Bool, access: Access) -> Drive {
  folder = match access {
    :reading => io.Folder.open_to_read(path)
    :writing => io.Folder.open_to_edit(path)
  }

  lock = folder.lock(shared: access is :reading)
  blocks = open_part(folder, file_name(:blocks, holds_parity))
  checksums = open_part(folder, file_name(:checksums, holds_parity))
  opened = Opened { folder, lock, parts: [blocks, checksums] }
  Drive { name: path.display(), holds_parity, handle: :open(opened) }
}

pub fn Drive.unavailable(path: Path, holds_parity: Bool, take reason: io.Error) -> Drive {
  Drive { name: path.display(), holds_parity, handle: :failed(reason) }
}

fn Drive.opened(self) -> read Opened { @handle.get() }

// Opens the blocks and the checksums for writing, and creates them if they're missing.
pub fn Drive.allow_writes(edit self) {
  blocks = @opened().folder.open_to_write(file_name(:blocks, @holds_parity))
  checksums = @opened().folder.open_to_write(file_name(:checksums, @holds_parity))
  if edit @handle is :open(opened) {
    opened.parts[Int(Part.blocks)].file = :open(blocks)
    opened.parts[Int(Part.checksums)].file = :open(checksums)
  }
}

pub fn Drive.folder_fault(self) -> Fault? {
  if @handle is :failed(error) { Fault.of(error) } else { none }
}

// Why the folder couldn't be opened, or else a part that it has.
pub fn Drive.unavailability(self) -> io.Error? {
  opened = @opened() catch e { return e }
  for each in opened.parts {
    if each.file is :failed(error) and error.reason is not :missing { return error }
  }

  none
}

// The top folder of an ext4 drive always has lost+found, and a killed save leaves a hidden file.
fn Drive.visible_names(self) -> List<Text> {
  @opened().folder.list_names().filter(name => name != "lost+found" and not name.starts_with("."))
}

pub fn Drive.is_empty(self) -> Bool { @visible_names().is_empty() }

fn Drive.is_own_name(self, name: Str) -> Bool {
  name == label_name
    or name == journal_name
    or is_catalog_name(name)
    or Part.all.any(part => name == file_name(part, @holds_parity))
}

pub fn Drive.has_other_files(self) -> Bool { @visible_names().any(name => not @is_own_name(name)) }

fn Drive.read_if_present(self, name: Str) -> List<u8>? {
  folder = @opened().folder
  some(folder.read(name)) catch io.Error { reason: :missing, .. } { none }
}

pub fn Drive.read_label(self) -> List<u8>? { @read_if_present(label_name) }

pub fn Drive.save_label(self, label: Label) { @opened().folder.save(label_name, label.encode()) }

fn catalog_number(name: Str) -> u64? { name.strip_prefix(catalog_prefix)?.to_u64() }

fn is_catalog_name(name: Str) -> Bool { catalog_number(name) is not none }

fn catalog_name(generation: Size) -> Text { "{catalog_prefix}{generation}" }

// The generations that the names of this folder's catalogs give.
pub fn Drive.catalog_generations(self) -> List<Size> {
  @visible_names().filter_map(name => Size.of(try catalog_number(name)))
}

pub fn Drive.read_catalog(self, generation: Size) -> List<u8>? {
  @read_if_present(catalog_name(generation))
}

pub fn Drive.save_catalog(self, generation: Size, record: [u8]) {
  @opened().folder.save(catalog_name(generation), record)
}

pub fn Drive.remove_catalogs_except(self, generation: Size) {
  folder = @opened().folder
  for name in folder.list_names() {
    if is_catalog_name(name) and name != catalog_name(generation) {
      folder.remove(name, durable: false)
    }
  }
}

pub fn Drive.read_journal(self) -> List<u8>? { @read_if_present(journal_name) }

// A copy that's already here is kept, since a full drive may have no room to replace it.
pub fn Drive.save_journal(self, record: [u8]) {
  claim if succeeds {
    io.Folder.save(path: journal_name, data: record, durable: true) returned _
      or (Drive.read_journal returned some(record) and io.Folder.sync returned _)
  }

  folder = @opened().folder
  if @read_journal() is some(saved) and saved == record {
    folder.sync()
  } else {
    folder.save(journal_name, record)
  }
}

pub fn Drive.remove_journal(self) { @opened().folder.remove(journal_name) }

fn Drive.file(self, part: Part) -> read io.File { @opened().parts[Int(part)].file.get() }

// Fails with `missing` if the file ends first.
pub fn Drive.read(self, part: Part, at: Size, size: Size) -> List<u8> {
  file = @file(part)
  file.read_exact(at, size) else fail file.error(:missing)
}

// Whether the file ended before `end` when it was opened, however it has grown since.
pub fn Drive.lacked(self, part: Part, end: Size) -> Bool {
  @handle is :open(opened) and opened.parts[Int(part)].first_size < end
}

pub fn Drive.size(self, part: Part) -> Size {
  @file(part).size() catch io.Error { reason: :missing, .. } { 0 }
}

pub fn Drive.sizes(self) -> List<Size> { Part.all.map(part => @size(part)) }

pub fn Drive.grow_to(self, part: Part, size: Size) {
  claim before io.File.resize(_, to) { last Drive.size(_, part) returned had and had < to }

  if @size(part) < size { @file(part).resize(size) }
}

pub fn Drive.overwrite(self, part: Part, at: Size, bytes: [u8]) {
  claim before io.File.write_at(_, offset, written) { offset == at and written == bytes }

  @file(part).write_at(at, bytes)
}

pub fn Drive.shrink_to(self, part: Part, size: Size) {
  claim before io.File.resize(_, to) { to == size }

  if @size(part) > size { @file(part).resize(size) }
}

// Allocates space now, so that writing there can't find the drive full.
pub fn Drive.reserve(self, part: Part, from: Size, to: Size) {
  file = @file(part)
  if Disk.reserve(file.handle, from, to - from) is :failed(reason) and reason is not :unsupported {
    fail file.error(reason)
  }
}

pub fn Drive.require_room(self, size: Size) {
  folder = @opened().folder
  if Disk.free_space(folder.handle) is :ok(free) and free < size { fail folder.error("", :full) }
}

// `synced_size` is the size that the file had before the writes. After a failed sync, the space
// that it gained can stay lost even when it's written again, unless it's cut off first.
pub fn Drive.sync(self, part: Part, synced_size: Size) {
  claim if succeeds { io.File.sync returned _ }
  claim before Disk.truncate_and_reopen(_, size) { size == synced_size and io.File.sync failed }

  file = @file(part)
  file.sync() catch e {
    _ = Disk.truncate_and_reopen(file.handle, synced_size)
    fail e
  }
}
