// Helpers for tests that use a store on a fake disk, and compare it with a plain Map.
import io
import ./fetch
import ./repair as repairs
import ./report { Finding }
import ./scrub
import ./store { Store }
import ./tree { Tree }
import ./update

pub type Files = Map<Text, List<u8>>

pub type Command =
  | put(name: Text, List<u8>)
  | write(name: Text, at: Size, List<u8>)
  | remove(name: Text)
  | put_tree(name: Text, List<(Text, List<u8>)>)
  | remove_tree(name: Text)

pub fn paths_of(folders: [Text]) -> List<Path> {
  var paths = List<Path>()
  for folder in folders { paths.push("./{folder}") }
  paths
}

pub fn folder_names(count: Size, prefix: Str = "f") -> List<Text> {
  List.filled_by(count, position => "{prefix}{position}")
}

// The same folders, with another in place of one.
pub fn swapped(folders: [Text], position: Int, other: Str) -> List<Text> {
  var changed = copy folders
  changed[position] = other
  changed
}

// The name and the bytes of each file that's directly in a folder.
pub fn files_in(folder: Str) -> List<(Text, List<u8>)> {
  io.list_names("./{folder}").map(name => (name, io.read("./{folder}/{name}")))
}

// Makes a folder that has just these files, in place of any that's there.
pub fn refill(folder: Str, files: [(Text, List<u8>)]) {
  io.remove_tree("./{folder}")
  io.make_folders("./{folder}")
  for (name, bytes) in files { io.save("./{folder}/{name}", bytes) }
}

pub fn copy_folder(from: Str, to: Str) { refill(to, files_in(from)) }

fn source(bytes: [u8]) -> io.File {
  io.save("in", bytes, durable: false)
  io.open("in")
}

fn source_folder(files: [(Text, List<u8>)]) -> io.Folder {
  io.remove_tree("dataset", durable: false)
  folder = io.Folder.open_or_create("dataset")
  for (path, bytes) in files { folder.create_new(path, replacing: none).add(bytes) }
  folder
}

pub fn run(folders: [Text], command: Command) {
  var store = Store.open_to_update(paths_of(folders))
  match command {
    :put(name, bytes) => _ = update.put(edit store, name, source(bytes), _ => {})
    :write(name, at, bytes) => _ = update.write(edit store, name, at, source(bytes), _ => {})
    :remove(name) => update.remove(edit store, name)
    :put_tree(name, files) =>
      _ = update.put_tree(edit store, Tree(name), source_folder(files), _ => {})
    :remove_tree(name) => update.remove_tree(edit store, Tree(name))
  }
}

// What a command should do, or none if it should be refused.
pub fn model(take files: Files, command: Command) -> Files? {
  match command {
    :put(name, bytes) => files[name] = bytes
    :remove(name) => _ = try files.swap_remove(name)
    :put_tree(name, stored) => {
      if stored.is_empty() { return none }
      files.retain((other, _) => not other.starts_with("{name}/"))
      for (path, bytes) in stored { files["{name}/{path}"] = bytes }
    }
    :remove_tree(name) => {
      if not files.any((other, _) => other.starts_with("{name}/")) { return none }
      files.retain((other, _) => not other.starts_with("{name}/"))
    }
    :write(name, at, bytes) => {
      edit file = try files.get(name)
      if at > file.size { return none }
      for offset, byte in bytes {
        if at + offset < file.size { file[at + offset] = byte } else { file.push(byte) }
      }
    }
  }

  files
}

// Every file that's listed, with its bytes if none of them is lost.
pub fn read_back(folders: [Text]) -> Map<Text, List<u8>?> {
  store = Store.open(paths_of(folders), :reading)
  var files = Map<Text, List<u8>?>()
  for name, _ in store.catalog.files {
    var bytes = List<u8>()
    lost = fetch.file(store, name, _ => {}, piece => bytes.extend(piece.bytes))
    files[name] = if lost == 0 { some(bytes) } else { none }
  }

  files
}

// Every file whose name has this prefix, which has to be whole.
pub fn read_all(folders: [Text], prefix: Str = "") -> Files {
  var files: Files = Map()
  for name, bytes in read_back(folders) {
    if name.starts_with(prefix) { files[name] = bytes else panic("{name} has lost bytes") }
  }

  files
}

// The files are one of the `allowed` sets, with all of the folders and without any one of them.
pub fn expect_protected(folders: [Text], allowed: [Files]) {
  expect allowed.has(read_all(folders))
  for position in 0..folders.size {
    expect allowed.has(read_all(swapped(folders, position, "nowhere")))
  }
}

pub fn check(folders: [Text]) -> List<Finding> {
  store = Store.open(paths_of(folders), :reading)
  var findings = List<Finding>()
  scrub.check(store, finding => findings.push(finding))
  findings
}

pub fn run_repair(folders: [Text], tell: fn(Finding)) {
  var store = Store.open(paths_of(folders), :writing)
  repairs.run(edit store, tell)
}

// Adds each line to `listed` as it's told. Also expects the repair to do just what a check said
// that it would.
pub fn repair_listing(folders: [Text], edit listed: List<Text>) {
  foreseen = check(folders).map(
    finding => finding.line().replace("rebuildable", "rebuilt").replace("discardable", "discarded")
  )
  run_repair(folders, finding => listed.push(finding.line()))
  expect listed == foreseen
}

pub fn repair(folders: [Text]) -> List<Text> {
  var listed = List<Text>()
  repair_listing(folders, edit listed)
  listed
}
