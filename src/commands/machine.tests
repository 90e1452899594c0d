// Helpers for the tests in this folder, which run the real main on a simulated machine.
import file_details
import io
import server/scenarios { CommandResult, main_host, read_file_bytes, run_command, write_file }
import ../fixture { refill }
import ../main as program

// The machine has one drive, and no store yet.
pub fn with_machine(scene: fn()) { scenarios.run(program.main, autostart: false, scene) }

// Makes an empty store with blocks of four bytes, and each folder on a drive of its own.
pub fn with_store(scene: fn()) {
  with_machine(() => {
    for folder in ["a", "b", "c", "p"] {
      on_host(() => io.make_folders("./{folder}"))
      main_host().edit_disk(disk => disk.mount(folder))
    }

    expect parity("init --block-size 4") == CommandResult {}
    scene()
  })
}

// Runs a command on the store whose data is in a, b and c, and whose parity is in p.
pub fn parity(command: Str) -> CommandResult { run_command("-f a -f b -f c -f p {command}") }

// Runs a command on a store of just a and p, whose parity is a copy of its data.
pub fn mirror(command: Str) -> CommandResult { run_command("-f a -f p {command}") }

pub fn store_text(name: Str, text: Str) -> Text {
  write_file("in", text)
  run = parity("put {name} in")
  expect run.exit_code == 0 and run.stderr == ""
  run.stdout
}

pub fn mirror_text(name: Str, text: Str) {
  write_file("in", text)
  expect mirror("put {name} in").exit_code == 0
}

// Seven blocks, so two full groups and one more block.
pub const alphabet = "abcdefghijklmnopqrstuvwxyz"

// Runs a function on the simulated machine's disk.
pub fn on_host<T: Owned, E>(act: fn() -> T fails E) -> T { main_host().run_function(() => act()) }

pub fn contents(path: Str) -> List<u8> { read_file_bytes(path) else panic("no such file") }

pub fn write_files(files: [(Text, Text)]) {
  for (path, text) in files { write_file(path, text) }
}

// Every file below a folder, by its path within it.
pub fn files_below(folder: Str) -> Map<Text, Text> {
  var found = Map<Text, Text>()
  for path, bytes in whole_disk().0 {
    if path.strip_prefix("{folder}/") is some(below) { found[below] = bytes.utf8_lossy() }
  }

  found
}

pub fn whole_disk() -> (Map<Text, List<u8>>, Map<Text, Bool>) {
  main_host().edit_disk(disk => (copy disk.files, copy disk.folders))
}

pub fn link(name: Path, target: Path) { on_host(() => file_details.make_symlink(target, name)) }

pub fn lose(folder: Str) { on_host(() => io.remove_tree("./{folder}")) }

pub fn replace_with_empty(folder: Str) { on_host(() => refill(folder, [])) }

pub fn flip_byte(path: Str, at: Int) {
  var bytes = contents(path)
  bytes[at] ^= 1
  write_file(path, bytes)
}

pub fn deny(paths: List<Text>) {
  main_host().edit_disk(disk => { disk.denied = paths })
}

pub const sound = CommandResult { stdout: "0 rebuildable, 0 lost\n" }

pub fn refused(message: Str) -> CommandResult {
  CommandResult { exit_code: 2, stderr: "parity: {message}\n" }
}

pub fn refused_as_bad_path(name: Str) -> CommandResult {
  refused("{name} can't be made in a folder, since a part of its path is empty, . or ..")
}

pub fn committed(
  name: Str,
  files: Int,
  bytes: Int,
  removed: Int,
  unchanged: Int = 0,
) -> CommandResult {
  counts = "files: {files}, bytes: {bytes}, removed: {removed}, unchanged: {unchanged}"
  CommandResult { stdout: "committed {name} ({counts})\n" }
}

pub fn same_drive(one: Str, other: Str) -> Text {
  "parity: {one} and {other} are on the same drive, so one failure could take both\n"
}

pub fn bad_block_warning(group: Int, cause: Str) -> Text {
  "parity: group {group} had a bad block ({cause}): run repair\n"
}

pub fn expect_unchanged_by(command: Str, outcome: CommandResult) {
  before = whole_disk()
  expect parity(command) == outcome
  expect whole_disk() == before
}

const commands_on_new: List<Text> = [
  "put new in", "write new 0 in", "remove new", "get new", "get new out", "list", "check", "repair",
  "put-tree new d", "get-tree new out", "remove-tree new", "list new",
]

// Runs every command but `init`.
pub fn expect_all_refused(folders: Str, refusal: CommandResult) {
  write_files([("in", "1"), ("d/in", "1")])
  before = whole_disk()
  for command in commands_on_new {
    expect run_command("{folders} {command}") == refusal
    expect whole_disk() == before
  }
}
