// Helpers that leave the sample store in a state to recover from, and judge the recovery.
import io
import system { FakeDisk }
import ../fixture {
  Command, Files, check, expect_protected, paths_of, read_all, read_back, repair, swapped,
}
import ../refusal { Refusal }
import ../sample { folders }
import ../store { Store }
import ./accidents { at_each_step }

with Fs, Disk, FileInfo, FileControl = FakeDisk.new()

pub const commands: List<Command> = [
  :put("x", [10, 11, 12, 13, 14, 15, 16, 17, 18, 19, 20]),
  :write("x", 1, [21]),
  :remove("x"),
]

// Returns the disk as a kill leaves it once the command is journaled in this many folders.
pub fn killed_with_journals(command: Command, count: Int) -> FakeDisk {
  for left in at_each_step(:update(folders, command), [:kill]) {
    if folders.count(folder => left.disk.files.has("{folder}/journal")) == count {
      return take left.disk
    }
  }

  panic("the command wasn't journaled")
}

// An unmounted drive leaves an empty folder in its place.
pub fn unmount(folder: Str) {
  io.rename("./{folder}", "./{folder}.drive")
  io.make_folders("./{folder}")
}

pub fn mount(folder: Str) {
  io.remove_tree("./{folder}")
  io.rename("./{folder}.drive", "./{folder}")
}

// What comes back without one of the folders, which is nothing if the rest are refused.
pub fn read_without(lost: Int) -> Map<Text, List<u8>?> {
  read_back(swapped(folders, lost, "nowhere")) catch Refusal(_) { Map() }
}

// With any one folder gone, the files can be read, and a repair protects them again.
pub fn expect_recovery(lost: Int, allowed: [Files]) {
  survivors = swapped(folders, lost, "new")
  seen = read_all(survivors)
  expect allowed.has(seen)

  io.make_folders("new")
  _ = repair(survivors)
  expect check(survivors).is_empty()
  expect_protected(survivors, [seen])
}

// A folder that's only partly repaired mustn't pass for a good one, or updates would count on it.
pub fn expect_protected_or_refused(files: Files) {
  with Fs, Disk, FileInfo, FileControl = Disk.at_snapshot() {
    _ = Store.open_to_update(paths_of(folders)) catch Refusal.needs_repair(_) { return }
    expect_protected(folders, [files])
  }
}
