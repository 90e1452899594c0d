// Stops each kind of update at each of its changes to the disk, and then takes away a folder.
import io
import system { FakeDisk }
import ../fixture {
  Command, Files, expect_protected, files_in, model, paths_of, read_all, refill, repair, run,
}
import ../sample { folders, set_up }
import ../store { Store }
import ./accidents { Accident, at_each_step, each_accident }
import ./recovery { commands, expect_recovery, killed_with_journals, read_without }

with Fs, Disk, FileInfo, FileControl = FakeDisk.new()

const mirror: List<Text> = ["a", "p"]

// The new tree takes two batches. It replaces a file, adds two, drops one and leaves one alone.
const tree_commands: List<Command> = [
  :put_tree("ds", [
    ("a", [30; 5]),
    ("empty", []),
    ("new", [31, 32, 33, 34, 35, 36, 37]),
    ("same", [26]),
  ]),
  :remove_tree("ds"),
]

fn set_up_tree() -> Files {
  _ = set_up()
  run(folders, :put_tree("ds", [("a", [22, 23, 24]), ("dropped", [25]), ("same", [26])]))
  read_all(folders)
}

fn expect_recovery_at_each_step(before: Files, command: Command, accident: Accident, lost: Int) {
  after = model(before, command) else panic("the command is valid")
  for left in at_each_step(:update(folders, command), [accident]) {
    expect left.was_reached or left.steps > 30
    with Fs, Disk, FileInfo, FileControl = take left.disk {
      expect_recovery(lost, if left.has_succeeded { [after] } else { [before, after] })
    }
  }
}

// The disks that an accident can leave while the command's first batch is journaled in the mirror's
// parity folder.
fn stopped_in_first_batch(command: Command, accident: Accident) -> List<FakeDisk> {
  first = Store.open(paths_of(mirror), :reading).next_generation()
  var disks = List<FakeDisk>()
  for left in at_each_step(:update(mirror, command), [accident]) {
    var disk = take left.disk, pending: Size? = none
    with Fs, Disk, FileInfo, FileControl = edit disk {
      pending = Store.open(paths_of(["nowhere", "p"]), :reading).pending?.version.generation
    }

    if pending == first { disks.push(disk) }
  }

  expect not disks.is_empty()
  disks
}

test "an accident at any point of an update, and the loss of any folder" {
  set_time_limit(300s)
  expect_recovery_at_each_step(set_up(), commands[each(0..3)], each_accident(), each(0..4))
}

test "an accident at any point of a tree's update, and the loss of any folder" {
  set_time_limit(300s)
  command = tree_commands[each(0..2)]
  expect_recovery_at_each_step(set_up_tree(), command, each_accident(), each(0..4))
}

// The second run may find every file unchanged, when just one journal says so.
test "a tree that's put again after an accident survives a power cut and the loss of any folder" {
  set_time_limit(300s)
  accident = each_accident()
  command = tree_commands[0]
  after = model(set_up_tree(), command) else panic("the command is valid")
  for left in at_each_step(:update(folders, command), [accident]) {
    with Fs, Disk, FileInfo, FileControl = take left.disk {
      run(folders, command)
      Disk.restart(0)
      expect_protected(folders, [after])
    }
  }
}

test "an update that a disk error stopped survives the loss of any folder, with no repair first" {
  command = commands[each(0..3)]
  before = set_up()
  after = model(before, command) else panic("the command is valid")
  for left in at_each_step(:update(folders, command), [:disk_error]) {
    with Fs, Disk, FileInfo, FileControl = take left.disk {
      expect_protected(folders, if left.has_succeeded { [after] } else { [before, after] })
    }
  }
}

test "an update is finished from one journal if the other is damaged" {
  after = model(set_up(), commands[1]) else panic("the command is valid")
  with Fs, Disk, FileInfo, FileControl = killed_with_journals(commands[1], 2) {
    holder = folders.filter(folder => Fs.files.has("{folder}/journal"))[each(0, 1)]
    io.save("./{holder}/journal", io.read("./{holder}/journal")[1..])
    expect repair(folders) == ["discarded journal (./{holder}: corrupt)"]
    expect_protected(folders, [after])
  }
}

// A folder's catalog can be ahead of the other folders' labels, but not of their journals.
test "a kill doesn't get a folder refused for its damaged label" {
  set_time_limit(120s)
  before = set_up()
  after = model(before, commands[1]) else panic("the command is valid")
  damaged = folders[each(0..4)]
  for left in at_each_step(:update(folders, commands[1]), [:kill]) {
    with Fs, Disk, FileInfo, FileControl = take left.disk {
      io.save("./{damaged}/label", "junk")
      _ = repair(folders)
      expect [before, after].has(read_all(folders))
    }
  }
}

test "after a kill and a loss, a file that can't be read costs just what a damaged one does" {
  set_time_limit(300s)
  _ = set_up()
  lost = each(0..4)
  for left in at_each_step(:update(folders, commands[1]), [:kill], stride: 5) {
    with Fs, Disk, FileInfo, FileControl = take left.disk {
      for path in Fs.files.keys() {
        if path == "in" or path.starts_with("{folders[lost]}/") { continue }
        Fs.denied = [path]
        if_unreadable = read_without(lost)
        Fs.denied = []

        saved = replace(edit Fs.files[path], copy "junk".bytes)
        expect if_unreadable == read_without(lost)
        Fs.files[path] = saved
      }
    }
  }
}

test "a repair doesn't list the checksums of a batch that no file uses" {
  Store.create(paths_of(mirror), 1, 120)  // A batch is three groups.
  for disk in stopped_in_first_batch(:put("y", [7; 5]), each(:kill, :power_cut)) {
    with Fs, Disk, FileInfo, FileControl = disk.at_snapshot() {
      refill("a", [])
      expect repair(mirror) == ["rebuilt label (./a: missing)"]
    }
  }
}

test "a missing block is listed as such after the journal has lengthened its file" {
  Store.create(paths_of(mirror), 1, 120)
  empty = files_in("a")
  run(mirror, :put("x", [each(0, 1)]))
  for disk in stopped_in_first_batch(:put("z", [2]), each(:kill, :torn_power_cut)) {
    with Fs, Disk, FileInfo, FileControl = disk.at_snapshot() {
      refill("a", empty)
      expect repair(mirror).has("rebuilt bytes 0-0 of x (./a: missing)")
    }
  }
}

test "a repair finishes a store that was only partly made" {
  Store.create(paths_of(folders), 2, 100)
  for folder in folders[1..] { io.remove("./{folder}/label") }
  expect repair(folders).size == 3
  run(folders, commands[0])
}
