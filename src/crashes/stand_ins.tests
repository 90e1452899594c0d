// Drives that come back with a journal of their own, after a stand-in has taken their place.
import io
import system { FakeDisk }
import ../fixture {
  Files, check, expect_protected, model, paths_of, read_all, repair, run, swapped,
}
import ../refusal { Refusal }
import ../sample { folders, pass_turns, set_up }
import ../store { Store }
import ./accidents { at_each_step }
import ./recovery { expect_protected_or_refused, killed_with_journals, mount, unmount }

with Fs, Disk, FileInfo, FileControl = FakeDisk.new()

// The disks that a kill can leave during a repair of these folders, up to its first update's end.
// It leaves out each that has the same labels and journals as the one before.
fn killed_repairs(names: [Text]) -> List<FakeDisk> {
  var disks = List<FakeDisk>(), last_records = List<List<u8>?>(), has_journaled = false
  for left in at_each_step(:repair(names), [:kill]) {
    journals = names.map(name => copy left.disk.files.get("{name}/journal"))
    records = journals + names.map(name => copy left.disk.files.get("{name}/label"))
    has_journal = journals.any(journal => journal is not none)
    if not left.was_reached or (has_journaled and not has_journal) { break }
    has_journaled = has_journal
    if records != last_records { disks.push(take left.disk) }
    last_records = records
  }

  disks
}

// The disks that a kill can leave while a removal is journaled, or is taken back after a disk
// error. There's one for each set of folders that can have the journal then.
fn killed_removals() -> List<FakeDisk> {
  var disks = Map<List<Text>, FakeDisk>()

  // Both journals are saved within the first 20 changes, and taken back within 12 of the error.
  for failing in 0..20 {
    for steps in failing..failing + 12 {
      var disk = Disk.at_snapshot()
      (disk.failing_changes, disk.snapshot_at) = ([failing], steps)
      with Fs, Disk, FileInfo, FileControl = edit disk {
        run(folders, :remove("x")) catch _ {}
      }

      var killed = disk.at_snapshot()
      killed.failing_changes = []
      holders = folders.filter(folder => killed.files.has("{folder}/journal"))
      if not disks.has(holders) { disks[holders] = killed }
    }
  }

  expect disks.any((holders, _) => holders.size == 2)
  var found = List<FakeDisk>()
  for _, disk in take disks { found.push(disk) }
  found
}

// Kills a repair of the first folders, and then one of the second, at each point in turn.
fn expect_neither_refused(first: [Text], second: [Text], allowed: [Files]) {
  for once in killed_repairs(first) {
    with Fs, Disk, FileInfo, FileControl = once.at_snapshot() {
      for twice in killed_repairs(second) {
        for (one, other) in [(first, second), (second, first)] {
          with Fs, Disk, FileInfo, FileControl = twice.at_snapshot() {
            _ = repair(one)
            expect allowed.has(read_all(one)) and read_all(other) == read_all(one)
          }
        }
      }
    }
  }
}

test "a folder that comes back doesn't bring back the update that only it journaled" {
  before = set_up()
  with Fs, Disk, FileInfo, FileControl = killed_with_journals(:remove("x"), 1) {
    holder = folders.find_where(folder => Fs.files.has("{folder}/journal")) else panic("one has it")
    io.make_folders("new")
    _ = repair(swapped(folders, holder, "new"))

    expect read_all(folders) == before
    _ = repair(folders)
    expect_protected(folders, [before])
  }
}

test "a journal that comes back doesn't take the place of a half-written repair's" {
  _ = set_up()
  pass_turns(1)
  with Fs, Disk, FileInfo, FileControl = killed_with_journals(:put("empty", []), 1) {
    expect Fs.files.has("c/journal")
    files = read_all(folders)
    io.make_folders("new")

    for left in at_each_step(:repair(swapped(folders, 2, "new")), [:kill]) {
      with Fs, Disk, FileInfo, FileControl = take left.disk { expect_protected_or_refused(files) }
    }
  }
}

test "whichever journals a drive comes back with, a store that takes updates is protected" {
  set_time_limit(300s)
  _ = set_up()
  pass_turns(each(0..4))
  with Fs, Disk, FileInfo, FileControl = killed_with_journals(:put("empty", []), 2) {
    holders = folders.filter(folder => Fs.files.has("{folder}/journal"))
    files = read_all(folders)

    // A kill leaves just one journal while an update is being saved, or taken back.
    kept = each(0..2)
    io.remove("./{holders[1 - kept]}/journal")
    unmount(holders[kept])
    allowed: List<Files> = [files, read_all(folders)]

    for left in at_each_step(:repair(folders), [:kill]) {
      with Fs, Disk, FileInfo, FileControl = take left.disk {
        mount(holders[kept])
        _ = Store.open_to_update(paths_of(folders)) catch Refusal.needs_repair(_) { break }
        expect check(folders).is_empty()
        expect_protected(folders, allowed)
      }

      expect left.was_reached
    }
  }
}

test "a drive's stand-in isn't refused after the drive came back with a journal of its own" {
  _ = set_up()
  pass_turns(3)
  with Fs, Disk, FileInfo, FileControl = killed_with_journals(:remove("x"), 1) {
    expect Fs.files.has("a/journal")
    io.make_folders("new")
    others = swapped(folders, 0, "new")
    var disks = killed_repairs(others)
    at = disks.find_where(disk => disk.files.has("new/label")) else panic("it's labeled")
    expect disks[at].files["b/label"] == io.read("b/label")
    with Fs, Disk, FileInfo, FileControl = disks.remove(at) {
      _ = repair(folders)
      expect read_all(others) == read_all(folders)
    }
  }
}

test "however a drive and its stand-in take turns between kills, neither is refused" {
  set_time_limit(300s)
  _ = set_up()

  // The journals go to the last folder and the first, or to the first two.
  pass_turns(each(2, 3))
  before = read_all(folders)
  after = model(before, :remove("x")) else panic("the command is valid")
  others = swapped(folders, each(0..4), "new")
  io.make_folders("new")
  for killed in killed_removals() {
    with Fs, Disk, FileInfo, FileControl = killed.at_snapshot() {
      expect_neither_refused(others, folders, [before, after])
    }
  }
}

// The simulated drives finish in their order, but real ones needn't.
test "a stand-in that was labeled before any other folder isn't refused" {
  _ = set_up()
  pass_turns(each(0..4))
  others = swapped(folders, each(0..4), "new")
  io.make_folders("new")
  for killed in killed_removals() {
    with Fs, Disk, FileInfo, FileControl = killed.at_snapshot() {
      disks = killed_repairs(others)
      labeled = disks.first_where(disk => disk.files.has("new/label")) else panic("it's labeled")
      with Fs, Disk, FileInfo, FileControl = labeled.at_snapshot() {
        // The other folders have only been given the journal.
        for folder in folders {
          for path, bytes in killed.files {
            if path.starts_with("{folder}/") and not path.ends_with("journal") {
              io.save("./{folder}/{path[2..]}", bytes)
            }
          }
        }

        _ = repair(folders)
        expect read_all(others) == read_all(folders)
      }
    }
  }
}
