// Stops each kind of update at each of its changes to the disk, and then takes away each folder.
import io
import system { FakeDisk }
import tasks
import ./accidents { Accident, at_each_step, each_accident }
import ./fixture {
  Command, Files, check, expect_protected, files_in, model, paths_of, read_all, read_back, refill,
  repair, run, swapped,
}
import ./refusal { Refusal }
import ./store { Store }
import ./tree { Tree }
import ./update

with Fs, Disk, FileInfo, FileControl = FakeDisk.new()

const folders: List<Text> = ["a", "b", "c", "p"]

// The first group is left with two blocks in use and one that's not, so its parity gets adjusted.
// A batch is two groups.
fn set_up() -> Files {
  Store.create(paths_of(folders), 2, 100)
  var files = Map<Text, List<u8>>()
  history: List<Command> = [
    :put("kept", [1, 2, 3]),
    :put("gone", [4]),
    :put("x", [5, 6, 7, 8, 9]),
    :remove("gone"),
  ]
  for command in history {
    run(folders, command)
    files = model(files, command) else panic("the command is valid")
  }

  files
}

const commands: List<Command> = [
  :put("x", [10, 11, 12, 13, 14, 15, 16, 17, 18, 19, 20]),
  :write("x", 1, [21]),
  :remove("x"),
]

// With any one folder gone, the files can be read, and a repair protects them again.
fn expect_recovery(lost: Int, allowed: [Files]) {
  survivors = swapped(folders, lost, "new")
  seen = read_all(survivors)
  expect allowed.has(seen)

  io.make_folders("new")
  _ = repair(survivors)
  expect check(survivors).is_empty()
  expect_protected(survivors, [seen])
}

fn expect_recovery_at_each_step(before: Files, command: Command, accident: Accident, lost: Int) {
  after = model(before, command) else panic("the command is valid")
  for left in at_each_step(:update(folders, command), [accident]) {
    expect left.was_reached or left.steps > 30
    with Fs, Disk, FileInfo, FileControl = take left.disk {
      expect_recovery(lost, if left.has_succeeded { [after] } else { [before, after] })
    }
  }
}

test "an accident at any point of an update, and the loss of any folder" {
  set_time_limit(300s)
  expect_recovery_at_each_step(set_up(), commands[each(0..3)], each_accident(), each(0..4))
}

// The new tree takes two batches. It replaces a file, adds two, drops one and leaves one alone.
const tree_commands: List<Command> = [
  :put_tree("ds", [
    ("a", [30; 5]),
    ("empty", []),
    ("new", [31, 32, 33, 34, 35, 36, 37]),
    ("same", [26]),
  ]),
  :remove_tree("ds"),
]

fn set_up_tree() -> Files {
  _ = set_up()
  run(folders, :put_tree("ds", [("a", [22, 23, 24]), ("dropped", [25]), ("same", [26])]))
  read_all(folders)
}

test "an accident at any point of a tree's update, and the loss of any folder" {
  set_time_limit(300s)
  command = tree_commands[each(0..2)]
  expect_recovery_at_each_step(set_up_tree(), command, each_accident(), each(0..4))
}

// The second run may find every file unchanged, when just one journal says so.
test "a tree that's put again after an accident survives a power cut and the loss of any folder" {
  set_time_limit(300s)
  accident = each_accident()
  command = tree_commands[0]
  after = model(set_up_tree(), command) else panic("the command is valid")
  for left in at_each_step(:update(folders, command), [accident]) {
    with Fs, Disk, FileInfo, FileControl = take left.disk {
      run(folders, command)
      Disk.restart(0)
      expect_protected(folders, [after])
    }
  }
}

test "an update that a disk error stopped survives the loss of any folder, with no repair first" {
  command = commands[each(0..3)]
  before = set_up()
  after = model(before, command) else panic("the command is valid")
  for left in at_each_step(:update(folders, command), [:disk_error]) {
    with Fs, Disk, FileInfo, FileControl = take left.disk {
      expect_protected(folders, if left.has_succeeded { [after] } else { [before, after] })
    }
  }
}

// A folder that's only partly repaired mustn't pass for a good one, or updates would count on it.
fn expect_protected_or_refused(files: Files) {
  with Fs, Disk, FileInfo, FileControl = Disk.at_snapshot() {
    _ = Store.open_to_update(paths_of(folders)) catch Refusal.needs_repair(_) { return }
    expect_protected(folders, [files])
  }
}

test "an accident at any point of the repair that follows a kill and a loss" {
  set_time_limit(300s)
  accident = each_accident()
  lost = folders[each(0..4)]
  _ = set_up()

  // By this step the update is journaled, and has reached just some of the folders.
  killed = Accident.kill.strike(:update(folders, commands[1]), 40)
  with Fs, Disk, FileInfo, FileControl = take killed.disk {
    expect Store.open(paths_of(folders), :reading).pending is not none
    refill(lost, [])
    files = read_all(folders)

    for left in at_each_step(:repair(folders), [accident]) {
      expect left.was_reached or left.steps > 30
      with Fs, Disk, FileInfo, FileControl = take left.disk {
        expect read_all(folders) == files
        expect_protected_or_refused(files)
        if not left.has_succeeded { _ = repair(folders) }
        expect check(folders).is_empty()
        expect_protected(folders, [files])
      }
    }
  }
}

// Returns the disk as a kill leaves it once the command is journaled in this many folders.
fn killed_with_journals(command: Command, count: Int) -> FakeDisk {
  for left in at_each_step(:update(folders, command), [:kill]) {
    if folders.count(folder => left.disk.files.has("{folder}/journal")) == count {
      return take left.disk
    }
  }

  panic("the command wasn't journaled")
}

test "an update is finished from one journal if the other is damaged" {
  after = model(set_up(), commands[1]) else panic("the command is valid")
  with Fs, Disk, FileInfo, FileControl = killed_with_journals(commands[1], 2) {
    holder = folders.filter(folder => Fs.files.has("{folder}/journal"))[each(0, 1)]
    io.save("./{holder}/journal", io.read("./{holder}/journal")[1..])
    expect repair(folders) == ["discarded journal (./{holder}: corrupt)"]
    expect_protected(folders, [after])
  }
}

test "a folder that comes back doesn't bring back the update that only it journaled" {
  before = set_up()
  with Fs, Disk, FileInfo, FileControl = killed_with_journals(:remove("x"), 1) {
    holder = folders.find_where(folder => Fs.files.has("{folder}/journal")) else panic("one has it")
    io.make_folders("new")
    _ = repair(swapped(folders, holder, "new"))

    expect read_all(folders) == before
    _ = repair(folders)
    expect_protected(folders, [before])
  }
}

test "a repair finishes a store that was only partly made" {
  Store.create(paths_of(folders), 2, 100)
  for folder in folders[1..] { io.remove("./{folder}/label") }
  expect repair(folders).size == 3
  run(folders, commands[0])
}

test "whatever a repair has listed as rebuilt stays so after a power cut" {
  set_time_limit(300s)
  Store.create(paths_of(folders), 2, 100)
  run(folders, :put("x", [7; 20]))
  io.save("c/blocks", io.read("c/blocks")[..6])  // This loses only a vacant block.
  has_bad_blocks = each(true, false)
  if has_bad_blocks { io.save("a/blocks", [0; 8]) }

  for left in at_each_step(:repair(folders), [:power_cut]) {
    with Fs, Disk, FileInfo, FileControl = take left.disk {
      for finding in check(folders) {
        expect not left.listed.has(finding.line().replace("rebuildable", "rebuilt"))
      }

      if left.has_succeeded {
        expect left.listed.size == (if has_bad_blocks { 5 } else { 1 })
        expect check(folders).is_empty()
      }
    }
  }
}

fn put_from(source: io.File) {
  var store = Store.open_to_update(paths_of(folders))
  _ = update.put(edit store, "x", source)
}

fn change_input_after_first_batch() {
  label = io.read("a/label")
  while io.read("a/label") == label { _ = tasks.sleep(0s) }
  io.open_to_write("in").write_at(28, [2; 4])
}

test "an input that changes while it's stored fails the update" {
  before = set_up()
  io.save("in", [1; 30])
  source = io.open("in")

  expect tasks.all(() => put_from(source), () => change_input_after_first_batch()) fails io.Error {
    reason: :changed,
    ..,
  }

  expect_protected(folders, [before])
}

type Mishap = rewritten | lengthened | shortened | removed

// Waits until the first batch of d/a is committed.
fn Mishap.befall(self, path: Path) {
  label = io.read("a/label")
  while io.read("a/label") == label { _ = tasks.sleep(0s) }
  file = io.open_to_write(path)
  match self {
    :rewritten => file.write_at(0, [2])
    :lengthened => file.add([2])
    :shortened => file.resize(1)
    :removed => io.remove(path)
  }
}

fn put_tree_from_d() {
  var store = Store.open_to_update(paths_of(folders))
  _ = update.put_tree(edit store, Tree("ds"), io.Folder.open_to_read("d"), _ => {})
}

test "a file that changes or vanishes before it has been read fails the whole tree" {
  _ = set_up()
  run(folders, :put("ds/old", [1]))
  io.make_folders("d")
  are_others_unchanged = each(false, true)
  for (name, size) in [("a", 60), ("b", 0), ("c", 3), ("e", 0)] {
    bytes = List.filled(size, u8(1))
    io.save("d/{name}", bytes)
    if are_others_unchanged and name != "a" { run(folders, :put("ds/{name}", bytes)) }
  }

  before = read_all(folders)
  name = each("a", "b", "c", "e")
  mishap = each(Mishap.all)
  if name == "a" and mishap is :removed { return }  // It's already open, so it's read whole.
  tasks.all(() => put_tree_from_d(), () => mishap.befall("d/{name}")) catch io.Error(error) {
    expect error.path == "d/{name}"
    expect error.reason == if mishap is :removed { :missing } else { :changed }
    return expect_protected(folders, [before])
  }

  panic("the tree was stored")
}

// Runs an update that takes one batch, while the first drive has this much room.
fn fits(command: Command, room: Int) -> Bool {
  Disk.free_space.answer_next(:ok(room))
  run(folders, command) catch io.Error { reason: :full, .. } { return false }
  true
}

test "a tree that only just fits leaves room for a removal, however long its list of files" {
  _ = set_up()
  tree = Command.put_tree("n".repeat(1000), List.filled_by(100, number => ("{number}", [])))
  var room = 0
  while not fits(tree, room) { room += 20_000 }
  expect fits(:remove("x"), room - io.read("a/catalog.5").size)
}

// An empty file takes no slot, so this only changes whose turn it is to hold the journals.
fn pass_turns(count: Int) {
  for _ in 0..count { run(folders, :put("empty", [])) }
}

test "a journal that comes back doesn't take the place of a half-written repair's" {
  _ = set_up()
  pass_turns(1)
  with Fs, Disk, FileInfo, FileControl = killed_with_journals(:put("empty", []), 1) {
    expect Fs.files.has("c/journal")
    files = read_all(folders)
    io.make_folders("new")

    for left in at_each_step(:repair(swapped(folders, 2, "new")), [:kill]) {
      with Fs, Disk, FileInfo, FileControl = take left.disk { expect_protected_or_refused(files) }
    }
  }
}

// An unmounted drive leaves an empty folder in its place.
fn unmount(folder: Str) {
  io.rename("./{folder}", "./{folder}.drive")
  io.make_folders("./{folder}")
}

fn mount(folder: Str) {
  io.remove_tree("./{folder}")
  io.rename("./{folder}.drive", "./{folder}")
}

test "whichever journals a drive comes back with, a store that takes updates is protected" {
  set_time_limit(300s)
  _ = set_up()
  pass_turns(each(0..4))
  with Fs, Disk, FileInfo, FileControl = killed_with_journals(:put("empty", []), 2) {
    holders = folders.filter(folder => Fs.files.has("{folder}/journal"))
    files = read_all(folders)

    // A kill leaves just one journal while an update is being saved, or taken back.
    kept = each(0..2)
    io.remove("./{holders[1 - kept]}/journal")
    unmount(holders[kept])
    allowed: List<Files> = [files, read_all(folders)]

    for left in at_each_step(:repair(folders), [:kill]) {
      with Fs, Disk, FileInfo, FileControl = take left.disk {
        mount(holders[kept])
        _ = Store.open_to_update(paths_of(folders)) catch Refusal.needs_repair(_) { break }
        expect check(folders).is_empty()
        expect_protected(folders, allowed)
      }

      expect left.was_reached
    }
  }
}

test "a repair of drives that were away doesn't stake every file on the one that stayed" {
  files = set_up()
  for folder in folders[1..] { unmount(folder) }
  _ = repair(folders)
  for folder in folders[1..] { mount(folder) }

  survivors = swapped(folders, 0, "nowhere")
  expect read_all(survivors) == files

  // The repair is killed wherever that leaves one of those drives labeled as unfinished.
  var tries = 0
  for left in at_each_step(:repair(folders), [:kill]) {
    with Fs, Disk, FileInfo, FileControl = take left.disk {
      lines = check(folders).map(finding => finding.line())
      if not lines.has("rebuildable label (./b: unfinished)") { continue }
      expect read_all(survivors) == files
      expect_recovery(0, [files])
      tries += 1
    }
  }

  expect tries > 0
}

// What comes back without one of the folders, which is nothing if the rest are refused.
fn read_without(lost: Int) -> Map<Text, List<u8>?> {
  read_back(swapped(folders, lost, "nowhere")) catch Refusal(_) { Map() }
}

test "a repair that's stopped never leaves a file less protected than it was" {
  set_time_limit(300s)
  _ = set_up()
  away = folders.filter(_ => each(false, true))
  if away == folders { return }
  for folder in away { unmount(folder) }
  _ = repair(folders)
  for folder in away { mount(folder) }

  before = List.filled_by(folders.size, lost => read_without(lost))
  for left in at_each_step(:repair(folders), [:kill, :torn_power_cut]) {
    with Fs, Disk, FileInfo, FileControl = take left.disk {
      for lost, safe in before {
        after = read_without(lost)
        for name, bytes in safe { expect bytes is none or after.get(name) == some(bytes) }
      }
    }
  }
}

// Sets c aside, and has its replacement take part in 1,024 commands, of which the repair is one.
fn leave_behind_to_the_limit() {
  unmount("c")
  _ = repair(folders)
  pass_turns(1023)
}

test "a repair that's stopped doesn't shut out a folder that's as far behind as it may be" {
  set_time_limit(300s)
  _ = set_up()
  leave_behind_to_the_limit()
  mount("c")
  files = read_all(folders)

  for left in at_each_step(:repair(folders), [:kill, :torn_power_cut]) {
    with Fs, Disk, FileInfo, FileControl = take left.disk {
      _ = repair(folders)
      expect_protected(folders, [files])
    }
  }
}

test "an interrupted update counts among those that a folder has missed" {
  set_time_limit(300s)
  _ = set_up()
  leave_behind_to_the_limit()
  with Fs, Disk, FileInfo, FileControl = killed_with_journals(:put("empty", []), 2) {
    mount("c")
    expect repair(folders) fails Refusal.too_far_behind("./c")
  }
}

// The disks that a kill can leave during a repair of these folders, up to its first update's end.
// It leaves out each that has the same labels and journals as the one before.
fn killed_repairs(names: [Text]) -> List<FakeDisk> {
  var disks = List<FakeDisk>(), last_records = List<List<u8>?>(), has_journaled = false
  for left in at_each_step(:repair(names), [:kill]) {
    journals = names.map(name => copy left.disk.files.get("{name}/journal"))
    records = journals + names.map(name => copy left.disk.files.get("{name}/label"))
    has_journal = journals.any(journal => journal is not none)
    if not left.was_reached or (has_journaled and not has_journal) { break }
    has_journaled = has_journal
    if records != last_records { disks.push(take left.disk) }
    last_records = records
  }

  disks
}

test "a drive's stand-in isn't refused after the drive came back with a journal of its own" {
  _ = set_up()
  pass_turns(3)
  with Fs, Disk, FileInfo, FileControl = killed_with_journals(:remove("x"), 1) {
    expect Fs.files.has("a/journal")
    io.make_folders("new")
    others = swapped(folders, 0, "new")
    var disks = killed_repairs(others)
    at = disks.find_where(disk => disk.files.has("new/label")) else panic("it's labeled")
    expect disks[at].files["b/label"] == io.read("b/label")
    with Fs, Disk, FileInfo, FileControl = disks.remove(at) {
      _ = repair(folders)
      expect read_all(others) == read_all(folders)
    }
  }
}

// The disks that a kill can leave while a removal is journaled, or is taken back after a disk
// error. There's one for each set of folders that can have the journal then.
fn killed_removals() -> List<FakeDisk> {
  var disks = Map<List<Text>, FakeDisk>()

  // Both journals are saved within the first 20 changes, and taken back within 12 of the error.
  for failing in 0..20 {
    for steps in failing..failing + 12 {
      var disk = Disk.at_snapshot()
      (disk.failing_changes, disk.snapshot_at) = ([failing], steps)
      with Fs, Disk, FileInfo, FileControl = edit disk {
        run(folders, :remove("x")) catch _ {}
      }

      var killed = disk.at_snapshot()
      killed.failing_changes = []
      holders = folders.filter(folder => killed.files.has("{folder}/journal"))
      if not disks.has(holders) { disks[holders] = killed }
    }
  }

  expect disks.any((holders, _) => holders.size == 2)
  var found = List<FakeDisk>()
  for _, disk in take disks { found.push(disk) }
  found
}

// Kills a repair of the first folders, and then one of the second, at each point in turn.
fn expect_neither_refused(first: [Text], second: [Text], allowed: [Files]) {
  for once in killed_repairs(first) {
    with Fs, Disk, FileInfo, FileControl = once.at_snapshot() {
      for twice in killed_repairs(second) {
        for (one, other) in [(first, second), (second, first)] {
          with Fs, Disk, FileInfo, FileControl = twice.at_snapshot() {
            _ = repair(one)
            expect allowed.has(read_all(one)) and read_all(other) == read_all(one)
          }
        }
      }
    }
  }
}

test "however a drive and its stand-in take turns between kills, neither is refused" {
  set_time_limit(300s)
  _ = set_up()

  // The journals go to the last folder and the first, or to the first two.
  pass_turns(each(2, 3))
  before = read_all(folders)
  after = model(before, :remove("x")) else panic("the command is valid")
  others = swapped(folders, each(0..4), "new")
  io.make_folders("new")
  for killed in killed_removals() {
    with Fs, Disk, FileInfo, FileControl = killed.at_snapshot() {
      expect_neither_refused(others, folders, [before, after])
    }
  }
}

// The simulated drives finish in their order, but real ones needn't.
test "a stand-in that was labeled before any other folder isn't refused" {
  _ = set_up()
  pass_turns(each(0..4))
  others = swapped(folders, each(0..4), "new")
  io.make_folders("new")
  for killed in killed_removals() {
    with Fs, Disk, FileInfo, FileControl = killed.at_snapshot() {
      disks = killed_repairs(others)
      labeled = disks.first_where(disk => disk.files.has("new/label")) else panic("it's labeled")
      with Fs, Disk, FileInfo, FileControl = labeled.at_snapshot() {
        // The other folders have only been given the journal.
        for folder in folders {
          for path, bytes in killed.files {
            if path.starts_with("{folder}/") and not path.ends_with("journal") {
              io.save("./{folder}/{path[2..]}", bytes)
            }
          }
        }

        _ = repair(folders)
        expect read_all(others) == read_all(folders)
      }
    }
  }
}

// A folder's catalog can be ahead of the other folders' labels, but not of their journals.
test "a kill doesn't get a folder refused for its damaged label" {
  set_time_limit(120s)
  before = set_up()
  after = model(before, commands[1]) else panic("the command is valid")
  damaged = folders[each(0..4)]
  for left in at_each_step(:update(folders, commands[1]), [:kill]) {
    with Fs, Disk, FileInfo, FileControl = take left.disk {
      io.save("./{damaged}/label", "junk")
      _ = repair(folders)
      expect [before, after].has(read_all(folders))
    }
  }
}

test "after a kill and a loss, a file that can't be read costs just what a damaged one does" {
  set_time_limit(300s)
  _ = set_up()
  lost = each(0..4)
  for left in at_each_step(:update(folders, commands[1]), [:kill], stride: 5) {
    with Fs, Disk, FileInfo, FileControl = take left.disk {
      for path in Fs.files.keys() {
        if path == "in" or path.starts_with("{folders[lost]}/") { continue }
        Fs.denied = [path]
        if_unreadable = read_without(lost)
        Fs.denied = []

        saved = replace(edit Fs.files[path], copy "junk".bytes)
        expect if_unreadable == read_without(lost)
        Fs.files[path] = saved
      }
    }
  }
}

const mirror: List<Text> = ["a", "p"]

// The disks that an accident can leave while the command's first batch is journaled in the mirror's
// parity folder.
fn stopped_in_first_batch(command: Command, accident: Accident) -> List<FakeDisk> {
  first = Store.open(paths_of(mirror), :reading).next_generation()
  var disks = List<FakeDisk>()
  for left in at_each_step(:update(mirror, command), [accident]) {
    var disk = take left.disk, pending: Size? = none
    with Fs, Disk, FileInfo, FileControl = edit disk {
      pending = Store.open(paths_of(["nowhere", "p"]), :reading).pending?.version.generation
    }

    if pending == first { disks.push(disk) }
  }

  expect not disks.is_empty()
  disks
}

test "a repair doesn't list the checksums of a batch that no file uses" {
  Store.create(paths_of(mirror), 1, 120)  // A batch is three groups.
  for disk in stopped_in_first_batch(:put("y", [7; 5]), each(:kill, :power_cut)) {
    with Fs, Disk, FileInfo, FileControl = disk.at_snapshot() {
      refill("a", [])
      expect repair(mirror) == ["rebuilt label (./a: missing)"]
    }
  }
}

test "a missing block is listed as such after the journal has lengthened its file" {
  Store.create(paths_of(mirror), 1, 120)
  empty = files_in("a")
  run(mirror, :put("x", [each(0, 1)]))
  for disk in stopped_in_first_batch(:put("z", [2]), each(:kill, :torn_power_cut)) {
    with Fs, Disk, FileInfo, FileControl = disk.at_snapshot() {
      refill("a", empty)
      expect repair(mirror).has("rebuilt bytes 0-0 of x (./a: missing)")
    }
  }
}
