// Stores that are pieced together from files of different ages, as a careless restore leaves them.
import io
import system { FakeDisk }
import ./catalog { Catalog }
import ./fetch
import ./fixture {
  Command, Files, check, files_in, model, paths_of, read_all, refill, repair, run, run_repair,
}
import ./refusal { Refusal }
import ./report { Finding }
import ./store { Store }

with Fs, Disk, FileInfo, FileControl = FakeDisk.new()

const folders: List<Text> = ["a", "b", "p"]
const block_size = 2

// The store's files at one time, and what they held.
data Backup { disk: Map<Text, List<u8>>, catalog: Catalog, files: Files }

fn current_catalog() -> Catalog { Store.open(paths_of(folders), :reading).catalog }

fn back_up(files: Files) -> Backup { Backup { disk: Fs.files, catalog: current_catalog(), files } }

type Piece = records | checksums | blocks

table piece_of(name: Str) -> Piece {
  "checksums"          => :checksums
  "blocks" or "parity" => :blocks
  else                 => :records
}

// Fills each folder with the pieces from the backups that `choose` names.
fn piece_together(backups: [Backup], choose: fn(Size, Piece) -> Size?) {
  for position, folder in folders {
    refill(folder, [])
    for number, backup in backups {
      for path, bytes in backup.disk {
        name = path.strip_prefix("{folder}/") else continue
        if choose(position, piece_of(name)) == number { io.save("./{folder}/{name}", bytes) }
      }
    }
  }
}

fn create() { Store.create(paths_of(folders), block_size, 100) }

// Each file after the first takes slots that another has had. No file has a zero in it.
const history: List<Command> = [
  :put("old", [1, 2, 3, 4, 5]),
  :put("kept", [6, 7]),
  :remove("old"),
  :put("new", [8, 9, 10]),
  :write("new", 1, [11]),
  :put("last", [12, 13, 14]),
]

// Returns a backup from after each command. With `forks`, the last is of a copy that went another
// way.
fn make_backups(forks: Bool) -> List<Backup> {
  var backups = List<Backup>(), files = Map<Text, List<u8>>()
  for command in history {
    run(folders, command)
    files = model(files, command) else panic("the command is valid")
    backups.push(back_up(files))
  }

  if forks {
    piece_together(backups, (_, _) => 2)
    other = Command.put("new", [15, 16, 17])
    run(folders, other)
    backups.push(back_up(model(backups[2].files, other) else panic("the command is valid")))
  }

  backups
}

fn lost_subjects(findings: [Finding]) -> Set<Text> {
  lost = findings.filter(finding => finding.outcome is :lost)
  Set.of(lost.map(finding => Finding { ..finding, causes: [] }.line()))
}

// Expects each byte to be right or reported as lost, and returns the ranges that are lost.
fn salvage(files: Files) -> Set<Text> {
  store = Store.open(paths_of(folders), :reading)
  var findings = List<Finding>()
  for name, original in files {
    var bytes = List<u8>(), expected = copy original, told = List<Finding>()
    _ = fetch.file(store, name, finding => told.push(finding), piece => bytes.extend(piece.bytes))
    for finding in told {
      if finding.outcome is :lost and finding.subject is :range(_, first, last) {
        expected[first..last + 1].fill(0)
      }
    }

    expect bytes == expected
    findings.extend(told)
  }

  lost_subjects(findings)
}

// Also expects `get`, `check` and `repair` to agree on what's lost, which it returns.
fn expect_no_wrong_bytes(backups: [Backup]) -> Set<Text> {
  catalog = current_catalog()
  shown = backups.first_where(backup => backup.catalog == catalog) else panic("an unknown catalog")
  lost = salvage(shown.files)
  expect lost_subjects(check(folders)) == lost

  _ = repair(folders)
  expect salvage(shown.files) == lost
  expect lost_subjects(check(folders)) == lost
  lost
}

test "with the parity lost, blocks and checksums from another time are never believed" {
  create()
  backups = make_backups(forks: true)
  for now in 0..backups.size {
    for then in 0..backups.size {
      piece_together(backups, (position, piece) => {
        if position == 2 { none } else if piece is :records { some(now) } else { some(then) }
      })

      lost = expect_no_wrong_bytes(backups)
      if now == then { expect lost.is_empty() }
      if then >= 1 { expect not lost.any(line => line.contains("kept")) }
    }
  }
}

test "one folder's blocks and checksums from another time lose nothing" {
  create()
  backups = make_backups(forks: true)
  mixed = each(0..3)
  for now in 3..backups.size {
    for then in 0..backups.size {
      piece_together(backups, (position, piece) => {
        if position == mixed and piece is not :records { then } else { now }
      })

      expect expect_no_wrong_bytes(backups).is_empty()
    }
  }
}

// A choice of 7 leaves that piece out.
type Choice = Int where 0 <= it <= 7

test "no mixture of backups passes off wrong bytes" (choices: [[Choice; 3]; 3]) {
  create()
  backups = make_backups(forks: true)
  piece_together(backups, (position, piece) => choices[position][Int(piece)])
  _ = Store.open(paths_of(folders), :reading) catch Refusal(refusal) {
    expect refusal is :no_store | :different_histories(_, _)
    return
  }

  _ = expect_no_wrong_bytes(backups)
}

fn check_lines() -> List<Text> { check(folders).map(finding => finding.line()) }

test "folders that were updated apart are refused" {
  create()
  backups = make_backups(forks: true)
  piece_together(backups, (position, _) => if position == 0 { 6 } else { 3 })
  expect current_catalog() fails Refusal.different_histories(_, _)
}

test "a catalog from another time or another history isn't believed" {
  create()
  backups = make_backups(forks: true)
  piece_together(backups, (_, _) => 3)
  io.save("a/catalog.4", backups[2].disk["a/catalog.3"])
  expect check_lines() == ["rebuildable catalog (./a: stale)"]

  io.save("a/catalog.4", backups[6].disk["a/catalog.4"])
  io.remove("a/label")
  expect current_catalog() == backups[3].catalog
}

test "of the rows that match the catalog, the newest that's in an up-to-date folder is used" {
  create()
  run(folders, :put("x", [1]))
  older = back_up(Map())
  run(folders, :put("y", [2]))
  run(folders, :remove("y"))
  backups = [older, back_up(Map())]

  piece_together(backups, (position, piece) => if position == 0 and piece is :checksums {
    0
  } else {
    1
  })

  expect check_lines() == ["rebuildable checksums (./a: stale)"]

  piece_together(backups, (position, piece) => if position == 0 and piece is :checksums {
    1
  } else {
    0
  })

  io.remove("a/label")
  expect check_lines() == ["rebuildable checksums (./a: stale)", "rebuildable label (./a: missing)"]
}

test "if the only checksums are in an unlabeled folder, no repair makes wrong bytes good" {
  create()
  backups = make_backups(forks: true)
  unlabeled = each(0..3)
  for now in 0..backups.size {
    for then in 0..backups.size {
      piece_together(backups, (position, piece) => {
        if position == unlabeled {
          if piece is :records { none } else { some(then) }
        } else {
          if piece is :checksums { none } else { some(now) }
        }
      })

      _ = expect_no_wrong_bytes(backups)
    }
  }
}

// Fails each call of a repair in turn, reads too. The next repair has to bring back every file.
// `inspect` gets what the first one listed.
fn expect_recovery_from_any_failed_call(names: [Text], files: Files, inspect: fn([Finding])) {
  for calls in 0..10_000 {
    var disk = Disk.at_snapshot()
    disk.failing_calls = [calls]
    with Fs, Disk, FileInfo, FileControl = edit disk {
      var listed = List<Finding>()
      run_repair(names, finding => listed.push(finding)) catch _ {}
      inspect(listed)
      if not Disk.failing_calls.is_empty() { return }
      _ = repair(names)
      expect read_all(names) == files
    }
  }

  panic("the repair never finished")
}

test "a read that fails once doesn't make a repair overwrite a mirror's only good checksums" {
  mirror: List<Text> = ["a", "p"]
  Store.create(paths_of(mirror), block_size, 100)
  run(mirror, :put("x", [1, 2]))
  older = files_in("p")
  run(mirror, :remove("x"))
  run(mirror, :put("y", [3, 4]))
  for (name, bytes) in older { io.save("p/{name}", bytes) }

  expect_recovery_from_any_failed_call(mirror, read_all(mirror), listed => {
    // The store's one group is then left alone, so no checksums were rebuilt.
    if listed.any(finding => finding.causes.any(cause => cause.fault is :no_checksum)) {
      expect not listed.any(finding => finding.subject is :checksums)
    }
  })
}

test "no call that fails once makes a repair lose what it could have rebuilt" {
  set_time_limit(120s)
  create()
  backups = make_backups(forks: false)
  now = backups.size - 1
  (stale, then) = (each(0..3), each(0, 2, 4))

  // Of the folders that are up to date, one has lost its checksums.
  piece_together(backups, (position, piece) => {
    if position == (stale + 1) % 3 and piece is :checksums { return none }
    if position == stale { then } else { now }
  })

  expect_recovery_from_any_failed_call(folders, backups[now].files, _ => {})
}

// `age` is the number of a backup.
data Restored { age: Size, has_damaged_label: Bool }

test "a repair keeps the latest list of files that any folder has, or changes nothing" {
  set_time_limit(120s)
  choices = folders.map(_ => Restored { age: each(0, 1, 5), has_damaged_label: each(false, true) })
  create()
  backups = make_backups(forks: false)
  piece_together(backups, (position, _) => choices[position].age)
  for position, folder in folders {
    if choices[position].has_damaged_label { io.save("./{folder}/label", "junk") }
  }

  latest = choices.map(choice => choice.age).max() else panic("there are three")
  is_vouched_for = choices.any(choice => choice.age == latest and not choice.has_damaged_label)
  before = copy Fs.files
  _ = repair(folders) catch Refusal(_) {
    expect not is_vouched_for and Fs.files == before
    return
  }

  expect current_catalog().files == backups[latest].catalog.files
}
