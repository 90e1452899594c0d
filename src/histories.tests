// Generated histories and generated damage, compared with plain models.
import io
import system { FakeDisk }
import ./fetch
import ./fixture {
  Command, Files, check, expect_protected, files_in, folder_names, model, paths_of, read_all,
  refill, repair, run, run_repair,
}
import ./refusal { Refusal }
import ./store { Store }
import ./tree { Tree }
import ./update { TreeSummary }

with Fs, Disk, FileInfo, FileControl = FakeDisk.new()

type FolderCount = Int where 2 <= it <= 5
type SmallBlock = Int where 1 <= it <= 4

// The last two are in the tree t.
table Name | text: Str {
  x        | "t"
  y        | "t/y"
  z        | "t/z"
}

type Length = Int where 0 <= it <= 24

// What a day does to one of a dataset's files.
type Edit = keep | drop | flip(at: u8) | resize(Length)

// `crash` is the number of changes to the disk after which the power fails.
type Step =
  | put(Name, Length, crash: u8?)
  | write(Name, at: Length, Length, crash: u8?)
  | remove(Name, crash: u8?)
  | put_tree([Length?; 3], crash: u8?)
  | put_edited_tree([Edit; 3], crash: u8?)
  | remove_tree(crash: u8?)
  | lose_folder(which: u8, crash: u8?)
  | go_away(which: u8, crash_while_away: u8?, crash_once_back: u8?)
  | flip_byte(which_file: u8, at: u8)
  | save_copy(which: u8)
  | restore_copy

type Steps = List<Step> where it.size <= 12

// Different seeds give different bytes. Seed 0 gives no zeros, and seed 3 nothing else.
fn sample(seed: Size, length: Size) -> List<u8> {
  List.filled_by(length, at => if seed == 3 { 0 } else { u8((seed * 31 + at * 7) % 255 + 1) })
}

// The files of the tree t after these edits, by their paths.
fn edited_tree(stored: Files, edits: [Edit; 3]) -> List<(Text, List<u8>)> {
  var files = List<(Text, List<u8>)>()
  for index, path in ["w", "y", "z"] {
    var bytes = copy (stored.get("t/{path}") else sample(index, 5 * index))
    match edits[index] {
      :keep => {}
      :drop => continue
      :flip(at) => if not bytes.is_empty() { bytes[Int(at) % bytes.size] ^= 1 }
      :resize(length) => bytes = List.filled_by(length, at => bytes.get(at) else 0)
    }

    files.push((path, bytes))
  }

  files
}

fn arm(crash: u8?) {
  Disk.power_loss_after = if crash is some(steps) { Int(steps) } else { -1 }
}

// `possible` has the states that the store may be in, which is two after a crash.
fn try_command(
  folders: [Text],
  edit possible: List<Files>,
  command: Command,
  crash: u8?,
  seed: Size,
) {
  // The command first finishes any interrupted one, so it starts from what all the folders show.
  before = read_all(folders)
  after = model(before, command)
  arm(crash)
  {
    run(folders, command)
    possible = [after else panic("the command should have been refused")]
  } catch e {
    match e {
      Refusal(_) => {
        expect after is none
        possible = [before]
      }
      io.Error(_) => {
        expect crash is not none
        if after is some(files) { possible.push(files) }
      }
    }
  }

  Disk.restart(seed)
}

fn try_repair(folders: [Text], crash: u8?, seed: Size) {
  arm(crash)
  _ = repair(folders) catch io.Error(_) { [] }
  Disk.restart(seed)
}

test "any history keeps every file through the loss of any folder" (
  count: FolderCount,
  block_size: SmallBlock,
  steps: Steps,
) {
  folders = folder_names(count)
  Store.create(paths_of(folders), block_size, 120)
  var possible: List<Files> = [Map()], saved: (Text, List<(Text, List<u8>)>)? = none
  for seed, step in steps {
    var is_damaged = false
    match step {
      :put(name, length, crash) =>
        try_command(folders, edit possible, :put(name.text, sample(seed, length)), crash, seed)
      :write(name, at, length, crash) => try_command(
        folders,
        edit possible,
        :write(name.text, at, sample(seed, length)),
        crash,
        seed,
      )
      :remove(name, crash) => try_command(folders, edit possible, :remove(name.text), crash, seed)
      :put_tree(lengths, crash) => {
        var files = List<(Text, List<u8>)>()
        for at, path in ["w", "y", "z"] {
          if lengths[at] is some(length) { files.push((path, sample(seed + at, length))) }
        }

        try_command(folders, edit possible, :put_tree("t", files), crash, seed)
      }
      :put_edited_tree(edits, crash) => {
        files = edited_tree(read_all(folders), edits)
        try_command(folders, edit possible, :put_tree("t", files), crash, seed)
      }
      :remove_tree(crash) => try_command(folders, edit possible, :remove_tree("t"), crash, seed)
      :lose_folder(which, crash) => {
        refill(folders[Int(which) % count], [])
        try_repair(folders, crash, seed)
        is_damaged = true
      }
      :go_away(which, crash_while_away, crash_once_back) => {
        folder = folders[Int(which) % count]
        files = files_in(folder)
        refill(folder, [])
        try_repair(folders, crash_while_away, seed)
        refill(folder, files)

        // This may only read, and would run on past a power cut, so what it lists isn't compared.
        arm(crash_once_back)
        run_repair(folders, _ => {}) catch io.Error(_) {}
        Disk.restart(seed)
        is_damaged = true
      }
      :flip_byte(which_file, at) => {
        folder = folders[seed % count]
        var files = files_in(folder)
        edit bytes = files[Int(which_file) % files.size].1
        if bytes.is_empty() { continue }
        bytes[Int(at) % bytes.size] ^= 0x40
        refill(folder, files)
        is_damaged = true
      }
      :save_copy(which) =>
        saved = (folders[Int(which) % count], files_in(folders[Int(which) % count]))
      :restore_copy => {
        (folder, files) = saved else continue
        refill(folder, files)
        is_damaged = true
      }
    }

    if is_damaged {
      files = read_all(folders)
      expect possible.has(files)
      _ = repair(folders)
      possible = [files]
    }

    expect check(folders).is_empty()
    expect_protected(folders, possible)
  }
}

type Days = List<[Edit; 3]> where it.size <= 6

test "put-tree leaves alone just the files that are the same, and writes only for a change" (
  count: FolderCount,
  block_size: SmallBlock,
  days: Days,
) {
  folders = folder_names(count)
  Store.create(paths_of(folders), block_size, 120)
  for edits in days {
    before = read_all(folders)
    files = edited_tree(before, edits)
    after = model(before, :put_tree("t", files)) else continue
    same = after.keys().filter(name => before.get(name) == after.get(name))
    refill("d", files)
    saved = folders.map(folder => files_in(folder))
    {
      var store = Store.open_to_update(paths_of(folders))
      entries = copy store.catalog.files
      expect update.put_tree(edit store, Tree("t"), io.Folder.open_to_read("d"), _ => {})
        == TreeSummary {
          files: after.size,
          bytes: after.values().sum(bytes => bytes.size),
          removed: before.count((name, _) => not after.has(name)),
          unchanged: same.size,
        }

      for name in same { expect store.catalog.files[name] == entries[name] }
    }

    expect (folders.map(folder => files_in(folder)) == saved) == (after == before)
    expect_protected(folders, [after])
  }
}

// Each group has three data blocks of two bytes, and their parity.
test "exactly the bad blocks are rebuilt or lost" (is_bad: [[Bool; 4]; 3]) {
  folders = folder_names(4)
  Store.create(paths_of(folders), 2, 88)
  original = sample(0, 18)
  run(folders, :put("x", original))

  var expected_lines = List<Text>(), expected_bytes = copy original
  for group, marks in is_bad {
    causes = [0, 1, 2, 3].filter(at => marks[at]).map(at => "./f{at}: corrupt")
    for position, is_marked in marks {
      if not is_marked { continue }
      file: Path = if position == 3 { "f3/parity" } else { "./f{position}/blocks" }
      var bytes = io.read(file)
      bytes[group * 2] ^= 1  // Two of these cancel in the parity, so only checksums show them.
      io.save(file, bytes)

      first = group * 6 + position * 2
      what = if position == 3 {
        "parity of group {group}"
      } else {
        "bytes {first}-{first + 1} of x"
      }

      if causes.size == 1 {
        expected_lines.push("rebuilt {what} ({causes[0]})")
      } else if position < 3 {
        expected_lines.push("lost {what} ({causes.join(", ")})")
        expected_bytes[first..first + 2].fill(0)
      }
    }
  }

  expect repair(folders) == expected_lines
  expect repair(folders) == expected_lines.filter(line => line.starts_with("lost"))

  store = Store.open(paths_of(folders), :reading)
  var salvaged = List<u8>()
  lost = fetch.file(store, "x", _ => {}, piece => salvaged.extend(piece.bytes))
  expect salvaged == expected_bytes and lost == expected_bytes.count(byte => byte == 0)
}
