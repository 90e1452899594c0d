// Datasets that are rearranged at each point of a put-tree. Every file is in them throughout.
import file_details
import io
import sim
import system { FileTime }
import server/scenarios { write_file }
import ./machine { mirror, on_host, parity, with_machine, with_store, write_files }

with scenarios

// Each file has a letter of its own, and nothing else tells them apart.
const dataset: List<(Text, Text)> = [("m/run/x", "A"), ("n/run/x", "B"), ("top", "C")]

// `d/a` and `d/z` are empty folders. Two files that are swapped go by way of `d/a`.
const rearrangements: List<List<(Text, Text)>> = [
  [("m/run", "a/run")],
  [("m/run", "z/run")],
  [("m/run/x", "x")],
  [("top", "z/top")],
  [("n", "o")],
  [("m/run/x", "a/x"), ("n/run/x", "m/run/x"), ("a/x", "n/run/x")],
  [("m", "a/m"), ("n", "m"), ("a/m", "n")],
]

fn rename_all(moves: [(Text, Text)]) {
  on_host(() => {
    folder = io.Folder.open_to_edit("d")
    for (from, to) in moves { folder.rename(from, to, durable: false) }
  })
}

fn make_dataset() {
  for (path, letter) in dataset { write_file("d/{path}", letter) }
  on_host(() => {
    folder = io.Folder.open_to_edit("d")
    for name in ["a", "z"] { folder.make_folders(name) }
    for (path, _) in dataset {
      file_details.set_metadata(folder, path, modified: FileTime.from_seconds(1))
    }
  })
}

fn stored_letters() -> List<Text> {
  mirror("list").stdout.lines().map(line => mirror("get {line[2..]}").stdout).sorted()
}

fn move(from: Path, to: Path) { on_host(() => io.rename(from, to)) }

test "put-tree stores every file that's moved about meanwhile, or commits nothing" {
  set_time_limit(300s)
  moves = rearrangements[each(0..rearrangements.size)]
  is_stored_already = each(false, true)
  with_machine(() => {
    expect mirror("init --block-size 4").exit_code == 0
    make_dataset()
    for operation in 1..1000 {
      _ = mirror(if is_stored_already { "put-tree ds d" } else { "remove-tree ds" })
      before = mirror("list")
      (run, moved) = sim.pause_at_file_operation(
        operation,
        1m,
        () => mirror("put-tree ds d"),
        _ => rename_all(moves),
      )

      if run.exit_code == 0 {
        expect stored_letters() == ["A", "B", "C"]
      } else {
        expect run.exit_code == 2 and moved is not none and mirror("list") == before
      }

      if moved is none { return }
      rename_all(moves.reversed().map(((from, to)) => (to, from)))
    }

    panic("put-tree never finished")
  })
}

test "a folder that's moved during put-tree isn't removed from the store" {
  set_time_limit(120s)
  with_store(() => {
    write_files([("d/incoming/run7/x", "1"), ("d/raw/y", "2")])
    on_host(() => io.make_folders("d/sorted"))
    for operation in 1..1000 {
      expect parity("put-tree ds d").exit_code == 0
      (run, moved) = sim.pause_at_file_operation(
        operation,
        1m,
        () => parity("put-tree ds d"),
        _ => move("d/incoming/run7", "d/sorted/run7"),
      )
      if moved is none { return }

      listed = parity("list").stdout
      expect run.exit_code is 0 | 2
      expect listed == "1 ds/incoming/run7/x\n1 ds/raw/y\n"
        or (listed == "1 ds/raw/y\n1 ds/sorted/run7/x\n" and run.exit_code == 0)
      move("d/sorted/run7", "d/incoming/run7")
    }

    panic("put-tree never finished")
  })
}
