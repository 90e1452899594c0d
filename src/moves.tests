// Datasets that are rearranged at each point of a put-tree. Every file is in them throughout.
import file_details
import io
import sim
import system { FileTime }
import server/scenarios { CommandResult, main_host, run_command, write_file }
import ./main as program

with scenarios

fn parity(command: Str) -> CommandResult { run_command("-f a -f p {command}") }

// Each file has a letter of its own, and nothing else tells them apart.
const dataset: List<(Text, Text)> = [("m/run/x", "A"), ("n/run/x", "B"), ("top", "C")]

// `d/a` and `d/z` are empty folders. Two files that are swapped go by way of `d/a`.
const rearrangements: List<List<(Text, Text)>> = [
  [("m/run", "a/run")],
  [("m/run", "z/run")],
  [("m/run/x", "x")],
  [("top", "z/top")],
  [("n", "o")],
  [("m/run/x", "a/x"), ("n/run/x", "m/run/x"), ("a/x", "n/run/x")],
  [("m", "a/m"), ("n", "m"), ("a/m", "n")],
]

fn rename_all(moves: [(Text, Text)]) {
  main_host().run_function(() => {
    folder = io.Folder.open_to_edit("d")
    for (from, to) in moves { folder.rename(from, to, durable: false) }
  })
}

fn make_dataset() {
  for (path, letter) in dataset { write_file("d/{path}", letter) }
  main_host().run_function(() => {
    folder = io.Folder.open_to_edit("d")
    for name in ["a", "z"] { folder.make_folders(name) }
    for (path, _) in dataset {
      file_details.set_metadata(folder, path, modified: FileTime.from_seconds(1))
    }
  })
}

fn stored_letters() -> List<Text> {
  parity("list").stdout.lines().map(line => parity("get {line[2..]}").stdout).sorted()
}

test "put-tree stores every file that's moved about meanwhile, or commits nothing" {
  set_time_limit(300s)
  moves = rearrangements[each(0..rearrangements.size)]
  is_stored_already = each(false, true)
  scenarios.run(program.main, autostart: false, () => {
    expect parity("init --block-size 4").exit_code == 0
    make_dataset()
    for operation in 1..1000 {
      _ = parity(if is_stored_already { "put-tree ds d" } else { "remove-tree ds" })
      before = parity("list")
      (run, moved) = sim.pause_at_file_operation(
        operation,
        1m,
        () => parity("put-tree ds d"),
        _ => rename_all(moves),
      )

      if run.exit_code == 0 {
        expect stored_letters() == ["A", "B", "C"]
      } else {
        expect run.exit_code == 2 and moved is not none and parity("list") == before
      }

      if moved is none { return }
      rename_all(moves.reversed().map(((from, to)) => (to, from)))
    }

    panic("put-tree never finished")
  })
}
