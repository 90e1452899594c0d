// The small store that the tests of crashes, inputs and room begin with.
import ./fixture { Command, Files, model, paths_of, run }
import ./store { Store }

pub const folders: List<Text> = ["a", "b", "c", "p"]

// The first group is left with two blocks in use and one that's not, so its parity gets adjusted.
// A batch is two groups.
pub fn set_up() -> Files {
  Store.create(paths_of(folders), 2, 100)
  var files = Map<Text, List<u8>>()
  history: List<Command> = [
    :put("kept", [1, 2, 3]),
    :put("gone", [4]),
    :put("x", [5, 6, 7, 8, 9]),
    :remove("gone"),
  ]
  for command in history {
    run(folders, command)
    files = model(files, command) else panic("the command is valid")
  }

  files
}

// An empty file takes no slot, so this only changes whose turn it is to hold the journals.
pub fn pass_turns(count: Int) {
  for _ in 0..count { run(folders, :put("empty", [])) }
}
