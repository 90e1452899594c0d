// These tests run the real main on a simulated machine.
import server/scenarios { CommandResult, read_file_bytes, remove_file, run_command, write_file }

with scenarios

// Runs a command on the store whose data is in a, b and c, and whose parity is in p.
fn parity(command: Str) -> CommandResult { run_command("-f a -f b -f c -f p {command}") }

fn with_store(scene: fn()) {
  scenarios.run(main, autostart: false, () => {
    expect parity("init --block-size 4") == CommandResult {}
    scene()
  })
}

fn refused(message: Str) -> CommandResult {
  CommandResult { exit_code: 2, stderr: "parity: {message}\n" }
}

fn contents(path: Str) -> List<u8> { read_file_bytes(path) else panic("no such file") }

test "a new store is empty, and can't be made again" {
  with_store(() => {
    expect parity("list") == CommandResult {}
    expect parity("init") == refused("a isn't empty")
  })
}

test "the folders have to be one store's, in their order" {
  with_store(() => {
    expect run_command("-f w -f x -f y -f z list") == refused("none of these folders holds a store")
    expect run_command("-f w -f x -f y -f z init").exit_code == 0
    expect run_command("-f a -f x -f c -f p list") == refused("a and x belong to different stores")
    expect run_command("-f b -f a -f c -f p list") == refused("b has to be folder number 2")
    expect run_command("-f a -f b -f c list")
      == refused("this store has 4 folders: name even a lost one")
    expect run_command("-f a list").exit_code == 2
  })
}

test "folders can't overlap" {
  with_store(() => {
    expect run_command("-f a -f ./a -f c -f p list")
      == refused("a is the same folder as ./a, or is inside it")
    expect run_command("-f x -f x/y init")
      == refused("x/y is the same folder as x, or is inside it")
  })
}

test "a store opens without some of its labels" {
  with_store(() => {
    remove_file("a/label")
    write_file("b/label", contents("b/label")[1..])
    expect parity("list").stderr
      == "parity: a needs repair (label: missing)\nparity: b needs repair (label: corrupt)\n"
  })
}
