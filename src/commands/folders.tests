// init, and which folders every other command takes for one store.
import server/scenarios { CommandResult, remove_file, run_command, write_file }
import ../fixture { copy_folder }
import ./machine {
  contents, deny, expect_all_refused, on_host, parity, refused, with_machine, with_store,
}

with scenarios

test "a new store is empty, and can't be made again" {
  with_store(() => {
    expect parity("list") == CommandResult {}
    expect parity("init") == refused("a isn't empty")
  })
}

test "init warns of folders that share a drive" {
  with_store(() => {
    expect run_command("-f x -f y init") == CommandResult {
      stderr: "parity: x and y are on the same drive, so one failure could take both\n",
    }
  })
}

test "the folders have to be one store's, in their order" {
  with_store(() => {
    expect run_command("-f w -f x -f y -f z list") == refused("none of these folders holds a store")
    expect run_command("-f w -f x -f y -f z init").exit_code == 0
    expect run_command("-f a -f x -f c -f p list") == refused("a and x belong to different stores")
    expect run_command("-f b -f a -f c -f p list") == refused("b has to be folder number 2")
    expect run_command("-f a -f b -f c list")
      == refused("this store has 4 folders: name even a lost one")
    expect run_command("-f a list").exit_code == 2
  })
}

test "folders can't overlap" {
  with_store(() => {
    expect run_command("-f a -f ./a -f c -f p list")
      == refused("a is the same folder as ./a, or is inside it")
    expect run_command("-f x -f x/y init")
      == refused("x/y is the same folder as x, or is inside it")
  })
}

test "a store opens without some of its labels" {
  with_store(() => {
    remove_file("a/label")
    write_file("b/label", contents("b/label")[1..])
    expect parity("list").stderr
      == "parity: a needs repair (label: missing)\nparity: b needs repair (label: corrupt)\n"
  })
}

test "a folder that can't be read isn't taken for a lost one" {
  with_store(() => {
    deny(["b"])
    expect parity("list")
      == CommandResult { stderr: "parity: b needs repair (label: unreadable)\n" }
    expect parity("remove x") == refused("b: access is denied")
    deny(["a", "b", "c", "p"])
    expect parity("list") == refused("a: access is denied")
  })
}

test "with no label to go by, a file that can't be read is named, and not called no store" {
  with_store(() => {
    for folder in ["a", "b", "c", "p"] { remove_file("{folder}/label") }
    for name in ["blocks", "label", "journal"] { write_file("b/{name}", "") }
    denied: List<Text> = ["b/blocks", "b/label", "b/journal"]
    for first, path in denied {
      deny(denied[first..])
      expect parity("list") == refused("{path}: access is denied")
    }
  })
}

test "a folder that's borrowed from a copy doesn't wipe out committed files" {
  with_machine(() => {
    (original, other) = ("-f a -f b -f p", "-f a2 -f b2 -f p2")
    write_file("f", "abcd")
    for command in ["init", "put base f"] {
      expect run_command("{original} {command}").exit_code == 0
    }

    for folder in ["a", "b", "p"] { on_host(() => copy_folder(folder, "{folder}2")) }
    expect run_command("{original} put mine f").exit_code == 0
    for command in ["put t f", "remove t"] {
      expect run_command("{other} {command}").exit_code == 0
    }

    apart = refused("b2 and a were updated apart: set one aside")
    expect run_command("-f a -f b2 -f p repair") == apart
    expect_all_refused("-f a -f b2 -f p", apart)
    expect run_command("{original} list") == CommandResult { stdout: "4 base\n4 mine\n" }
  })
}
