// A tree's names, list and remove-tree, and the tree's commands together.
import server/scenarios { CommandResult, check_concurrent, run_command }
import ./machine {
  committed, files_below, lose, parity, refused, refused_as_bad_path, sound, store_text, whole_disk,
  with_machine, with_store, write_files,
}

with scenarios

test "a dataset is stored, fetched without a folder, stored again and removed" {
  with_machine(() => {
    write_files([
      ("f", "abcd"),
      ("d/raw/2026/site 1.csv", "id,t\n1,20.5\n"),
      ("d/README", "notes\n"),
      ("d/.keep", ""),
    ])

    store = "-f a -f b -f p"
    expect run_command("{store} init --block-size 4").exit_code == 0
    expect run_command("{store} put ds/../up f")
      == CommandResult { stdout: "committed ds/../up (parity: 0 adjusted, 1 recalculated)\n" }
    expect run_command("{store} get-tree ds out") == refused_as_bad_path("ds/../up")
    expect run_command("{store} put-tree ds d") == committed("ds", 3, 18, 1)

    run = run_command("-f gone -f b -f p get-tree ds out")
    expect run.exit_code == 0 and run.stdout == "" and run.stderr.contains("rebuilt")
    expect files_below("out") == files_below("d")
    expect run_command("{store} put-tree ds2/ out") == committed("ds2", 3, 18, 0)
    expect run_command("{store} remove-tree ds") == CommandResult {}
    expect run_command("{store} list")
      == CommandResult { stdout: "0 ds2/.keep\n6 ds2/README\n12 ds2/raw/2026/site 1.csv\n" }
  })
}

test "a tree is listed and removed, and the names that only look like its own are left" {
  with_store(() => {
    for name in ["ds/b", "ds", "ds2/x", "ds/a/c", "ds/", "ds.txt", "x/ds/y"] {
      _ = store_text(name, "12")
    }

    name = each("ds", "ds/", "ds///")
    expect parity("list {name}") == CommandResult { stdout: "2 ds/\n2 ds/a/c\n2 ds/b\n" }
    expect parity("list ds/a") == CommandResult { stdout: "2 ds/a/c\n" }
    expect parity("remove-tree {name}") == CommandResult {}
    expect parity("list").stdout == "2 ds\n2 ds.txt\n2 ds2/x\n2 x/ds/y\n"
    expect parity("check") == sound

    before = whole_disk()
    for command in ["list {name}", "remove-tree {name}", "get-tree {name} out"] {
      expect parity(command) == refused("the store has no files in the tree ds")
    }

    expect whole_disk() == before
  })
}

test "a tree's name can begin with a slash, but can't be empty or only slashes" {
  with_store(() => {
    _ = store_text("/x/y", "12")
    for command in ["list", "remove-tree"] {
      expect parity("{command} ''").exit_code == 2
      for name in ["/", "//"] {
        expect parity("{command} {name}")
          == refused("{name} can't name a tree, since it has only slashes")
      }
    }

    expect parity("list /x") == CommandResult { stdout: "2 /x/y\n" }
  })
}

test "with a folder lost, a tree is listed but not removed" {
  with_store(() => {
    _ = store_text("ds/x", "12")
    lose("b")
    expect parity("remove-tree ds") == refused("b needs repair before the store can be updated")
    expect parity("list ds").stdout == "2 ds/x\n"
  })
}

test "a tree's update and another command at once act as if one ran after the other" {
  set_time_limit(120s)
  other = each("put-tree ds e", "remove-tree ds", "put ds/x in", "list ds")
  with_store(() => {
    _ = store_text("ds/old", "abcdef")
    write_files([("d/x", "12345"), ("d/y", "6"), ("e/y", "78")])
    store = "-f a -f b -f c -f p"
    reads = ["list", "get ds/x", "get ds/y"].map(command => "{store} {command}")
    check_concurrent("{store} put-tree ds d", "{store} {other}", reads)
  })
}
