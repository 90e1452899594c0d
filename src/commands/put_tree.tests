// put-tree: what it stores, what it leaves alone, what it refuses, and what it does about damage.
import file_details
import io
import server/scenarios { CommandResult, main_host, remove_file, run_command, write_file }
import ../group { checksum }
import ./machine {
  alphabet, bad_block_warning, committed, contents, deny, expect_unchanged_by, files_below,
  flip_byte, link, lose, on_host, parity, refused, sound, store_text, with_machine, with_store,
  write_files,
}

with scenarios

// Either the tree ds has a file to lose and the folder d has some to store, or they're the same.
fn with_tree_to_replace(scene: fn()) {
  with_store(() => {
    _ = store_text("ds/old", "old")
    write_files([("d/a", alphabet), ("d/sub/b", "")])
    if each(false, true) { expect parity("put-tree ds d") == committed("ds", 2, 26, 1) }
    scene()
  })
}

test "put-tree stores a folder's files, and removes the tree's others" {
  with_store(() => {
    for name in ["ds", "ds2/x", "ds/gone", "ds/z"] { _ = store_text(name, "old") }
    write_files([("d/.keep", ""), ("d/a/b/c", "12345"), ("d/a.txt", "6"), ("d/z", alphabet)])
    on_host(() => io.make_folders("d/empty/a\tb"))
    link("linked", "d")
    expect parity("put-tree ds/ {each("d", "d/", "linked")}") == committed("ds", 4, 32, 1)
    expect parity("list").stdout == "3 ds\n0 ds/.keep\n1 ds/a.txt\n5 ds/a/b/c\n26 ds/z\n3 ds2/x\n"
    expect parity("check") == sound

    lose(each("a", "b", "c"))
    for (name, text) in [
      ("ds/a/b/c", "12345"),
      ("ds/a.txt", "6"),
      ("ds/z", alphabet),
      ("ds", "old"),
    ] {
      expect parity("get {name}").stdout == text
    }
  })
}

test "a tree's small files share groups, and a tree can have only empty files" {
  with_store(() => {
    write_files([("d/1", "1"), ("d/2", "2"), ("d/3", "3"), ("e/1", "")])
    expect parity("put-tree ds d") == committed("ds", 3, 3, 0)
    expect contents("p/parity").size == 4
    expect parity("put-tree ds e") == committed("ds", 1, 0, 2)
    expect contents("p/parity").is_empty()
  })
}

test "put-tree counts the files that the store already has under the same names" {
  with_machine(() => {
    write_files([
      ("d/a", "abcdefgh"),
      ("d/sub/b", "12345"),
      ("d/empty", ""),
      ("d/old", "xyz"),
      ("d/cut", "uvwxyz"),
      ("e/a", "abcdefgX"),
      ("e/sub/b", "12345"),
      ("e/empty", ""),
      ("e/moved", "xyz"),
      ("e/cut", "uvwx"),
      ("f/sub/b", "12345"),
    ])

    store = "-f a -f b -f p"
    expect run_command("{store} init --block-size 4").exit_code == 0
    expect run_command("{store} put ds/a d/a")
      == CommandResult { stdout: "committed ds/a (parity: 0 adjusted, 1 recalculated)\n" }
    expect run_command("{store} put-tree ds d") == committed("ds", 5, 22, 0, unchanged: 1)
    expect run_command("{store} put-tree ds/ d") == committed("ds", 5, 22, 0, unchanged: 5)
    expect run_command("-f a -f b -f gone put-tree ds d")
      == refused("gone needs repair before the store can be updated")
    expect run_command("{store} put-tree ds e") == committed("ds", 5, 20, 1, unchanged: 2)

    run = run_command("-f gone -f b -f p get ds/a")
    expect run.exit_code == 0 and run.stdout == "abcdefgX" and run.stderr.contains("rebuilt")
    expect run_command("{store} get-tree ds out") == CommandResult {}
    expect files_below("out") == files_below("e")
    expect run_command("{store} put-tree ds f") == committed("ds", 1, 5, 4, unchanged: 1)
    expect run_command("{store} list") == CommandResult { stdout: "5 ds/sub/b\n" }
  })
}

test "an unchanged file stays where it is and takes no room, even if it was stored in pieces" {
  with_store(() => {
    _ = store_text("ds/a", "abcdefgh????mnop")
    write_files([("middle", "ijkl"), ("end", "qrstuvwxyz"), ("d/a", alphabet), ("d/b", "1234")])
    for patch in ["8 middle", "16 end"] { expect parity("write ds/a {patch}").exit_code == 0 }
    before = ["a", "b", "c"].map(folder => contents("{folder}/blocks"))

    // The new file goes in the last group's free slot.
    expect parity("put-tree ds d") == committed("ds", 2, 30, 0, unchanged: 1)
    expect contents("a/blocks") == before[0] and contents("c/blocks") == before[2]
    expect contents("b/blocks") == concat([before[1][..8], "1234"])
    lose(each("a", "b", "c"))
    expect parity("get ds/a").stdout == alphabet
  })
}

test "a file that differs in any byte, or only in its size, is stored again" {
  original = "abcdefghi\0"
  var texts: List<Text> = ["", "abcdefgh", "abcdefghi", "abcdefghi\0\0", "abcdefghi\0\0\0\0"]
  for at in 0..original.size { texts.push("{original[..at]}?{original[at + 1..]}") }
  with_store(() => {
    for text in texts {
      _ = store_text("ds/x", original)
      write_file("d/x", text)
      expect parity("put-tree ds d") == committed("ds", 1, text.size, 0)
      expect parity("get ds/x").stdout == text
    }
  })
}

test "a file that differs is stored again even if its checksum is the same" {
  (one, other) = ("abcdefghijklmnop", "00029688TmNVf1GF")
  expect checksum(one) == checksum(other)
  with_machine(() => {
    expect parity("init --block-size 16").exit_code == 0
    for text in [one, other] {
      write_file("d/x", text)
      expect parity("put-tree ds d") == committed("ds", 1, 16, 0)
      expect parity("get ds/x").stdout == text
    }
  })
}

test "put-tree writes nothing if nothing has changed, whatever the times, and needs no room" {
  with_store(() => {
    files: List<(Text, Text)> = [("d/a", alphabet), ("d/empty", "")]
    _ = store_text("ds2/other", "1")
    write_files(files)
    expect parity("put-tree ds d") == committed("ds", 2, 26, 0)
    lose("d")
    write_files(files)
    if each(false, true) {
      main_host().edit_disk(disk => { disk.free_bytes = 0 })
    }

    expect_unchanged_by("put-tree ds d", committed("ds", 2, 26, 0, unchanged: 2))
  })
}

test "put-tree commits a change that takes no block" {
  with_store(() => {
    write_file("d/a", "1")
    expect parity("put-tree ds d") == committed("ds", 1, 1, 0)
    write_file("d/empty", "")
    expect parity("put-tree ds d") == committed("ds", 2, 1, 0, unchanged: 1)
    expect parity("list").stdout == "1 ds/a\n0 ds/empty\n"
    remove_file("d/empty")
    expect parity("put-tree ds d") == committed("ds", 1, 1, 1, unchanged: 1)
    expect parity("list").stdout == "1 ds/a\n"
  })
}

test "put-tree refuses a folder with anything in it that can't be stored" {
  with_tree_to_replace(() => {
    special = "d/sub/x is neither a regular file nor a folder"
    message = match each(0..8) {
      0 => {
        link("d/sub/x", "b")
        special
      }
      1 => {
        link("d/sub/x", "nowhere")
        special
      }
      2 => {
        link("d/sub/x", ".")
        special
      }
      3 => {
        on_host(() => file_details.make_pipe("d/sub/x", 0o600))
        special
      }
      4 => {
        deny(["d/sub"])
        "d/sub: access is denied"
      }
      5 => {
        on_host(() => file_details.chmod("d/sub/b", 0o200))
        "d/sub/b: access is denied"
      }
      6 => {
        write_file("d/sub/x\ry", "")
        `d/sub/x\x0dy has a name with control characters, or that isn't UTF-8`
      }
      else => {
        write_file("d/x\ny/z", "")
        `d/x\x0ay/z has a name with control characters, or that isn't UTF-8`
      }
    }

    expect_unchanged_by("put-tree ds d", refused(message))
  })
}

test "put-tree refuses what isn't a folder of files, or overlaps the store" {
  with_tree_to_replace(() => {
    on_host(() => io.make_folders("unmounted/empty"))
    write_file("a/inner/x", "1")
    link("linked", "b")
    for (folder, message) in [
      ("nothing", "nothing: no such file or folder"),
      ("in", "in: it isn't a folder"),
      ("unmounted", "unmounted has no files below it"),
      ("p", "p is the same folder as p, or is inside it"),
      ("linked", "linked is the same folder as b, or is inside it"),
      ("a/inner", "a/inner is the same folder as a, or is inside it"),
      (".", "a is the same folder as ., or is inside it"),
    ] {
      expect_unchanged_by("put-tree ds {folder}", refused(message))
    }

    expect_unchanged_by("put-tree / d", refused("/ can't name a tree, since it has only slashes"))
    lose("b")
    expect_unchanged_by("put-tree ds d", refused("b needs repair before the store can be updated"))
  })
}

test "full drives refuse a tree, and get back the space that it had taken" {
  with_machine(() => {
    expect parity("init --block-size 4096 --batch-size 20000").exit_code == 0
    write_file("d/0", "old")
    expect parity("put-tree ds d").exit_code == 0
    for number in 0..20 { write_file("d/{number}", "x".repeat(20_000)) }
    main_host().edit_disk(disk => { disk.free_bytes = 400_000 })
    run = parity("put-tree ds d")
    expect run.exit_code == 2 and run.stderr.contains("full")
    expect parity("list").stdout == "3 ds/0\n" and contents("p/parity").size == 4096
    expect parity("remove-tree ds") == CommandResult {}
  })
}

test "put-tree warns once of a bad block, and puts no file beside it" {
  with_store(() => {
    _ = store_text("x", "1234")
    flip_byte("a/blocks", 0)
    if each(false, true) {
      flip_byte("p/parity", 0)
      expect parity("repair").exit_code == 3
    }

    write_files([("d/1", "1"), ("d/2", "2")])
    expect parity("put-tree ds d") == CommandResult {
      ..committed("ds", 2, 2, 0),
      stderr: "parity: group 0 had a bad block (a: corrupt): run repair\n",
    }

    lose("b")
    for name in ["1", "2"] { expect parity("get ds/{name}").stdout == name }
  })
}

test "put-tree warns at once of what comparing meets, and of the rest only if it commits" {
  with_store(() => {
    _ = store_text("x", "1234")
    flip_byte("a/blocks", 0)
    write_file("d/y", "5678")
    expect parity("put-tree ds d").exit_code == 0
    flip_byte("a/blocks", 4)

    // Comparing reads group 1, and placing tries group 0.
    (compared, placed) = (bad_block_warning(1, "a: corrupt"), bad_block_warning(0, "a: corrupt"))
    room = main_host().edit_disk(disk => replace(edit disk.free_bytes, 1000))
    run = parity("put-tree ds d")
    expect run.exit_code == 2 and run.stderr.starts_with(compared)
    expect not run.stderr.contains(placed)

    main_host().edit_disk(disk => { disk.free_bytes = room })
    expect parity("put-tree ds d")
      == CommandResult { ..committed("ds", 1, 4, 0), stderr: compared + placed }
  })
}

test "a file that can be rebuilt is stored again, and put-tree warns and puts none beside it" {
  with_store(() => {
    write_file("d/x", "abcdefghijklmnopqrst")
    expect parity("put-tree ds d") == committed("ds", 1, 20, 0)
    for at in [0, 4] { flip_byte("a/blocks", at) }
    stderr = bad_block_warning(0, "a: corrupt") + bad_block_warning(1, "a: corrupt")

    // Group 1 has a free slot, and adjusting its parity wouldn't meet the bad block.
    write_file("d/y", "1")
    expect parity("put-tree ds d") == CommandResult { ..committed("ds", 2, 21, 0), stderr }
    expect_unchanged_by("put-tree ds d", committed("ds", 2, 21, 0, unchanged: 2))
    lose(each("a", "b", "c"))
    expect parity("get-tree ds out").exit_code == 0 and files_below("out") == files_below("d")
  })
}

test "put-tree stores again just the files of a group with losses, and warns once of each" {
  with_store(() => {
    write_files([("d/1", "abcd"), ("d/2", "efgh"), ("d/3", "ijkl"), ("d/4", "mnop")])
    expect parity("put-tree ds d") == committed("ds", 4, 16, 0)
    for folder in ["a", "b"] { flip_byte("{folder}/blocks", 0) }
    if each(false, true) { expect parity("repair").exit_code == 3 }

    expect parity("put-tree ds d") == CommandResult {
      ..committed("ds", 4, 16, 0, unchanged: 1),
      stderr: bad_block_warning(0, "a: corrupt") + bad_block_warning(0, "b: corrupt"),
    }

    expect parity("repair").exit_code == 0
    lose(each("a", "b", "c"))
    expect parity("get-tree ds out").exit_code == 0 and files_below("out") == files_below("d")
  })
}

test "a file isn't taken for unchanged because it matches what damage has left" {
  with_store(() => {
    _ = store_text("ds/x", "1234")
    flip_byte("a/blocks", 0)
    is_lost = each(false, true)
    if is_lost { flip_byte("p/parity", 0) }

    // A lost block reads as zeros when it's salvaged.
    text = each("0234", "\0\0\0\0")
    write_file("d/x", text)
    expect parity("put-tree ds d").stdout == committed("ds", 1, 4, 0).stdout
    expect parity("get ds/x") == CommandResult { stdout: text }
  })
}

test "put-tree stores a file again if its parity is bad" {
  with_machine(() => {
    store = "-f a -f b -f p"
    write_file("d/x", "abcdefgh")
    expect run_command("{store} init --block-size 4").exit_code == 0
    expect run_command("{store} put-tree ds d") == committed("ds", 1, 8, 0)
    write_file("p/parity", "XXXX")
    expect run_command("{store} put-tree ds d")
      == CommandResult { ..committed("ds", 1, 8, 0), stderr: bad_block_warning(0, "p: corrupt") }

    run = run_command("-f a -f gone -f p get ds/x")
    expect run.exit_code == 0 and run.stdout == "abcdefgh" and run.stderr.contains("rebuilt")
  })
}

test "put-tree leaves no file beside another's bad block, even a removed one's" {
  with_store(() => {
    for name in ["other", "stays"] { _ = store_text(name, "1234") }
    write_file("d/x", "abcd")
    if each(false, true) { expect parity("put ds/x d/x").exit_code == 0 }
    if each(false, true) { expect parity("remove other").exit_code == 0 }
    flip_byte("a/blocks", 0)
    expect parity("put-tree ds d").stdout == committed("ds", 1, 4, 0).stdout
    lose(each("a", "b", "c", "p"))
    expect parity("get ds/x").stdout == "abcd"
  })
}

test "put-tree saves the catalog again if only one folder has it, though no file has changed" {
  with_store(() => {
    write_file("d/x", alphabet)
    expect parity("put-tree ds d") == committed("ds", 1, 26, 0)
    for folder in ["b", "c", "p"] { remove_file("{folder}/catalog.1") }
    expect parity("put-tree ds d") == committed("ds", 1, 26, 0, unchanged: 1)
    expect parity("check") == sound
    lose("a")
    expect parity("get ds/x").stdout == alphabet
  })
}

test "put-tree asks for a repair if only one folder has a stored file's checksums" {
  with_store(() => {
    write_file("d/x", alphabet)
    expect parity("put-tree ds d") == committed("ds", 1, 26, 0)
    for folder in ["b", "c", "p"] { write_file("{folder}/checksums", "") }
    write_file("d/a new one", "1")
    expect_unchanged_by("put-tree ds d", refused("b has a bad copy of the checksums: run repair"))

    expect parity("repair").exit_code == 0
    expect parity("put-tree ds d") == committed("ds", 2, 27, 0, unchanged: 1)
    lose("a")
    expect parity("get ds/x").stdout == alphabet
  })
}
