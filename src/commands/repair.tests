// check and repair.
import server/scenarios { CommandResult, main_host, remove_file, run_command, write_file }
import ../fixture { files_in, refill }
import ./machine {
  alphabet, contents, deny, expect_unchanged_by, flip_byte, lose, mirror, mirror_text, on_host,
  parity, refused, replace_with_empty, same_drive, sound, store_text, whole_disk, with_machine,
  with_store, write_files,
}

with scenarios

fn refused_as_later(folder: Str) -> CommandResult {
  refused(
    "{folder} has a damaged label, and a later list of files than the other folders: "
      + "removing its label gives up that list"
  )
}

fn refused_as_unreadable(file: Str) -> CommandResult {
  refused("{file}: access is denied (if it can't be made readable, remove {file} and run repair)")
}

// Leaves a mirror whose only surviving checksums are from before `n` took the slot of `o`.
fn with_outdated_checksums(scene: fn([(Text, List<u8>)])) {
  with_machine(() => {
    expect mirror("init --block-size 4").exit_code == 0
    mirror_text("o", "OLD!")
    mirror_text("k", "KEEP")
    copies = ["a/blocks", "a/checksums"].map(path => (path, contents(path)))
    expect mirror("remove o").exit_code == 0
    mirror_text("n", "NEW!")
    for (path, bytes) in copies { write_file(path, bytes) }
    set_aside = on_host(() => files_in("p"))
    lose("p")
    scene(set_aside)
  })
}

// Leaves a mirror in which only a has the file `two`.
fn with_restored_half(scene: fn()) {
  with_machine(() => {
    replace_with_empty("a")
    main_host().edit_disk(disk => disk.mount("a"))
    expect mirror("init --block-size 4").exit_code == 0
    mirror_text("one", "1111")
    backup = on_host(() => files_in("p"))
    mirror_text("two", "2222")
    on_host(() => refill("p", backup))
    scene()
  })
}

test "check lists damage, and changes nothing" {
  with_store(() => {
    _ = store_text("z", alphabet)
    expect parity("check") == sound

    flip_byte("a/blocks", 8)
    flip_byte("b/checksums", 0)
    flip_byte("p/parity", 0)
    remove_file("c/catalog.1")
    write_file("c/blocks", contents("c/blocks")[..7])
    before = main_host().edit_disk(disk => copy disk.files)
    expect parity("check") == CommandResult {
      exit_code: 1,
      stdout: """
        rebuildable parity of group 0 (p: corrupt)
        rebuildable bytes 20-23 of z (c: missing)
        rebuildable bytes 24-25 of z (a: corrupt)
        rebuildable checksums (b: corrupt)
        rebuildable catalog (c: missing)
        rebuildable file length (c: missing)
        6 rebuildable, 0 lost

        """,
    }

    expect main_host().edit_disk(disk => disk.files == before)
    expect parity("remove z") == refused("c needs repair before the store can be updated")

    flip_byte("b/blocks", 0)
    run = parity("check")
    expect run.exit_code == 3
    expect run.stdout.starts_with("lost bytes 4-7 of z (b: corrupt, p: corrupt)\n")
  })
}

test "repair rebuilds a lost folder, and lists what it rebuilt" {
  with_store(() => {
    _ = store_text("z", alphabet)
    lose("a")
    expect parity("repair")
      == refused("a: no such file or folder (to replace a lost folder, make an empty one)")
    write_file("a/diary", "not the store's")
    expect parity("repair") == refused("a isn't empty")

    replace_with_empty("a")
    expect parity("repair") == CommandResult {
      stdout: """
        rebuilt bytes 0-3 of z (a: missing)
        rebuilt bytes 12-15 of z (a: missing)
        rebuilt bytes 24-25 of z (a: missing)
        rebuilt checksums (a: missing)
        rebuilt label (a: missing)
        rebuilt catalog (a: missing)
        6 rebuilt, 0 lost

        """,
    }

    expect parity("check") == sound
    expect parity("repair") == CommandResult { stdout: "0 rebuilt, 0 lost\n" }
    lose(each("b", "c", "p"))
    expect parity("get z").stdout == alphabet
  })
}

test "a folder is replaced by one on a shared drive, and is taken in when it comes back" {
  with_machine(() => {
    (original, replaced) = ("-f a -f b -f p", "-f a -f n -f p")
    for (path, text) in [("f", "abcdefgh"), ("g", "12345678"), ("n/blocks", "")] {
      write_file(path, text)
    }

    expect run_command("{original} init --block-size 4")
      == CommandResult { stderr: same_drive("a", "b") + same_drive("a", "p") }
    expect run_command("{original} put base f")
      == CommandResult { stdout: "committed base (parity: 0 adjusted, 1 recalculated)\n" }
    expect run_command("{replaced} repair") == CommandResult {
      stdout: """
        rebuilt bytes 4-7 of base (n: missing)
        rebuilt checksums (n: missing)
        rebuilt label (n: missing)
        rebuilt catalog (n: missing)
        4 rebuilt, 0 lost

        """,
      stderr: same_drive("a", "n"),
    }

    expect run_command("{replaced} put more g")
      == CommandResult { stdout: "committed more (parity: 0 adjusted, 1 recalculated)\n" }
    expect run_command("{original} put late f")
      == refused("b needs repair before the store can be updated")
    expect run_command("{original} list") == CommandResult {
      stdout: "8 base\n8 more\n",
      stderr: "parity: b needs repair (label: stale)\n",
    }

    expect run_command("{original} repair") == CommandResult {
      stdout: """
        rebuilt bytes 4-7 of more (b: missing)
        rebuilt checksums (b: missing)
        rebuilt label (b: stale)
        rebuilt catalog (b: missing)
        4 rebuilt, 0 lost

        """,
    }

    expect run_command("-f gone -f b -f p get more") == CommandResult {
      stdout: "12345678",
      stderr: "parity: gone needs repair (label: missing)\nrebuilt bytes 0-3 of more (gone: missing)\n",
    }
  })
}

test "a file that was extended is rebuildable, then lost and salvaged, and can still be removed" {
  with_store(() => {
    write_files([("start", "abcdefgh"), ("end", "ijk")])
    expect parity("put f start")
      == CommandResult { stdout: "committed f (parity: 0 adjusted, 1 recalculated)\n" }
    expect parity("write f 8 end")
      == CommandResult { stdout: "committed f (parity: 1 adjusted, 0 recalculated)\n" }

    write_file("a/blocks", "XXXX")
    expect parity("check") == CommandResult {
      exit_code: 1,
      stdout: "rebuildable bytes 0-3 of f (a: corrupt)\n1 rebuildable, 0 lost\n",
    }

    write_file("c/blocks", "YYYY")
    lost = """
      lost bytes 0-3 of f (a: corrupt, c: corrupt)
      lost bytes 8-10 of f (a: corrupt, c: corrupt)

      """
    expect parity("get f --salvage") == CommandResult {
      exit_code: 3,
      stdout: "\0\0\0\0efgh\0\0\0",
      stderr: "{lost}parity: f has lost 7 bytes\n",
    }

    run = parity("repair")
    expect run.exit_code == 3 and run.stdout == "{lost}0 rebuilt, 2 lost\n"
    expect parity("remove f") == CommandResult {}
    expect parity("check") == sound
  })
}

test "stale parity isn't used, and the lost folder's return still saves the file" {
  with_store(() => {
    _ = store_text("x", "1234")
    old_parity = on_host(() => files_in("p"))
    _ = store_text("y", "5678")
    on_host(() => refill("p", old_parity))
    set_aside = on_host(() => files_in("a"))
    replace_with_empty("a")

    run = parity("repair")
    expect run.exit_code == 3
    expect run.stdout.lines().filter(line => line.contains(" of "))
      == ["lost bytes 0-3 of x (a: missing, p: stale)"]
    expect parity("get x").exit_code == 3
    expect parity("get y") == CommandResult { stdout: "5678" }

    on_host(() => refill("a", set_aside))
    expect parity("repair").stdout.starts_with("rebuilt parity of group 0 (p: corrupt)\n")
    expect parity("get x") == CommandResult { stdout: "1234" }
    expect parity("check") == sound
  })
}

test "old checksums don't pass a removed file's bytes off as a new file's" {
  with_outdated_checksums(_ => {
    expect mirror("get n") == CommandResult {
      exit_code: 3,
      stderr: """
        parity: p needs repair (label: missing)
        lost bytes 0-3 of n (a: no checksum, p: missing)
        parity: n has lost 4 bytes

        """,
    }

    expect mirror("get k").stdout == "KEEP"
    expect mirror("check").exit_code == 3

    // Neither a repair nor a later update makes them good.
    replace_with_empty("p")
    expect mirror("repair").exit_code == 3
    mirror_text("z", "LAST")
    run = mirror("get n")
    expect run.exit_code == 3 and run.stdout == ""

    mirror_text("n", "NEW!")
    expect mirror("check") == sound
  })
}

test "a folder that turns up with the only right checksums still saves the file" {
  with_outdated_checksums(set_aside => {
    replace_with_empty("p")
    expect mirror("repair").exit_code == 3

    on_host(() => refill("p", set_aside))
    expect mirror("repair").stdout.starts_with("rebuilt bytes 0-3 of n (a: corrupt)\n")
    expect mirror("get n") == CommandResult { stdout: "NEW!" }
    expect mirror("check") == sound
  })
}

test "repair warns once for each unlabeled folder that shares a drive, and names the first other" {
  with_machine(() => {
    replace_with_empty("a")
    main_host().edit_disk(disk => disk.mount("a"))
    expect parity("init").exit_code == 0
    expect parity("repair").stderr == ""

    // Only a has a drive to itself.
    for folder in ["a", "b"] { remove_file("{folder}/label") }
    write_file("p/label", "junk")
    run = parity("repair")
    expect run.exit_code == 0 and run.stderr == same_drive("b", "c") + same_drive("b", "p")

    for folder in ["b", "c"] { remove_file("{folder}/label") }
    expect parity("repair").stderr == same_drive("b", "c").repeat(2)

    for folder in ["b", "c"] { lose(folder) }
    expect parity("repair")
      == refused("b: no such file or folder (to replace a lost folder, make an empty one)")
  })
}

test "repair warns of a shared drive even if it then can't write" {
  with_machine(() => {
    expect mirror("init").exit_code == 0
    replace_with_empty("p")
    main_host().edit_disk(disk => { disk.free_bytes = 0 })
    run = mirror("repair")
    expect run.exit_code == 2 and run.stderr.starts_with(same_drive("a", "p"))
  })
}

test "repair doesn't erase the later files of a folder whose label is damaged, until it's removed" {
  with_restored_half(() => {
    flip_byte("a/label", 3)
    before = whole_disk()
    expect mirror("repair") == refused_as_later("a") and whole_disk() == before

    remove_file("a/label")
    expect mirror("repair").exit_code == 0
    expect mirror("list") == CommandResult { stdout: "4 one\n" }
  })
}

test "a folder with a damaged label is refused beside one that has missed every update" {
  with_machine(() => {
    write_files([("two", "2222"), ("r/parity", "")])
    expect run_command("-f m -f q init --block-size 4").exit_code == 0
    expect run_command("-f m -f r repair").stdout
      == "rebuilt label (r: missing)\n1 rebuilt, 0 lost\n"
    expect run_command("-f m -f r put two two")
      == CommandResult { stdout: "committed two (parity: 0 adjusted, 1 recalculated)\n" }
    write_file("m/label", "damaged")
    refusal = refused_as_later("m")
    expect run_command("-f m -f q repair")
      == CommandResult { ..refusal, stderr: same_drive("m", "q") + refusal.stderr }

    // An up-to-date folder keeps the file.
    expect run_command("-f m -f r repair").exit_code == 0
    expect run_command("-f m -f gone get two").stdout == "2222"
  })
}

test "a later catalog stops a repair if it can't be read, but not if it's damaged" {
  with_restored_half(() => {
    flip_byte("a/label", 3)
    deny(["a/catalog.2"])
    expect mirror("repair") == refused_as_later("a")

    deny([])
    flip_byte("a/catalog.2", 3)
    expect mirror("repair").exit_code == 0
  })
}

test "a label that can't be read loses no bytes, and repair says to remove it" {
  with_store(() => {
    _ = store_text("z", alphabet)
    lose("b")
    deny(["c/label"])
    run = parity("get z")
    expect run.exit_code == 0 and run.stdout == alphabet
    expect run.stderr.contains("parity: c needs repair (label: unreadable)\n")
    expect parity("check").exit_code == 1
    expect_unchanged_by("repair", refused_as_unreadable("c/label"))

    deny([])
    remove_file("c/label")
    replace_with_empty("b")
    expect parity("repair").exit_code == 0 and parity("check") == sound
  })
}

test "a journal that can't be read loses no bytes, and stops updates until it's removed" {
  with_store(() => {
    _ = store_text("z", alphabet)
    write_file("c/journal", "")
    deny(["c/journal"])
    expect parity("check") == CommandResult {
      exit_code: 1,
      stdout: "discardable journal (c: unreadable)\n1 rebuildable, 0 lost\n",
    }

    expect_unchanged_by("remove z", refused("c/journal: access is denied"))
    expect_unchanged_by("repair", refused_as_unreadable("c/journal"))
    lose("a")
    expect parity("get z").stdout == alphabet
  })
}

test "repair doesn't advise removing an unreadable label without saying what that gives up" {
  with_restored_half(() => {
    deny(each(["a/label"], ["a/label", "a/blocks"]))
    before = whole_disk()
    expect mirror("repair") == refused_as_later("a") and whole_disk() == before
  })
}

test "of several things that can't be read, repair names a label, then a journal, then a folder" {
  with_store(() => {
    write_file("c/journal", "")
    deny(["b", "c/journal", "c/label"])
    expect_unchanged_by("repair", refused_as_unreadable("c/label"))
    deny(["b", "c/journal"])
    expect_unchanged_by("repair", refused_as_unreadable("c/journal"))
    deny(["b"])
    expect_unchanged_by(
      "repair",
      refused("b: access is denied (to replace a lost folder, make an empty one)"),
    )
  })
}

test "a journal that can't be read doesn't get a removed label taken for a damaged one" {
  with_restored_half(() => {
    remove_file("a/label")
    write_file("a/journal", "")
    deny(["a/journal"])
    expect mirror("repair") == refused_as_unreadable("a/journal")
  })
}
