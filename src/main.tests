// These tests run the real main on a simulated machine.
import file_details
import io
import sim
import server/scenarios {
  CommandResult, check_concurrent, main_host, remove_file, run_command, write_file,
}
import ./commands/machine {
  alphabet, bad_block_warning, committed, contents, deny, expect_all_refused, expect_unchanged_by,
  files_below, flip_byte, link, lose, mirror, mirror_text, on_host, parity, refused,
  replace_with_empty, same_drive, sound, store_text, whole_disk, with_machine, with_store,
  write_files,
}
import ./fixture { copy_folder, files_in, refill }
import ./group { checksum }

with scenarios

test "a new store is empty, and can't be made again" {
  with_store(() => {
    expect parity("list") == CommandResult {}
    expect parity("init") == refused("a isn't empty")
  })
}

test "init warns of folders that share a drive" {
  with_store(() => {
    expect run_command("-f x -f y init") == CommandResult {
      stderr: "parity: x and y are on the same drive, so one failure could take both\n",
    }
  })
}

test "the folders have to be one store's, in their order" {
  with_store(() => {
    expect run_command("-f w -f x -f y -f z list") == refused("none of these folders holds a store")
    expect run_command("-f w -f x -f y -f z init").exit_code == 0
    expect run_command("-f a -f x -f c -f p list") == refused("a and x belong to different stores")
    expect run_command("-f b -f a -f c -f p list") == refused("b has to be folder number 2")
    expect run_command("-f a -f b -f c list")
      == refused("this store has 4 folders: name even a lost one")
    expect run_command("-f a list").exit_code == 2
  })
}

test "folders can't overlap" {
  with_store(() => {
    expect run_command("-f a -f ./a -f c -f p list")
      == refused("a is the same folder as ./a, or is inside it")
    expect run_command("-f x -f x/y init")
      == refused("x/y is the same folder as x, or is inside it")
  })
}

test "a store opens without some of its labels" {
  with_store(() => {
    remove_file("a/label")
    write_file("b/label", contents("b/label")[1..])
    expect parity("list").stderr
      == "parity: a needs repair (label: missing)\nparity: b needs repair (label: corrupt)\n"
  })
}

test "a folder that can't be read isn't taken for a lost one" {
  with_store(() => {
    main_host().edit_disk(disk => { disk.denied = ["b"] })
    expect parity("list")
      == CommandResult { stderr: "parity: b needs repair (label: unreadable)\n" }
    expect parity("remove x") == refused("b: access is denied")
    main_host().edit_disk(disk => { disk.denied = ["a", "b", "c", "p"] })
    expect parity("list") == refused("a: access is denied")
  })
}

test "check lists damage, and changes nothing" {
  with_store(() => {
    _ = store_text("z", alphabet)
    expect parity("check") == sound

    flip_byte("a/blocks", 8)
    flip_byte("b/checksums", 0)
    flip_byte("p/parity", 0)
    remove_file("c/catalog.1")
    write_file("c/blocks", contents("c/blocks")[..7])
    before = main_host().edit_disk(disk => copy disk.files)
    expect parity("check") == CommandResult {
      exit_code: 1,
      stdout: """
        rebuildable parity of group 0 (p: corrupt)
        rebuildable bytes 20-23 of z (c: missing)
        rebuildable bytes 24-25 of z (a: corrupt)
        rebuildable checksums (b: corrupt)
        rebuildable catalog (c: missing)
        rebuildable file length (c: missing)
        6 rebuildable, 0 lost

        """,
    }

    expect main_host().edit_disk(disk => disk.files == before)
    expect parity("remove z") == refused("c needs repair before the store can be updated")

    flip_byte("b/blocks", 0)
    run = parity("check")
    expect run.exit_code == 3
    expect run.stdout.starts_with("lost bytes 4-7 of z (b: corrupt, p: corrupt)\n")
  })
}

test "repair rebuilds a lost folder, and lists what it rebuilt" {
  with_store(() => {
    _ = store_text("z", alphabet)
    lose("a")
    expect parity("repair")
      == refused("a: no such file or folder (to replace a lost folder, make an empty one)")
    write_file("a/diary", "not the store's")
    expect parity("repair") == refused("a isn't empty")

    replace_with_empty("a")
    expect parity("repair") == CommandResult {
      stdout: """
        rebuilt bytes 0-3 of z (a: missing)
        rebuilt bytes 12-15 of z (a: missing)
        rebuilt bytes 24-25 of z (a: missing)
        rebuilt checksums (a: missing)
        rebuilt label (a: missing)
        rebuilt catalog (a: missing)
        6 rebuilt, 0 lost

        """,
    }

    expect parity("check") == sound
    expect parity("repair") == CommandResult { stdout: "0 rebuilt, 0 lost\n" }
    lose(each("b", "c", "p"))
    expect parity("get z").stdout == alphabet
  })
}

test "stale parity isn't used, and the lost folder's return still saves the file" {
  with_store(() => {
    _ = store_text("x", "1234")
    old_parity = on_host(() => files_in("p"))
    _ = store_text("y", "5678")
    on_host(() => refill("p", old_parity))
    set_aside = on_host(() => files_in("a"))
    replace_with_empty("a")

    run = parity("repair")
    expect run.exit_code == 3
    expect run.stdout.lines().filter(line => line.contains(" of "))
      == ["lost bytes 0-3 of x (a: missing, p: stale)"]
    expect parity("get x").exit_code == 3
    expect parity("get y") == CommandResult { stdout: "5678" }

    on_host(() => refill("a", set_aside))
    expect parity("repair").stdout.starts_with("rebuilt parity of group 0 (p: corrupt)\n")
    expect parity("get x") == CommandResult { stdout: "1234" }
    expect parity("check") == sound
  })
}

// Leaves a mirror whose only surviving checksums are from before `n` took the slot of `o`.
fn with_outdated_checksums(scene: fn([(Text, List<u8>)])) {
  with_machine(() => {
    expect mirror("init --block-size 4").exit_code == 0
    mirror_text("o", "OLD!")
    mirror_text("k", "KEEP")
    copies = ["a/blocks", "a/checksums"].map(path => (path, contents(path)))
    expect mirror("remove o").exit_code == 0
    mirror_text("n", "NEW!")
    for (path, bytes) in copies { write_file(path, bytes) }
    set_aside = on_host(() => files_in("p"))
    lose("p")
    scene(set_aside)
  })
}

test "old checksums don't pass a removed file's bytes off as a new file's" {
  with_outdated_checksums(_ => {
    expect mirror("get n") == CommandResult {
      exit_code: 3,
      stderr: """
        parity: p needs repair (label: missing)
        lost bytes 0-3 of n (a: no checksum, p: missing)
        parity: n has lost 4 bytes

        """,
    }

    expect mirror("get k").stdout == "KEEP"
    expect mirror("check").exit_code == 3

    // Neither a repair nor a later update makes them good.
    replace_with_empty("p")
    expect mirror("repair").exit_code == 3
    mirror_text("z", "LAST")
    run = mirror("get n")
    expect run.exit_code == 3 and run.stdout == ""

    mirror_text("n", "NEW!")
    expect mirror("check") == sound
  })
}

test "a folder that turns up with the only right checksums still saves the file" {
  with_outdated_checksums(set_aside => {
    replace_with_empty("p")
    expect mirror("repair").exit_code == 3

    on_host(() => refill("p", set_aside))
    expect mirror("repair").stdout.starts_with("rebuilt bytes 0-3 of n (a: corrupt)\n")
    expect mirror("get n") == CommandResult { stdout: "NEW!" }
    expect mirror("check") == sound
  })
}

// Stores in a, b and p that the first release made, with blocks of four bytes:
//
//   killed     was killed once it had journaled `put late`
//   restored   has the blocks and checksums from before `new` took the slot of `old`
//   updated    is the same, after a `put` by a later release
const first_release = embed "first_release/"

fn unpack_first_release(store: Str) {
  for (name, bytes) in first_release {
    if name.strip_prefix("{store}/") is some(path) { write_file(path, bytes) }
  }
}

fn refused_as_first_release(folder: Str) -> CommandResult {
  refused("{folder} was made by the first release: copy its files out with the previous release")
}

test "a store that the first release made doesn't return a removed file's bytes" {
  with_machine(() => {
    unpack_first_release("restored")
    expect run_command("-f a -f b -f p get new") == refused_as_first_release("a")
  })
}

test "every command refuses a first-release folder and changes nothing, whatever is beside it" {
  store = each("killed", "restored", "updated")
  position = each(0..3)
  with_machine(() => {
    unpack_first_release(store)
    expect_all_refused("-f a -f b -f p", refused_as_first_release("a"))
    before = whole_disk()
    expect run_command("-f a -f b -f p init") == refused("a isn't empty") and whole_disk() == before

    // These are a newer store's folders, empty ones, missing ones, and ones with damaged labels.
    expect run_command("-f new0 -f new1 -f new2 init").exit_code == 0
    for at in 0..3 {
      replace_with_empty("empty{at}")
      write_file("damaged{at}/label", "junk")
    }

    old_folder = ["a", "b", "p"][position]
    for kind in ["new", "empty", "missing", "damaged"] {
      folders =
        List.filled_by(3, at => if at == position { "-f {old_folder}" } else { "-f {kind}{at}" })
      expect_all_refused(folders.join(" "), refused_as_first_release(old_folder))
    }

    // It's the reason given even if the folders are too few, and out of order.
    expect_all_refused("-f p -f a", refused_as_first_release("p"))
  })
}

test "a folder that's borrowed from a copy doesn't wipe out committed files" {
  with_machine(() => {
    (original, other) = ("-f a -f b -f p", "-f a2 -f b2 -f p2")
    write_file("f", "abcd")
    for command in ["init", "put base f"] {
      expect run_command("{original} {command}").exit_code == 0
    }

    for folder in ["a", "b", "p"] { on_host(() => copy_folder(folder, "{folder}2")) }
    expect run_command("{original} put mine f").exit_code == 0
    for command in ["put t f", "remove t"] {
      expect run_command("{other} {command}").exit_code == 0
    }

    apart = refused("b2 and a were updated apart: set one aside")
    expect run_command("-f a -f b2 -f p repair") == apart
    expect_all_refused("-f a -f b2 -f p", apart)
    expect run_command("{original} list") == CommandResult { stdout: "4 base\n4 mine\n" }
  })
}

test "a folder is replaced by one on a shared drive, and is taken in when it comes back" {
  with_machine(() => {
    (original, replaced) = ("-f a -f b -f p", "-f a -f n -f p")
    for (path, text) in [("f", "abcdefgh"), ("g", "12345678"), ("n/blocks", "")] {
      write_file(path, text)
    }

    expect run_command("{original} init --block-size 4")
      == CommandResult { stderr: same_drive("a", "b") + same_drive("a", "p") }
    expect run_command("{original} put base f")
      == CommandResult { stdout: "committed base (parity: 0 adjusted, 1 recalculated)\n" }
    expect run_command("{replaced} repair") == CommandResult {
      stdout: """
        rebuilt bytes 4-7 of base (n: missing)
        rebuilt checksums (n: missing)
        rebuilt label (n: missing)
        rebuilt catalog (n: missing)
        4 rebuilt, 0 lost

        """,
      stderr: same_drive("a", "n"),
    }

    expect run_command("{replaced} put more g")
      == CommandResult { stdout: "committed more (parity: 0 adjusted, 1 recalculated)\n" }
    expect run_command("{original} put late f")
      == refused("b needs repair before the store can be updated")
    expect run_command("{original} list") == CommandResult {
      stdout: "8 base\n8 more\n",
      stderr: "parity: b needs repair (label: stale)\n",
    }

    expect run_command("{original} repair") == CommandResult {
      stdout: """
        rebuilt bytes 4-7 of more (b: missing)
        rebuilt checksums (b: missing)
        rebuilt label (b: stale)
        rebuilt catalog (b: missing)
        4 rebuilt, 0 lost

        """,
    }

    expect run_command("-f gone -f b -f p get more") == CommandResult {
      stdout: "12345678",
      stderr: "parity: gone needs repair (label: missing)\nrebuilt bytes 0-3 of more (gone: missing)\n",
    }
  })
}

test "repair warns once for each unlabeled folder that shares a drive, and names the first other" {
  with_machine(() => {
    replace_with_empty("a")
    main_host().edit_disk(disk => disk.mount("a"))
    expect parity("init").exit_code == 0
    expect parity("repair").stderr == ""

    // Only a has a drive to itself.
    for folder in ["a", "b"] { remove_file("{folder}/label") }
    write_file("p/label", "junk")
    run = parity("repair")
    expect run.exit_code == 0 and run.stderr == same_drive("b", "c") + same_drive("b", "p")

    for folder in ["b", "c"] { remove_file("{folder}/label") }
    expect parity("repair").stderr == same_drive("b", "c").repeat(2)

    for folder in ["b", "c"] { lose(folder) }
    expect parity("repair")
      == refused("b: no such file or folder (to replace a lost folder, make an empty one)")
  })
}

test "repair warns of a shared drive even if it then can't write" {
  with_machine(() => {
    expect mirror("init").exit_code == 0
    replace_with_empty("p")
    main_host().edit_disk(disk => { disk.free_bytes = 0 })
    run = mirror("repair")
    expect run.exit_code == 2 and run.stderr.starts_with(same_drive("a", "p"))
  })
}

test "a tree is listed and removed, and the names that only look like its own are left" {
  with_store(() => {
    for name in ["ds/b", "ds", "ds2/x", "ds/a/c", "ds/", "ds.txt", "x/ds/y"] {
      _ = store_text(name, "12")
    }

    name = each("ds", "ds/", "ds///")
    expect parity("list {name}") == CommandResult { stdout: "2 ds/\n2 ds/a/c\n2 ds/b\n" }
    expect parity("list ds/a") == CommandResult { stdout: "2 ds/a/c\n" }
    expect parity("remove-tree {name}") == CommandResult {}
    expect parity("list").stdout == "2 ds\n2 ds.txt\n2 ds2/x\n2 x/ds/y\n"
    expect parity("check") == sound

    before = whole_disk()
    for command in ["list {name}", "remove-tree {name}", "get-tree {name} out"] {
      expect parity(command) == refused("the store has no files in the tree ds")
    }

    expect whole_disk() == before
  })
}

test "a tree's name can begin with a slash, but can't be empty or only slashes" {
  with_store(() => {
    _ = store_text("/x/y", "12")
    for command in ["list", "remove-tree"] {
      expect parity("{command} ''").exit_code == 2
      for name in ["/", "//"] {
        expect parity("{command} {name}")
          == refused("{name} can't name a tree, since it has only slashes")
      }
    }

    expect parity("list /x") == CommandResult { stdout: "2 /x/y\n" }
  })
}

test "with a folder lost, a tree is listed but not removed" {
  with_store(() => {
    _ = store_text("ds/x", "12")
    lose("b")
    expect parity("remove-tree ds") == refused("b needs repair before the store can be updated")
    expect parity("list ds").stdout == "2 ds/x\n"
  })
}

test "put-tree stores a folder's files, and removes the tree's others" {
  with_store(() => {
    for name in ["ds", "ds2/x", "ds/gone", "ds/z"] { _ = store_text(name, "old") }
    write_files([("d/.keep", ""), ("d/a/b/c", "12345"), ("d/a.txt", "6"), ("d/z", alphabet)])
    on_host(() => io.make_folders("d/empty/a\tb"))
    link("linked", "d")
    expect parity("put-tree ds/ {each("d", "d/", "linked")}") == committed("ds", 4, 32, 1)
    expect parity("list").stdout == "3 ds\n0 ds/.keep\n1 ds/a.txt\n5 ds/a/b/c\n26 ds/z\n3 ds2/x\n"
    expect parity("check") == sound

    lose(each("a", "b", "c"))
    for (name, text) in [
      ("ds/a/b/c", "12345"),
      ("ds/a.txt", "6"),
      ("ds/z", alphabet),
      ("ds", "old"),
    ] {
      expect parity("get {name}").stdout == text
    }
  })
}

test "a tree's small files share groups, and a tree can have only empty files" {
  with_store(() => {
    write_files([("d/1", "1"), ("d/2", "2"), ("d/3", "3"), ("e/1", "")])
    expect parity("put-tree ds d") == committed("ds", 3, 3, 0)
    expect contents("p/parity").size == 4
    expect parity("put-tree ds e") == committed("ds", 1, 0, 2)
    expect contents("p/parity").is_empty()
  })
}

// Either the tree ds has a file to lose and the folder d has some to store, or they're the same.
fn with_tree_to_replace(scene: fn()) {
  with_store(() => {
    _ = store_text("ds/old", "old")
    write_files([("d/a", alphabet), ("d/sub/b", "")])
    if each(false, true) { expect parity("put-tree ds d") == committed("ds", 2, 26, 1) }
    scene()
  })
}

test "put-tree refuses a folder with anything in it that can't be stored" {
  with_tree_to_replace(() => {
    special = "d/sub/x is neither a regular file nor a folder"
    message = match each(0..8) {
      0 => {
        link("d/sub/x", "b")
        special
      }
      1 => {
        link("d/sub/x", "nowhere")
        special
      }
      2 => {
        link("d/sub/x", ".")
        special
      }
      3 => {
        on_host(() => file_details.make_pipe("d/sub/x", 0o600))
        special
      }
      4 => {
        main_host().edit_disk(disk => { disk.denied = ["d/sub"] })
        "d/sub: access is denied"
      }
      5 => {
        on_host(() => file_details.chmod("d/sub/b", 0o200))
        "d/sub/b: access is denied"
      }
      6 => {
        write_file("d/sub/x\ry", "")
        `d/sub/x\x0dy has a name with control characters, or that isn't UTF-8`
      }
      else => {
        write_file("d/x\ny/z", "")
        `d/x\x0ay/z has a name with control characters, or that isn't UTF-8`
      }
    }

    expect_unchanged_by("put-tree ds d", refused(message))
  })
}

test "put-tree refuses what isn't a folder of files, or overlaps the store" {
  with_tree_to_replace(() => {
    on_host(() => io.make_folders("unmounted/empty"))
    write_file("a/inner/x", "1")
    link("linked", "b")
    for (folder, message) in [
      ("nothing", "nothing: no such file or folder"),
      ("in", "in: it isn't a folder"),
      ("unmounted", "unmounted has no files below it"),
      ("p", "p is the same folder as p, or is inside it"),
      ("linked", "linked is the same folder as b, or is inside it"),
      ("a/inner", "a/inner is the same folder as a, or is inside it"),
      (".", "a is the same folder as ., or is inside it"),
    ] {
      expect_unchanged_by("put-tree ds {folder}", refused(message))
    }

    expect_unchanged_by("put-tree / d", refused("/ can't name a tree, since it has only slashes"))
    lose("b")
    expect_unchanged_by("put-tree ds d", refused("b needs repair before the store can be updated"))
  })
}

test "put-tree warns once of a bad block, and puts no file beside it" {
  with_store(() => {
    _ = store_text("x", "1234")
    flip_byte("a/blocks", 0)
    if each(false, true) {
      flip_byte("p/parity", 0)
      expect parity("repair").exit_code == 3
    }

    write_files([("d/1", "1"), ("d/2", "2")])
    expect parity("put-tree ds d") == CommandResult {
      ..committed("ds", 2, 2, 0),
      stderr: "parity: group 0 had a bad block (a: corrupt): run repair\n",
    }

    lose("b")
    for name in ["1", "2"] { expect parity("get ds/{name}").stdout == name }
  })
}

test "full drives refuse a tree, and get back the space that it had taken" {
  with_machine(() => {
    expect parity("init --block-size 4096 --batch-size 20000").exit_code == 0
    write_file("d/0", "old")
    expect parity("put-tree ds d").exit_code == 0
    for number in 0..20 { write_file("d/{number}", "x".repeat(20_000)) }
    main_host().edit_disk(disk => { disk.free_bytes = 400_000 })
    run = parity("put-tree ds d")
    expect run.exit_code == 2 and run.stderr.contains("full")
    expect parity("list").stdout == "3 ds/0\n" and contents("p/parity").size == 4096
    expect parity("remove-tree ds") == CommandResult {}
  })
}

test "a dataset is stored, fetched without a folder, stored again and removed" {
  with_machine(() => {
    write_files([
      ("f", "abcd"),
      ("d/raw/2026/site 1.csv", "id,t\n1,20.5\n"),
      ("d/README", "notes\n"),
      ("d/.keep", ""),
    ])

    store = "-f a -f b -f p"
    expect run_command("{store} init --block-size 4").exit_code == 0
    expect run_command("{store} put ds/../up f")
      == CommandResult { stdout: "committed ds/../up (parity: 0 adjusted, 1 recalculated)\n" }
    expect run_command("{store} get-tree ds out") == refused_as_bad_path("ds/../up")
    expect run_command("{store} put-tree ds d") == committed("ds", 3, 18, 1)

    run = run_command("-f gone -f b -f p get-tree ds out")
    expect run.exit_code == 0 and run.stdout == "" and run.stderr.contains("rebuilt")
    expect files_below("out") == files_below("d")
    expect run_command("{store} put-tree ds2/ out") == committed("ds2", 3, 18, 0)
    expect run_command("{store} remove-tree ds") == CommandResult {}
    expect run_command("{store} list")
      == CommandResult { stdout: "0 ds2/.keep\n6 ds2/README\n12 ds2/raw/2026/site 1.csv\n" }
  })
}

fn refused_as_bad_path(name: Str) -> CommandResult {
  refused("{name} can't be made in a folder, since a part of its path is empty, . or ..")
}

test "get-tree refuses a name that can't be a path in its folder, and makes nothing" {
  with_store(() => {
    for name in ["ds/a", "ds/a.b", "ds/sub/x", "ds/sub/x!"] { _ = store_text(name, "1") }
    for name in ["ds/", "ds//abs", "ds/b/", "ds/b//c", "ds/.", "ds/./b", "ds/..", "ds/b/../../up"] {
      _ = store_text(name, "1")
      expect_unchanged_by("get-tree ds out", refused_as_bad_path(name))
      expect parity("remove {name}").exit_code == 0
    }

    for (name, file) in [("ds/a/b", "ds/a"), ("ds/sub/x/y/z", "ds/sub/x")] {
      _ = store_text(name, "1")
      expect_unchanged_by(
        "get-tree ds out --salvage",
        refused("{file} is both a file and the folder of {name}"),
      )
      expect parity("remove {name}").exit_code == 0
    }

    // The drive refuses this one, once the others have been written.
    _ = store_text("ds/{"z".repeat(256)}", "1")
    before = whole_disk()
    expect parity("get-tree ds out").exit_code == 2 and whole_disk() == before
  })
}

test "get-tree makes every other name, whatever the tree and the output are called" {
  with_store(() => {
    paths: List<Text> = [
      "...",
      "..a/.git/b.",
      ".partial-tree-of-out/x",
      ".x.0123456789abcdef.saving~",
      "x",
      "é/-",
      "z".repeat(255),
      "deep/".repeat(140) + "x",
    ]

    for path in paths { _ = store_text("/..//t/{path}", "{path.size}") }
    _ = store_text("/..//t", "not in the tree")
    out = each("out", "out/", "o".repeat(255), "é".repeat(127))
    expect parity("get-tree /..//t {out}") == CommandResult {}
    expect files_below(out.trim_suffix("/")) == Map.of(paths, path => (path, "{path.size}"))
  })
}

test "get-tree's output has to be new, in a folder that's there, and outside the store" {
  with_store(() => {
    _ = store_text("ds/x", alphabet)
    on_host(() => io.make_folders("empty"))
    link("linked", "a")
    link("dangling", "a/new")
    for (out, message) in [
      ("in", "in: it already exists"),
      ("in/", "in: it already exists"),
      ("empty", "empty: it already exists"),
      (".", ".: it already exists"),
      ("dangling", "dangling is a link that leads nowhere"),
      ("dangling/", "dangling is a link that leads nowhere"),
      ("nothing/out", "nothing/out: no such file or folder"),
      ("a/out", "the output can't be inside a"),
      ("linked/out", "the output can't be inside a"),
      ("empty/../p/out/", "the output can't be inside p"),
    ] {
      expect_unchanged_by("get-tree ds {out}", refused(message))
    }

    lose("b")
    before = whole_disk()
    expect parity("get-tree ds b").stderr.ends_with("parity: the output can't be inside b\n")
    expect whole_disk() == before
  })
}

test "get-tree reports on every file in order, and makes a tree with losses only to salvage it" {
  with_store(() => {
    write_files([("d/a.txt", "abcdef"), ("d/a/b", "ghij"), ("d/c", "klmnop"), ("d/e", "qrstu")])
    expect parity("put-tree ds d").exit_code == 0
    for (path, at) in [("a/blocks", 0), ("b/blocks", 0), ("b/blocks", 4), ("a/blocks", 8)] {
      flip_byte(path, at)
    }

    flip_byte("p/parity", 8)
    stderr = """
      lost bytes 0-3 of ds/a.txt (a: corrupt, b: corrupt)
      lost bytes 4-5 of ds/a.txt (a: corrupt, b: corrupt)
      parity: ds/a.txt has lost 6 bytes
      rebuilt bytes 4-5 of ds/c (b: corrupt)
      lost bytes 4-4 of ds/e (a: corrupt, p: corrupt)
      parity: ds/e has lost 1 byte

      """
    expect_unchanged_by("get-tree ds out", CommandResult { exit_code: 3, stderr })
    expect parity("get-tree ds out --salvage") == CommandResult { exit_code: 3, stderr }
    expect files_below("out") == Map.of_pairs([
      ("a.txt", "\0\0\0\0\0\0"),
      ("a/b", "ghij"),
      ("c", "klmnop"),
      ("e", "qrst\0"),
    ])
  })
}

test "get-tree leaves nothing behind on a drive that fills up" {
  with_store(() => {
    for name in ["ds/a/x", "ds/b/x"] { _ = store_text(name, alphabet) }
    main_host().edit_disk(disk => { disk.free_bytes = 30 })
    before = whole_disk()
    run = parity("get-tree ds out")
    expect run.exit_code == 2 and run.stderr.contains("full") and whole_disk() == before
  })
}

test "a tree's update and another command at once act as if one ran after the other" {
  set_time_limit(120s)
  other = each("put-tree ds e", "remove-tree ds", "put ds/x in", "list ds")
  with_store(() => {
    _ = store_text("ds/old", "abcdef")
    write_files([("d/x", "12345"), ("d/y", "6"), ("e/y", "78")])
    store = "-f a -f b -f c -f p"
    reads = ["list", "get ds/x", "get ds/y"].map(command => "{store} {command}")
    check_concurrent("{store} put-tree ds d", "{store} {other}", reads)
  })
}

test "put-tree counts the files that the store already has under the same names" {
  with_machine(() => {
    write_files([
      ("d/a", "abcdefgh"),
      ("d/sub/b", "12345"),
      ("d/empty", ""),
      ("d/old", "xyz"),
      ("d/cut", "uvwxyz"),
      ("e/a", "abcdefgX"),
      ("e/sub/b", "12345"),
      ("e/empty", ""),
      ("e/moved", "xyz"),
      ("e/cut", "uvwx"),
      ("f/sub/b", "12345"),
    ])

    store = "-f a -f b -f p"
    expect run_command("{store} init --block-size 4").exit_code == 0
    expect run_command("{store} put ds/a d/a")
      == CommandResult { stdout: "committed ds/a (parity: 0 adjusted, 1 recalculated)\n" }
    expect run_command("{store} put-tree ds d") == committed("ds", 5, 22, 0, unchanged: 1)
    expect run_command("{store} put-tree ds/ d") == committed("ds", 5, 22, 0, unchanged: 5)
    expect run_command("-f a -f b -f gone put-tree ds d")
      == refused("gone needs repair before the store can be updated")
    expect run_command("{store} put-tree ds e") == committed("ds", 5, 20, 1, unchanged: 2)

    run = run_command("-f gone -f b -f p get ds/a")
    expect run.exit_code == 0 and run.stdout == "abcdefgX" and run.stderr.contains("rebuilt")
    expect run_command("{store} get-tree ds out") == CommandResult {}
    expect files_below("out") == files_below("e")
    expect run_command("{store} put-tree ds f") == committed("ds", 1, 5, 4, unchanged: 1)
    expect run_command("{store} list") == CommandResult { stdout: "5 ds/sub/b\n" }
  })
}

test "an unchanged file stays where it is and takes no room, even if it was stored in pieces" {
  with_store(() => {
    _ = store_text("ds/a", "abcdefgh????mnop")
    write_files([("middle", "ijkl"), ("end", "qrstuvwxyz"), ("d/a", alphabet), ("d/b", "1234")])
    for patch in ["8 middle", "16 end"] { expect parity("write ds/a {patch}").exit_code == 0 }
    before = ["a", "b", "c"].map(folder => contents("{folder}/blocks"))

    // The new file goes in the last group's free slot.
    expect parity("put-tree ds d") == committed("ds", 2, 30, 0, unchanged: 1)
    expect contents("a/blocks") == before[0] and contents("c/blocks") == before[2]
    expect contents("b/blocks") == concat([before[1][..8], "1234"])
    lose(each("a", "b", "c"))
    expect parity("get ds/a").stdout == alphabet
  })
}

test "a file that differs in any byte, or only in its size, is stored again" {
  original = "abcdefghi\0"
  var texts: List<Text> = ["", "abcdefgh", "abcdefghi", "abcdefghi\0\0", "abcdefghi\0\0\0\0"]
  for at in 0..original.size { texts.push("{original[..at]}?{original[at + 1..]}") }
  with_store(() => {
    for text in texts {
      _ = store_text("ds/x", original)
      write_file("d/x", text)
      expect parity("put-tree ds d") == committed("ds", 1, text.size, 0)
      expect parity("get ds/x").stdout == text
    }
  })
}

test "a file that differs is stored again even if its checksum is the same" {
  (one, other) = ("abcdefghijklmnop", "00029688TmNVf1GF")
  expect checksum(one) == checksum(other)
  with_machine(() => {
    expect parity("init --block-size 16").exit_code == 0
    for text in [one, other] {
      write_file("d/x", text)
      expect parity("put-tree ds d") == committed("ds", 1, 16, 0)
      expect parity("get ds/x").stdout == text
    }
  })
}

test "put-tree writes nothing if nothing has changed, whatever the times, and needs no room" {
  with_store(() => {
    files: List<(Text, Text)> = [("d/a", alphabet), ("d/empty", "")]
    _ = store_text("ds2/other", "1")
    write_files(files)
    expect parity("put-tree ds d") == committed("ds", 2, 26, 0)
    lose("d")
    write_files(files)
    if each(false, true) {
      main_host().edit_disk(disk => { disk.free_bytes = 0 })
    }

    expect_unchanged_by("put-tree ds d", committed("ds", 2, 26, 0, unchanged: 2))
  })
}

test "put-tree commits a change that takes no block" {
  with_store(() => {
    write_file("d/a", "1")
    expect parity("put-tree ds d") == committed("ds", 1, 1, 0)
    write_file("d/empty", "")
    expect parity("put-tree ds d") == committed("ds", 2, 1, 0, unchanged: 1)
    expect parity("list").stdout == "1 ds/a\n0 ds/empty\n"
    remove_file("d/empty")
    expect parity("put-tree ds d") == committed("ds", 1, 1, 1, unchanged: 1)
    expect parity("list").stdout == "1 ds/a\n"
  })
}

test "a file that can be rebuilt is stored again, and put-tree warns and puts none beside it" {
  with_store(() => {
    write_file("d/x", "abcdefghijklmnopqrst")
    expect parity("put-tree ds d") == committed("ds", 1, 20, 0)
    for at in [0, 4] { flip_byte("a/blocks", at) }
    stderr = bad_block_warning(0, "a: corrupt") + bad_block_warning(1, "a: corrupt")

    // Group 1 has a free slot, and adjusting its parity wouldn't meet the bad block.
    write_file("d/y", "1")
    expect parity("put-tree ds d") == CommandResult { ..committed("ds", 2, 21, 0), stderr }
    expect_unchanged_by("put-tree ds d", committed("ds", 2, 21, 0, unchanged: 2))
    lose(each("a", "b", "c"))
    expect parity("get-tree ds out").exit_code == 0 and files_below("out") == files_below("d")
  })
}

test "put-tree stores again just the files of a group with losses, and warns once of each" {
  with_store(() => {
    write_files([("d/1", "abcd"), ("d/2", "efgh"), ("d/3", "ijkl"), ("d/4", "mnop")])
    expect parity("put-tree ds d") == committed("ds", 4, 16, 0)
    for folder in ["a", "b"] { flip_byte("{folder}/blocks", 0) }
    if each(false, true) { expect parity("repair").exit_code == 3 }

    expect parity("put-tree ds d") == CommandResult {
      ..committed("ds", 4, 16, 0, unchanged: 1),
      stderr: bad_block_warning(0, "a: corrupt") + bad_block_warning(0, "b: corrupt"),
    }

    expect parity("repair").exit_code == 0
    lose(each("a", "b", "c"))
    expect parity("get-tree ds out").exit_code == 0 and files_below("out") == files_below("d")
  })
}

test "a file isn't taken for unchanged because it matches what damage has left" {
  with_store(() => {
    _ = store_text("ds/x", "1234")
    flip_byte("a/blocks", 0)
    is_lost = each(false, true)
    if is_lost { flip_byte("p/parity", 0) }

    // A lost block reads as zeros when it's salvaged.
    text = each("0234", "\0\0\0\0")
    write_file("d/x", text)
    expect parity("put-tree ds d").stdout == committed("ds", 1, 4, 0).stdout
    expect parity("get ds/x") == CommandResult { stdout: text }
  })
}

test "put-tree stores a file again if its parity is bad" {
  with_machine(() => {
    store = "-f a -f b -f p"
    write_file("d/x", "abcdefgh")
    expect run_command("{store} init --block-size 4").exit_code == 0
    expect run_command("{store} put-tree ds d") == committed("ds", 1, 8, 0)
    write_file("p/parity", "XXXX")
    expect run_command("{store} put-tree ds d")
      == CommandResult { ..committed("ds", 1, 8, 0), stderr: bad_block_warning(0, "p: corrupt") }

    run = run_command("-f a -f gone -f p get ds/x")
    expect run.exit_code == 0 and run.stdout == "abcdefgh" and run.stderr.contains("rebuilt")
  })
}

test "put-tree leaves no file beside another's bad block, even a removed one's" {
  with_store(() => {
    for name in ["other", "stays"] { _ = store_text(name, "1234") }
    write_file("d/x", "abcd")
    if each(false, true) { expect parity("put ds/x d/x").exit_code == 0 }
    if each(false, true) { expect parity("remove other").exit_code == 0 }
    flip_byte("a/blocks", 0)
    expect parity("put-tree ds d").stdout == committed("ds", 1, 4, 0).stdout
    lose(each("a", "b", "c", "p"))
    expect parity("get ds/x").stdout == "abcd"
  })
}

test "put-tree saves the catalog again if only one folder has it, though no file has changed" {
  with_store(() => {
    write_file("d/x", alphabet)
    expect parity("put-tree ds d") == committed("ds", 1, 26, 0)
    for folder in ["b", "c", "p"] { remove_file("{folder}/catalog.1") }
    expect parity("put-tree ds d") == committed("ds", 1, 26, 0, unchanged: 1)
    expect parity("check") == sound
    lose("a")
    expect parity("get ds/x").stdout == alphabet
  })
}

test "put-tree asks for a repair if only one folder has a stored file's checksums" {
  with_store(() => {
    write_file("d/x", alphabet)
    expect parity("put-tree ds d") == committed("ds", 1, 26, 0)
    for folder in ["b", "c", "p"] { write_file("{folder}/checksums", "") }
    write_file("d/a new one", "1")
    expect_unchanged_by("put-tree ds d", refused("b has a bad copy of the checksums: run repair"))

    expect parity("repair").exit_code == 0
    expect parity("put-tree ds d") == committed("ds", 2, 27, 0, unchanged: 1)
    lose("a")
    expect parity("get ds/x").stdout == alphabet
  })
}

fn refused_as_later(folder: Str) -> CommandResult {
  refused(
    "{folder} has a damaged label, and a later list of files than the other folders: "
      + "removing its label gives up that list"
  )
}

// Leaves a mirror in which only a has the file `two`.
fn with_restored_half(scene: fn()) {
  with_machine(() => {
    replace_with_empty("a")
    main_host().edit_disk(disk => disk.mount("a"))
    expect mirror("init --block-size 4").exit_code == 0
    mirror_text("one", "1111")
    backup = on_host(() => files_in("p"))
    mirror_text("two", "2222")
    on_host(() => refill("p", backup))
    scene()
  })
}

test "repair doesn't erase the later files of a folder whose label is damaged, until it's removed" {
  with_restored_half(() => {
    flip_byte("a/label", 3)
    before = whole_disk()
    expect mirror("repair") == refused_as_later("a") and whole_disk() == before

    remove_file("a/label")
    expect mirror("repair").exit_code == 0
    expect mirror("list") == CommandResult { stdout: "4 one\n" }
  })
}

test "a folder with a damaged label is refused beside one that has missed every update" {
  with_machine(() => {
    write_files([("two", "2222"), ("r/parity", "")])
    expect run_command("-f m -f q init --block-size 4").exit_code == 0
    expect run_command("-f m -f r repair").stdout
      == "rebuilt label (r: missing)\n1 rebuilt, 0 lost\n"
    expect run_command("-f m -f r put two two")
      == CommandResult { stdout: "committed two (parity: 0 adjusted, 1 recalculated)\n" }
    write_file("m/label", "damaged")
    refusal = refused_as_later("m")
    expect run_command("-f m -f q repair")
      == CommandResult { ..refusal, stderr: same_drive("m", "q") + refusal.stderr }

    // An up-to-date folder keeps the file.
    expect run_command("-f m -f r repair").exit_code == 0
    expect run_command("-f m -f gone get two").stdout == "2222"
  })
}

test "a later catalog stops a repair if it can't be read, but not if it's damaged" {
  with_restored_half(() => {
    flip_byte("a/label", 3)
    deny(["a/catalog.2"])
    expect mirror("repair") == refused_as_later("a")

    deny([])
    flip_byte("a/catalog.2", 3)
    expect mirror("repair").exit_code == 0
  })
}

fn refused_as_unreadable(file: Str) -> CommandResult {
  refused("{file}: access is denied (if it can't be made readable, remove {file} and run repair)")
}

test "a label that can't be read loses no bytes, and repair says to remove it" {
  with_store(() => {
    _ = store_text("z", alphabet)
    lose("b")
    deny(["c/label"])
    run = parity("get z")
    expect run.exit_code == 0 and run.stdout == alphabet
    expect run.stderr.contains("parity: c needs repair (label: unreadable)\n")
    expect parity("check").exit_code == 1
    expect_unchanged_by("repair", refused_as_unreadable("c/label"))

    deny([])
    remove_file("c/label")
    replace_with_empty("b")
    expect parity("repair").exit_code == 0 and parity("check") == sound
  })
}

test "a journal that can't be read loses no bytes, and stops updates until it's removed" {
  with_store(() => {
    _ = store_text("z", alphabet)
    write_file("c/journal", "")
    deny(["c/journal"])
    expect parity("check") == CommandResult {
      exit_code: 1,
      stdout: "discardable journal (c: unreadable)\n1 rebuildable, 0 lost\n",
    }

    expect_unchanged_by("remove z", refused("c/journal: access is denied"))
    expect_unchanged_by("repair", refused_as_unreadable("c/journal"))
    lose("a")
    expect parity("get z").stdout == alphabet
  })
}

test "repair doesn't advise removing an unreadable label without saying what that gives up" {
  with_restored_half(() => {
    deny(each(["a/label"], ["a/label", "a/blocks"]))
    before = whole_disk()
    expect mirror("repair") == refused_as_later("a") and whole_disk() == before
  })
}

fn move(from: Path, to: Path) { on_host(() => io.rename(from, to)) }

test "a folder that's moved during put-tree isn't removed from the store" {
  set_time_limit(120s)
  with_store(() => {
    write_files([("d/incoming/run7/x", "1"), ("d/raw/y", "2")])
    on_host(() => io.make_folders("d/sorted"))
    for operation in 1..1000 {
      expect parity("put-tree ds d").exit_code == 0
      (run, moved) = sim.pause_at_file_operation(
        operation,
        1m,
        () => parity("put-tree ds d"),
        _ => move("d/incoming/run7", "d/sorted/run7"),
      )
      if moved is none { return }

      listed = parity("list").stdout
      expect run.exit_code is 0 | 2
      expect listed == "1 ds/incoming/run7/x\n1 ds/raw/y\n"
        or (listed == "1 ds/raw/y\n1 ds/sorted/run7/x\n" and run.exit_code == 0)
      move("d/sorted/run7", "d/incoming/run7")
    }

    panic("put-tree never finished")
  })
}
