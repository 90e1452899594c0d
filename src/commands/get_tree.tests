// get-tree.
import io
import server/scenarios { CommandResult, main_host }
import ./machine {
  alphabet, expect_unchanged_by, files_below, flip_byte, link, lose, on_host, parity, refused,
  refused_as_bad_path, store_text, whole_disk, with_store, write_files,
}

with scenarios

test "get-tree makes every other name, whatever the tree and the output are called" {
  with_store(() => {
    paths: List<Text> = [
      "...",
      "..a/.git/b.",
      ".partial-tree-of-out/x",
      ".x.0123456789abcdef.saving~",
      "x",
      "é/-",
      "z".repeat(255),
      "deep/".repeat(140) + "x",
    ]

    for path in paths { _ = store_text("/..//t/{path}", "{path.size}") }
    _ = store_text("/..//t", "not in the tree")
    out = each("out", "out/", "o".repeat(255), "é".repeat(127))
    expect parity("get-tree /..//t {out}") == CommandResult {}
    expect files_below(out.trim_suffix("/")) == Map.of(paths, path => (path, "{path.size}"))
  })
}

test "get-tree refuses a name that can't be a path in its folder, and makes nothing" {
  with_store(() => {
    for name in ["ds/a", "ds/a.b", "ds/sub/x", "ds/sub/x!"] { _ = store_text(name, "1") }
    for name in ["ds/", "ds//abs", "ds/b/", "ds/b//c", "ds/.", "ds/./b", "ds/..", "ds/b/../../up"] {
      _ = store_text(name, "1")
      expect_unchanged_by("get-tree ds out", refused_as_bad_path(name))
      expect parity("remove {name}").exit_code == 0
    }

    for (name, file) in [("ds/a/b", "ds/a"), ("ds/sub/x/y/z", "ds/sub/x")] {
      _ = store_text(name, "1")
      expect_unchanged_by(
        "get-tree ds out --salvage",
        refused("{file} is both a file and the folder of {name}"),
      )
      expect parity("remove {name}").exit_code == 0
    }

    // The drive refuses this one, once the others have been written.
    _ = store_text("ds/{"z".repeat(256)}", "1")
    before = whole_disk()
    expect parity("get-tree ds out").exit_code == 2 and whole_disk() == before
  })
}

test "get-tree's output has to be new, in a folder that's there, and outside the store" {
  with_store(() => {
    _ = store_text("ds/x", alphabet)
    on_host(() => io.make_folders("empty"))
    link("linked", "a")
    link("dangling", "a/new")
    for (out, message) in [
      ("in", "in: it already exists"),
      ("in/", "in: it already exists"),
      ("empty", "empty: it already exists"),
      (".", ".: it already exists"),
      ("dangling", "dangling is a link that leads nowhere"),
      ("dangling/", "dangling is a link that leads nowhere"),
      ("nothing/out", "nothing/out: no such file or folder"),
      ("a/out", "the output can't be inside a"),
      ("linked/out", "the output can't be inside a"),
      ("empty/../p/out/", "the output can't be inside p"),
    ] {
      expect_unchanged_by("get-tree ds {out}", refused(message))
    }

    lose("b")
    before = whole_disk()
    expect parity("get-tree ds b").stderr.ends_with("parity: the output can't be inside b\n")
    expect whole_disk() == before
  })
}

test "get-tree reports on every file in order, and makes a tree with losses only to salvage it" {
  with_store(() => {
    write_files([("d/a.txt", "abcdef"), ("d/a/b", "ghij"), ("d/c", "klmnop"), ("d/e", "qrstu")])
    expect parity("put-tree ds d").exit_code == 0
    for (path, at) in [("a/blocks", 0), ("b/blocks", 0), ("b/blocks", 4), ("a/blocks", 8)] {
      flip_byte(path, at)
    }

    flip_byte("p/parity", 8)
    stderr = """
      lost bytes 0-3 of ds/a.txt (a: corrupt, b: corrupt)
      lost bytes 4-5 of ds/a.txt (a: corrupt, b: corrupt)
      parity: ds/a.txt has lost 6 bytes
      rebuilt bytes 4-5 of ds/c (b: corrupt)
      lost bytes 4-4 of ds/e (a: corrupt, p: corrupt)
      parity: ds/e has lost 1 byte

      """
    expect_unchanged_by("get-tree ds out", CommandResult { exit_code: 3, stderr })
    expect parity("get-tree ds out --salvage") == CommandResult { exit_code: 3, stderr }
    expect files_below("out") == Map.of_pairs([
      ("a.txt", "\0\0\0\0\0\0"),
      ("a/b", "ghij"),
      ("c", "klmnop"),
      ("e", "qrst\0"),
    ])
  })
}

test "get-tree leaves nothing behind on a drive that fills up" {
  with_store(() => {
    for name in ["ds/a/x", "ds/b/x"] { _ = store_text(name, alphabet) }
    main_host().edit_disk(disk => { disk.free_bytes = 30 })
    before = whole_disk()
    run = parity("get-tree ds out")
    expect run.exit_code == 2 and run.stderr.contains("full") and whole_disk() == before
  })
}
