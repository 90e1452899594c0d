// put, write and remove.
import server/scenarios {
  CommandResult, check_all_or_nothing, check_concurrent, main_host, write_file,
}
import ./machine {
  alphabet, contents, flip_byte, lose, parity, refused, replace_with_empty, sound, store_text,
  with_machine, with_store,
}

with scenarios

test "files are stored, replaced, listed and read back" {
  with_store(() => {
    expect store_text("z", alphabet) == "committed z (parity: 0 adjusted, 3 recalculated)\n"
    expect store_text("y", "1") == "committed y (parity: 0 adjusted, 1 recalculated)\n"
    expect store_text("y", "22") == "committed y (parity: 1 adjusted, 0 recalculated)\n"
    expect store_text("'an/empty one'", "")
      == "committed an/empty one (parity: 0 adjusted, 0 recalculated)\n"
    expect parity("list") == CommandResult { stdout: "0 an/empty one\n2 y\n26 z\n" }
    expect parity("get y") == CommandResult { stdout: "22" }
    expect parity("get z out") == CommandResult {} and contents("out") == alphabet.bytes

    expect parity("get x") == refused("the store has no file named x")
    expect parity("get z a/blocks") == refused("the output can't be inside a")
    expect parity("put x nothing") == refused("./nothing: no such file or folder")
    expect parity("put 'x\ny' in").exit_code == 2
  })
}

test "part of a file is overwritten, and a file is extended or removed" {
  with_store(() => {
    _ = store_text("z", alphabet)
    write_file("in", "1234")
    expect parity("write z 2 in").stdout == "committed z (parity: 0 adjusted, 1 recalculated)\n"
    expect parity("write z 26 in").exit_code == 0
    expect parity("get z") == CommandResult { stdout: "ab1234ghijklmnopqrstuvwxyz1234" }
    expect parity("write z 31 in") == refused("the offset is past the end of z, which is at 30")
    expect parity("write y 0 in") == refused("the store has no file named y")

    expect parity("remove z") == CommandResult {}
    expect parity("list") == CommandResult {}
    expect parity("remove z") == refused("the store has no file named z")
  })
}

test "a lost block can be written only whole" {
  with_store(() => {
    _ = store_text("z", "abcdefgh")
    flip_byte("a/blocks", 0)
    flip_byte("p/parity", 0)
    write_file("in", "1234")
    expect parity("write z 1 in")
      == refused("the block at offset 0 is lost, so it has to be written whole")
    expect parity("write z 0 in").exit_code == 0
    expect parity("get z") == CommandResult { stdout: "1234efgh" }
  })
}

test "an update doesn't adjust bad parity, or write beside a bad block" {
  with_store(() => {
    _ = store_text("x", "12345678")
    flip_byte("p/parity", 0)
    expect parity("put y in") == CommandResult {
      stdout: "committed y (parity: 0 adjusted, 2 recalculated)\n",
      stderr: "parity: group 0 had a bad block (p: corrupt): run repair\n",
    }

    flip_byte("a/blocks", 4)
    expect parity("put z in").stderr == "parity: group 1 had a bad block (a: corrupt): run repair\n"
    lose("b")
    for name in ["x", "y", "z"] { expect parity("get {name}").stdout == "12345678" }
  })
}

test "a group with losses takes no new blocks, and is mended once its lost files are gone" {
  with_store(() => {
    _ = store_text("x", "12345678")
    flip_byte("a/blocks", 0)
    flip_byte("b/blocks", 0)
    expect parity("repair").exit_code == 3

    write_file("in", "new")
    expect parity("put y in").stderr == "parity: group 0 had a bad block (a: corrupt): run repair\n"
    expect contents("a/blocks")[4..7] == "new".bytes
    expect parity("remove x").exit_code == 0
    expect parity("check") == sound
  })
}

test "full drives refuse a file, but still allow a repair and a removal" {
  with_machine(() => {
    expect parity("init --block-size 4096 --batch-size 20000").exit_code == 0
    write_file("in", "x".repeat(100_000))
    main_host().edit_disk(disk => { disk.free_bytes = 500_000 })
    expect parity("put x in").exit_code == 0 and parity("put y in").exit_code == 0
    size = contents("p/parity").size
    run = parity("put z in")
    expect run.exit_code == 2 and run.stderr.contains("full")
    expect contents("p/parity").size == size
    expect parity("list").stdout == "100000 x\n100000 y\n"

    replace_with_empty("b")
    expect parity("repair").exit_code == 0
    expect parity("remove y").exit_code == 0
    expect contents("p/parity").size < size
    expect parity("put z in").exit_code == 0 and parity("check") == sound
  })
}

test "two commands at once act as if one ran after the other" {
  set_time_limit(120s)
  commands: List<Text> = ["put x in", "write z 3 in", "remove z", "get z"]
  first = "-f a -f b -f c -f p {commands[each(0..4)]}"
  second = "-f a -f b -f c -f p {commands[each(0..3)]}"
  with_store(() => {
    _ = store_text("z", "abcdef")
    reads = ["list", "get x", "get z"].map(command => "-f a -f b -f c -f p {command}")
    check_concurrent(first, second, reads)
  })
}

// This also interrupts the run that recovers.
test "whatever fails, a write happens completely or not at all" {
  set_time_limit(300s)
  with_store(() => {
    _ = store_text("z", "abcdefgh")
    write_file("in", "1")

    // The folders' own files differ from run to run, since a version has a random id and a write
    // that's repeated goes to another slot. So `check` judges them.
    names: List<Text> = ["label", "blocks", "parity", "checksums", "catalog.2", "catalog.3"]
    check_all_or_nothing(
      "-f a -f b -f c -f p write z 2 in",
      reads: ["-f a -f b -f c -f p get z", "-f a -f b -f c -f p check"],
      ignored_files: ["a", "b", "c", "p"].flat_map(folder => names.map(name => "{folder}/{name}")),
    )
  })
}
