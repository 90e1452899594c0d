// get.
import server/scenarios { CommandResult, read_file_bytes, write_file }
import ../fixture { files_in }
import ./machine {
  alphabet, contents, flip_byte, link, lose, on_host, parity, refused, sound, store_text,
  with_store,
}

with scenarios

test "a lost folder's blocks are rebuilt as they're read, and updates wait for a repair" {
  with_store(() => {
    _ = store_text("z", alphabet)
    lose("b")
    expect parity("get z") == CommandResult {
      stdout: alphabet,
      stderr: """
        parity: b needs repair (label: missing)
        rebuilt bytes 4-7 of z (b: missing)
        rebuilt bytes 16-19 of z (b: missing)

        """,
    }

    expect parity("put y in") == refused("b needs repair before the store can be updated")
  })
}

test "two bad blocks in a group lose just their own ranges" {
  with_store(() => {
    _ = store_text("z", alphabet)
    flip_byte("a/blocks", 5)
    flip_byte("c/blocks", 4)
    stderr = """
      lost bytes 12-15 of z (a: corrupt, c: corrupt)
      lost bytes 20-23 of z (a: corrupt, c: corrupt)
      parity: z has lost 8 bytes

      """
    expect parity("get z") == CommandResult { exit_code: 3, stdout: "abcdefghijkl", stderr }
    expect parity("get z out") == CommandResult { exit_code: 3, stderr }
    expect read_file_bytes("out") is none
    expect parity("get z out --salvage") == CommandResult { exit_code: 3, stderr }
    expect contents("out") == "abcdefghijkl\0\0\0\0qrst\0\0\0\0yz".bytes
  })
}

test "with no checksums, get names just a block and its parity, and check the whole group" {
  with_store(() => {
    _ = store_text("x", "12345678")
    for folder in ["a", "b", "c", "p"] { write_file("{folder}/checksums", "") }
    expect parity("get x") == CommandResult {
      exit_code: 3,
      stderr: """
        lost bytes 0-3 of x (a: no checksum, p: no checksum)
        lost bytes 4-7 of x (b: no checksum, p: no checksum)
        parity: x has lost 8 bytes

        """,
    }

    expect parity("check").stdout
      .starts_with("lost bytes 0-3 of x (a: no checksum, b: no checksum, p: no checksum)\n")
  })
}

test "get doesn't write into the store through a link that leads nowhere yet" {
  with_store(() => {
    _ = store_text("z", alphabet)
    link("out", "a/journal")
    expect parity("get z out").exit_code == 2
    expect parity("check") == sound
  })
}

test "get changes nothing in the store, however its output is named" {
  with_store(() => {
    _ = store_text("z", alphabet)
    is_present = each(true, false)
    name = if is_present { "blocks" } else { "journal" }
    link("folder", "a")
    link("once", if is_present { "a/blocks" } else { "a/journal" })
    link("twice", "once")
    before = on_host(() => files_in("a"))
    for out in ["a/{name}", "b/../a/{name}", "folder/{name}", "once", "twice"] {
      expect parity("get z {out}").exit_code == 2
      expect on_host(() => files_in("a")) == before
    }

    // A link to a file elsewhere is followed.
    link("elsewhere", "in")
    write_file("in", "")
    expect parity("get z elsewhere") == CommandResult {} and contents("in") == alphabet.bytes
  })
}
