// first_release/killed/ has a store with blocks of four bytes, as the first release wrote it. It
// was killed once it had journaled `put late`.
import io
import system { FakeDisk }
import ./fixture { Command, Files, check, expect_protected, model, repair, run }

with Fs, Disk, FileInfo, FileControl = FakeDisk.new()

const folders: List<Text> = ["a", "b", "p"]
const saved = embed "first_release/killed/"

fn set_up() -> Files {
  for (name, bytes) in saved {
    (folder, some(file)) = name.cut('/') else panic("each file is in a folder")
    io.make_folders("./{folder}")
    io.save("./{folder}/{file}", bytes)
  }

  Map.of_pairs([("kept", copy "0123456789".bytes), ("late", copy "pending".bytes)])
}

test "the first release's store is read, updated and repaired" {
  var files = set_up()
  expect check(folders).is_empty()
  expect_protected(folders, [files])

  commands: List<Command> = [:write("kept", 3, [1, 2]), :remove("late"), :put("new", [3; 9])]
  for command in commands {
    run(folders, command)
    files = model(files, command) else panic("the command is valid")
    expect_protected(folders, [files])
  }

  lost = folders[each(0..3)]
  io.remove_tree("./{lost}")
  io.make_folders("./{lost}")
  _ = repair(folders)
  expect check(folders).is_empty()
  expect_protected(folders, [files])
}
