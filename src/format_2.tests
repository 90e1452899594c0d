// format_2/ has a store with blocks of four bytes, whose labels list no past commands.
// It has had a folder replaced, and was killed once it had journaled `put late`. Two more folders
// can stand in for b: `backup` has only missed updates, and `apart` is from a copy's repair.
import io
import system { FakeDisk }
import ./fixture { Command, Files, check, expect_protected, model, refill, repair, run }
import ./refusal { Refusal }

with Fs, Disk, FileInfo, FileControl = FakeDisk.new()

const folders: List<Text> = ["a", "b", "p"]
const saved = embed "format_2/"
const commands: List<Command> = [:write("kept", 3, [1, 2]), :remove("late"), :put("new", [3; 9])]

// Returns the store's files after this many of the commands.
fn set_up(command_count: Size) -> Files {
  for (name, bytes) in saved {
    (folder, some(file)) = name.cut('/') else panic("each file is in a folder")
    io.make_folders("./{folder}")
    io.save("./{folder}/{file}", bytes)
  }

  var files: Files =
    Map.of_pairs([("kept", copy "0123456789".bytes), ("late", copy "pending".bytes)])
  for command in commands[..command_count] {
    run(folders, command)
    files = model(files, command) else panic("the command is valid")
  }

  files
}

test "a store in format 2 is read, updated and repaired" {
  files = set_up(each(0..=3))
  expect check(folders).is_empty()
  expect_protected(folders, [files])

  refill(folders[each(0..3)], [])
  _ = repair(folders)
  expect check(folders).is_empty()
  expect_protected(folders, [files])
}

test "a backup in format 2 is taken in, and a folder that was repaired apart isn't" {
  files = set_up(each(0..=3))
  expect repair(["a", "apart", "p"]) fails Refusal.different_histories(_, _)
  _ = repair(["a", "backup", "p"])
  expect_protected(["a", "backup", "p"], [files])
}
