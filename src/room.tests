// The room that an update has to leave on the drives.
import io
import system { FakeDisk }
import ./fixture { Command, run }
import ./sample { folders, set_up }

with Fs, Disk, FileInfo, FileControl = FakeDisk.new()

// Runs an update that takes one batch, while the first drive has this much room.
fn fits(command: Command, room: Int) -> Bool {
  Disk.free_space.answer_next(:ok(room))
  run(folders, command) catch io.Error { reason: :full, .. } { return false }
  true
}

test "a tree that only just fits leaves room for a removal, however long its list of files" {
  _ = set_up()
  tree = Command.put_tree("n".repeat(1000), List.filled_by(100, number => ("{number}", [])))
  var room = 0
  while not fits(tree, room) { room += 20_000 }
  expect fits(:remove("x"), room - io.read("a/catalog.5").size)
}
