// Stores whose folders are split up, repaired and used apart, and then brought together again.
import io
import system { FakeDisk }
import ./fixture { paths_of, read_all, repair, run }
import ./refusal { Refusal }
import ./store { Store }

with Fs, Disk, FileInfo, FileControl = FakeDisk.new()

// Repairs these folders, with an empty one for each that's missing.
fn complete(folders: [Text]) {
  for path in paths_of(folders) { io.make_folders(path) }
  _ = repair(folders)
}

test "the half of a mirror that had more updates doesn't overwrite the other's files" {
  Store.create(paths_of(["a", "p"]), 2, 100)
  complete(["a", "new p"])
  run(["a", "new p"], :put("x", [1]))
  complete(["new a", "p"])
  run(["new a", "p"], :put("y", [2]))
  run(["new a", "p"], :put("z", [3]))

  expect repair(["a", "p"]) fails Refusal.different_histories(_, _)
  expect read_all(["a", "nowhere"]).keys() == ["x"]
}
