// Stores whose folders are split up, repaired and used apart, and then brought together again.
import io
import system { FakeDisk }
import ./fixture { folder_names, paths_of, read_all, repair, run }
import ./refusal { Refusal }
import ./store { Store }

with Fs, Disk, FileInfo, FileControl = FakeDisk.new()

// Repairs these folders, with an empty one for each that's missing.
fn complete(folders: [Text]) {
  for path in paths_of(folders) { io.make_folders(path) }
  _ = repair(folders)
}

test "the half of a mirror that had more updates doesn't overwrite the other's files" {
  Store.create(paths_of(["a", "p"]), 2, 100)
  complete(["a", "new p"])
  run(["a", "new p"], :put("x", [1]))
  complete(["new a", "p"])
  run(["new a", "p"], :put("y", [2]))
  run(["new a", "p"], :put("z", [3]))

  expect repair(["a", "p"]) fails Refusal.different_histories(_, _)
  expect read_all(["a", "nowhere"]).keys() == ["x"]

  // Without its label, a folder is taken in like any other that's damaged.
  io.remove("p/label")
  _ = repair(["a", "p"])
  expect read_all(["nowhere", "p"]).keys() == ["x"]
}

type FolderCount = Int where 2 <= it <= 4
type UpdateCount = Int where 0 <= it <= 3

// Some of the folders, which go on without the rest if they're repaired.
data Side { is_repaired: Bool, puts: UpdateCount }

// Returns the names of the files that this side commits.
fn Side.go_on(self, name: Str, folders: [Text]) -> List<Text> {
  if not @is_repaired { return [] }
  complete(folders)
  names = List.filled_by(@puts, number => "{name}{number}")
  for file in names { run(folders, :put(file, [7])) }
  names
}

test "folders that are brought together list every committed file, or are refused" (
  count: FolderCount,
  is_left: [Bool; 4],
  left: Side,
  right: Side,
) {
  if not is_left[..count].has(true) or not is_left[..count].has(false) { return }
  folders = folder_names(count)
  Store.create(paths_of(folders), 2, 100)
  committed = left.go_on("l", List.filled_by(count, at => if is_left[at] {
    "f{at}"
  } else {
    "l{at}"
  })) + right.go_on("r", List.filled_by(count, at => if is_left[at] { "r{at}" } else { "f{at}" }))

  _ = repair(folders) catch Refusal.different_histories(_, _) {
    expect left.is_repaired and right.is_repaired
    return
  }

  expect Store.open(paths_of(folders), :reading).catalog.files.keys() == committed
}
