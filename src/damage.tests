// Trees that are put in a store whose damage nobody has repaired.
import io
import system { FakeDisk }
import ./fixture { Command, Files, folder_names, model, paths_of, read_all, repair, run, swapped }
import ./refusal { Refusal }
import ./store { Store }

with Fs, Disk, FileInfo, FileControl = FakeDisk.new()

type FolderCount = Int where 2 <= it <= 4
type Length = Int where 0 <= it <= 7

// What becomes of a file between the tree's two versions.
type Fate = kept | changed | added | dropped

data Dataset { files: [(Length, Fate); 3] }

fn Dataset.version(self, is_second: Bool) -> Command {
  var files: List<(Text, List<u8>)> = [("empty", [])]
  for number, (length, fate) in @files {
    if fate == (if is_second { Fate.dropped } else { Fate.added }) { continue }
    seed = if is_second and fate is :changed { number + 3 } else { number }
    files.push(("{number}", List.filled_by(length, at => u8(seed * 10 + at + 1))))
  }

  :put_tree("ds", files)
}

type Piece = blocks | checksums | catalog
type Harm = flip(at: u8) | zero | remove | restore
data Damage { folder: u8, piece: Piece, harm: Harm }
type Damages = List<Damage> where it.size <= 4

fn Piece.is_named(self, name: Str) -> Bool {
  match self {
    :blocks => name is "blocks" | "parity"
    :checksums => name == "checksums"
    :catalog => name.starts_with("catalog.")
  }
}

fn Damage.inflict(self, folders: [Text], backup: Files) {
  folder = folders[Int(@folder) % folders.size]
  name = copy io.list_names("./{folder}").first_where(each => @piece.is_named(each)) else return
  var bytes = io.read("./{folder}/{name}")
  match @harm {
    :flip(at) => if not bytes.is_empty() { bytes[Int(at) % bytes.size] ^= 1 }
    :zero => bytes.fill(0)
    :remove => return io.remove("./{folder}/{name}")
    :restore => for path, older in backup {
      if path.strip_prefix("{folder}/") is some(its) and @piece.is_named(its) { bytes = older }
    }
  }

  io.save("./{folder}/{name}", bytes)
}

// The tree's files have to be whole. Others needn't be.
fn expect_to_survive(folders: [Text], command: Command) {
  tree = model(Map(), command) else panic("the command is valid")
  expect read_all(folders, "ds/") == tree
  for lost in 0..folders.size {
    expect read_all(swapped(folders, lost, "nowhere"), "ds/") == tree
  }
}

fn labels(folders: [Text]) -> List<List<u8>> { folders.map(folder => io.read("./{folder}/label")) }

test "a tree that's put survives the loss of any folder, whatever damage the store had" (
  count: FolderCount,
  neighbors: [Length; 2],
  dataset: Dataset,
  damages: Damages,
  is_repaired_first: Bool,
) {
  folders = folder_names(count)
  Store.create(paths_of(folders), 2, 120)
  run(folders, :put("removed", List.filled(neighbors[0], u8(100))))
  run(folders, :put("other", List.filled(neighbors[1], u8(101))))
  backup = copy Fs.files
  run(folders, dataset.version(is_second: false))
  run(folders, :remove("removed"))

  for damage in damages { damage.inflict(folders, backup) }
  _ = Store.open(paths_of(folders), :reading) catch Refusal.no_catalog { return }
  if is_repaired_first { _ = repair(folders) }

  command = dataset.version(is_second: true)
  before = labels(folders)
  run(folders, command) catch Refusal(refusal) {
    // Bad blocks alone are no reason to refuse, and a repair removes every other.
    expect refusal.message().contains("repair") and labels(folders) == before
    expect not is_repaired_first
    expect damages.any(
      damage => damage.piece is :checksums
        or (damage.piece is :blocks and damage.harm is :remove | :restore)
    )
    _ = repair(folders)
    run(folders, command)
  }

  expect_to_survive(folders, command)
}

test "an unchanged tree survives beside a catalog of the same age from another history" {
  folders: List<Text> = ["a", "p"]
  command = Command.put_tree("ds", [("x", [1])])
  Store.create(paths_of(folders), 2, 120)
  var foreign = List<u8>()
  with Fs, Disk, FileInfo, FileControl = Disk.at_snapshot() {
    run(folders, :put("other", [2]))
    foreign = io.read("p/catalog.1")
  }

  run(folders, command)
  io.save("p/catalog.1", foreign)
  run(folders, command)
  expect_to_survive(folders, command)
}
