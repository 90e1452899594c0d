import system { FakeDisk }
import ./fixture { files_in }
import ./group { Sum, checksum }
import ./journal { NewBlock }

with Fs, Disk, FileInfo, FileControl = FakeDisk.new()

fn paths() -> List<Path> { ["a", "b", "p"] }

// Commits a file of one block, whose parity is a copy of it.
fn commit_block(block: List<u8>) {
  var store = Store.open_to_update(paths())
  sum = Sum { value: checksum(block), stamp: 7 }
  row = Row { generation: store.next_generation(), sums: [sum, none, sum] }
  blocks: List<NewBlock> = [
    NewBlock { position: 0, bytes: block },
    NewBlock { position: 2, bytes: block },
  ]
  entry = Entry { size: block.size, extents: [catalog.Extent { first: 0, count: 1, stamp: 7 }] }
  store.commit([GroupChange { group: 0, row, blocks }], Map.of_pairs([("x", entry)]))
}

fn readings() -> List<Reading> {
  store = Store.open(paths(), :reading)
  row = store.row(0) else panic("no row")
  [store.read_block(0, row, 0), store.read_block(0, row, 2)]
}

test "a commit reaches every folder, and leaves no journal" {
  Store.create(paths(), 2, 100)
  commit_block([1, 2])
  commit_block([3, 4])
  expect readings() == [:intact([3, 4]), :intact([3, 4])]
  expect Store.open(paths(), :reading).catalog.files.keys() == ["x"]
  expect io.list_names("b") == ["blocks", "catalog.2", "checksums", "label"]
  expect io.list_names("p") == ["catalog.2", "checksums", "label", "parity"]
}

test "a folder that missed an update is stale, and stops further ones" {
  Store.create(paths(), 2, 100)
  commit_block([1, 2])
  saved = files_in("p")
  commit_block([3, 4])
  for (name, contents) in saved { io.save("p/{name}", contents) }

  expect readings() == [:intact([3, 4]), :bad(:stale)]
  expect commit_block([5, 6]) fails Refusal.needs_repair("p")
}

// Makes a store, and cuts the power after `steps` changes to the disk in its second commit.
fn crash_in_commit(steps: Int) -> Bool {
  Store.create(paths(), 2, 100)
  commit_block([1, 2])
  Disk.power_loss_after = steps
  has_committed = {
    commit_block([3, 4])
    true
  } catch _ {
    false
  }

  Disk.restart(steps)
  has_committed
}

test "an interrupted commit reads as old or new, and is then finished" {
  steps = each(0..=100)
  has_committed = crash_in_commit(steps)
  expect has_committed or steps < 100  // The range has to reach the end of the commit.

  before = readings()
  expect before == [:intact([3, 4]), :intact([3, 4])]
    or (before == [:intact([1, 2]), :intact([1, 2])] and not has_committed)

  _ = Store.open_to_update(paths())
  expect Store.open(paths(), :reading).pending is none
  expect readings() == before
}

test "a journal that's damaged stops updates" {
  Store.create(paths(), 2, 100)
  io.save("b/journal", "junk")
  expect commit_block([1, 2]) fails Refusal.needs_repair("b")
}
