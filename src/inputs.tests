// Inputs that change while they're being stored.
import io
import system { FakeDisk }
import tasks
import ./fixture { expect_protected, paths_of, read_all, run }
import ./sample { folders, set_up }
import ./store { Store }
import ./tree { Tree }
import ./update

with Fs, Disk, FileInfo, FileControl = FakeDisk.new()

fn put_from(source: io.File) {
  var store = Store.open_to_update(paths_of(folders))
  _ = update.put(edit store, "x", source, _ => {})
}

fn change_input_after_first_batch() {
  label = io.read("a/label")
  while io.read("a/label") == label { _ = tasks.sleep(0s) }
  io.open_to_write("in").write_at(28, [2; 4])
}

type Mishap = rewritten | lengthened | shortened | removed

// Waits until the first batch of d/a is committed.
fn Mishap.befall(self, path: Path) {
  label = io.read("a/label")
  while io.read("a/label") == label { _ = tasks.sleep(0s) }
  file = io.open_to_write(path)
  match self {
    :rewritten => file.write_at(0, [2])
    :lengthened => file.add([2])
    :shortened => file.resize(1)
    :removed => io.remove(path)
  }
}

fn put_tree_from_d() {
  var store = Store.open_to_update(paths_of(folders))
  _ = update.put_tree(edit store, Tree("ds"), io.Folder.open_to_read("d"), _ => {})
}

test "an input that changes while it's stored fails the update" {
  before = set_up()
  io.save("in", [1; 30])
  source = io.open("in")

  expect tasks.all(() => put_from(source), () => change_input_after_first_batch()) fails io.Error {
    reason: :changed,
    ..,
  }

  expect_protected(folders, [before])
}

test "a file that changes or vanishes before it has been read fails the whole tree" {
  _ = set_up()
  run(folders, :put("ds/old", [1]))
  io.make_folders("d")
  are_others_unchanged = each(false, true)
  for (name, size) in [("a", 60), ("b", 0), ("c", 3), ("e", 0)] {
    bytes = List.filled(size, u8(1))
    io.save("d/{name}", bytes)
    if are_others_unchanged and name != "a" { run(folders, :put("ds/{name}", bytes)) }
  }

  before = read_all(folders)
  name = each("a", "b", "c", "e")
  mishap = each(Mishap.all)
  if name == "a" and mishap is :removed { return }  // It's already open, so it's read whole.
  tasks.all(() => put_tree_from_d(), () => mishap.befall("d/{name}")) catch io.Error(error) {
    expect error.path == "d/{name}"
    expect error.reason == if mishap is :removed { :missing } else { :changed }
    return expect_protected(folders, [before])
  }

  panic("the tree was stored")
}
