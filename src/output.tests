import system { FakeDisk }

with Fs, Disk, FileInfo, FileControl = FakeDisk.new()

const dataset: List<(Text, Text)> = [("a", "1234"), ("sub/deep/b", "5678"), ("sub/empty", "")]

fn fetch_succeeds() -> Bool {
  make_folder("place/out", folder => {
    for (path, text) in dataset {
      add_file(folder, path, add => for piece in text.bytes.chunks(2) { add(piece) })
    }
  }) catch _ {
    return false
  }

  true
}

fn is_complete() -> Bool {
  dataset.all(((path, text)) => Fs.files.get("place/out/{path}")?.utf8() == text)
}

test "after a kill or a power cut, the folder is complete or isn't there" {
  io.make_folders("place")
  seed = each(0..8)
  for steps in 0..1000 {
    var disk = Disk.at_snapshot()
    disk.snapshot_at = steps
    with Fs, Disk, FileInfo, FileControl = edit disk { expect fetch_succeeds() }
    with Fs, Disk, FileInfo, FileControl = disk.at_snapshot() {
      // What a kill leaves doesn't stand in the way of another try.
      expect io.exists("place/out") or fetch_succeeds()
      expect is_complete()
    }

    with Fs, Disk, FileInfo, FileControl = Disk.at_snapshot() {
      Disk.power_loss_after = steps
      has_succeeded = fetch_succeeds()
      Disk.restart(seed)
      expect is_complete() or not (has_succeeded or io.exists("place/out"))
      if has_succeeded {
        expect steps > 10
        return
      }
    }
  }

  panic("the folder was never made")
}

test "a disk error leaves the whole folder or nothing at all" {
  io.make_folders("place")
  for steps in 0..1000 {
    with Fs, Disk, FileInfo, FileControl = Disk.at_snapshot() {
      Disk.failing_changes = [steps]
      has_succeeded = fetch_succeeds()
      names = io.list_names("place")
      expect (names == ["out"] and is_complete()) or (names.is_empty() and not has_succeeded)
      if not Disk.failing_changes.is_empty() {
        expect steps > 10
        return
      }
    }
  }

  panic("the folder was never made")
}

test "a folder that appears meanwhile isn't replaced, even if it's empty" {
  io.make_folders("place")
  expect make_folder("place/out", folder => {
    add_file(folder, "a", add => add("1"))
    io.make_folders("place/out")
  }) fails io.Error { reason: :exists, .. }

  expect io.list_names("place") == ["out"] and io.list_names("place/out").is_empty()
}

// These are refused earlier too, by `Tree.check_paths`.
test "no path leads out of the folder" {
  io.make_folders("place")
  path = each("../x", "a/../../x", "/here/place/x", "../new/x", "..", "")
  expect make_folder(
    "place/out",
    folder => add_file(folder, path, add => add("1")),
  ) fails io.Error { .. }
  expect io.list_names("place").is_empty() and Fs.files.is_empty()
}
