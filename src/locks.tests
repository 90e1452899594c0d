// A command locks every folder, and mustn't wait for ever for one that it or its rival holds.
import file_details
import io
import system { FakeDisk }
import tasks
import ./fixture { paths_of }
import ./refusal { Refusal }
import ./store { Store }

with Fs, Disk, FileInfo, FileControl = FakeDisk.new()

const folders: List<Text> = ["a", "b", "p"]

// Whether the folders were locked within a minute, even if they were then refused.
fn gets_a_turn(names: [Text]) -> Bool {
  outcome = tasks.within(1m, () => {
    _ = Store.open(paths_of(names), :writing) catch _ { return }
  })

  outcome is :whole(_)
}

// Starts two commands while a third still has one of the folders.
fn both_get_turns(one: [Text], other: [Text], busy: Str) -> Bool {
  var lock: io.Lock? = io.lock("./{busy}/")
  (_, turns) = tasks.all(
    () => {
      _ = tasks.sleep(1s)
      lock = none
    },
    () => tasks.all(() => gets_a_turn(one), () => gets_a_turn(other)),
  )

  turns == (true, true)
}

test "a command with its folders in the wrong order doesn't hang the store" {
  Store.create(paths_of(folders), 2, 100)
  expect both_get_turns(folders, ["p", "b", "a"], busy: "b")
}

test "init refuses a link to another of its folders, even one that it has yet to make" {
  file_details.make_symlink("x", "link")
  expect tasks.within(
    1m,
    () => Store.create(["x", "link"], 2, 100),
  ) fails Refusal.overlapping_folders(_, _)
}

test "any two commands get their turns, whatever order each names the folders in" {
  Store.create(paths_of(folders), 2, 100)
  if each(false, true) {
    for folder in folders { io.remove("./{folder}/label") }
  }

  other = folders.map(_ => folders[each(0..3)])
  expect both_get_turns(folders, other, busy: folders[each(0..3)])
}
