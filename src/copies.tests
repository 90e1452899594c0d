// Stores that are copied by hand, used apart, and then mixed.
import io
import system { FakeDisk }
import ./fixture {
  copy_folder, expect_protected, folder_names, paths_of, read_all, refill, repair, run,
}
import ./refusal { Refusal }
import ./store { Store }

with Fs, Disk, FileInfo, FileControl = FakeDisk.new()

// A large file takes several batches.
type Step = put | put_large | put_and_remove | write | replace_folder(which: u8) | mend_catalog
type Steps = List<Step> where it.size <= 4

fn take_steps(site: Str, folders: [Text], steps: [Step]) {
  for number, step in steps {
    name = "{site}{number}"
    match step {
      :put => run(folders, :put(name, [1]))
      :put_large => run(folders, :put(name, [2; 17]))
      :put_and_remove => {
        run(folders, :put(name, [3]))
        run(folders, :remove(name))
      }
      :write => run(folders, :write("base", 0, name.bytes))
      :replace_folder(which) => {
        refill(folders[Int(which) % folders.size], [])
        _ = repair(folders)
      }
      :mend_catalog => {
        for file in io.list_names("./{folders[0]}") {
          if file.starts_with("catalog.") { io.remove("./{folders[0]}/{file}") }
        }

        _ = repair(folders)
      }
    }
  }
}

type FolderCount = Int where 2 <= it <= 4

test "a borrowed folder is refused if both sites went on, and otherwise no file is lost" (
  count: FolderCount,
  borrowed: u8,
  shared_steps: Steps,
  our_steps: Steps,
  their_steps: Steps,
) {
  (ours, theirs) = (folder_names(count, "ours"), folder_names(count, "theirs"))
  Store.create(paths_of(ours), 2, 100)
  run(ours, :put("base", [9]))
  take_steps("shared", ours, shared_steps)
  for at in 0..count { copy_folder(ours[at], theirs[at]) }
  take_steps("ours", ours, our_steps)
  take_steps("theirs", theirs, their_steps)

  mixed =
    List.filled_by(count, at => if at == Int(borrowed) % count { theirs[at] } else { ours[at] })
  before = copy Fs.files
  if not our_steps.is_empty() and not their_steps.is_empty() {
    expect read_all(mixed) fails Refusal.different_histories(_, _)
    expect run(mixed, :remove("base")) fails Refusal.different_histories(_, _)
    expect repair(mixed) fails Refusal.different_histories(_, _)
    expect Fs.files == before

    // Without its label, the borrowed folder joins our side.
    io.remove("./{theirs[Int(borrowed) % count]}/label")
  } else if not their_steps.is_empty() {
    // All of our folders are just behind, so only the list of files is sure to be whole.
    listed = read_all(theirs).keys()
    _ = repair(mixed)
    expect Store.open(paths_of(mixed), :reading).catalog.files.keys() == listed
    return
  }

  files = read_all(ours)
  _ = repair(mixed)
  expect_protected(mixed, [files])
}

test "a backup is taken in after a file of more batches than there are commands on the list" {
  folders: List<Text> = ["a", "p"]
  Store.create(paths_of(folders), 1, 1)
  copy_folder("p", "backup")
  run(folders, :put("x", [7; 1100]))
  _ = repair(["a", "backup"])
  expect read_all(["nowhere", "backup"]) == read_all(folders)
}
