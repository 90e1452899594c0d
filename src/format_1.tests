// Every command on the stores in format_1/.
import server/scenarios { CommandResult, run_command, write_file }
import ./commands/machine {
  expect_all_refused, refused, replace_with_empty, whole_disk, with_machine,
}

with scenarios

// Stores in a, b and p in format 1, with blocks of four bytes:
//
//   killed     was killed once it had journaled `put late`
//   restored   has the blocks and checksums from before `new` took the slot of `old`
//   updated    is the same, after a `put` by a release that made its own stores in format 2
const format_1 = embed "format_1/"

fn unpack_format_1(store: Str) {
  for (name, bytes) in format_1 {
    if name.strip_prefix("{store}/") is some(path) { write_file(path, bytes) }
  }
}

fn refused_as_format_1(folder: Str) -> CommandResult {
  refused("{folder} was made by the first release: copy its files out with the previous release")
}

test "a store in format 1 doesn't return a removed file's bytes" {
  with_machine(() => {
    unpack_format_1("restored")
    expect run_command("-f a -f b -f p get new") == refused_as_format_1("a")
  })
}

test "every command refuses a folder in format 1 and changes nothing, whatever is beside it" {
  store = each("killed", "restored", "updated")
  position = each(0..3)
  with_machine(() => {
    unpack_format_1(store)
    expect_all_refused("-f a -f b -f p", refused_as_format_1("a"))
    before = whole_disk()
    expect run_command("-f a -f b -f p init") == refused("a isn't empty") and whole_disk() == before

    // These are a newer store's folders, empty ones, missing ones, and ones with damaged labels.
    expect run_command("-f new0 -f new1 -f new2 init").exit_code == 0
    for at in 0..3 {
      replace_with_empty("empty{at}")
      write_file("damaged{at}/label", "junk")
    }

    old_folder = ["a", "b", "p"][position]
    for kind in ["new", "empty", "missing", "damaged"] {
      folders =
        List.filled_by(3, at => if at == position { "-f {old_folder}" } else { "-f {kind}{at}" })
      expect_all_refused(folders.join(" "), refused_as_format_1(old_folder))
    }

    // It's the reason given even if the folders are too few, and out of order.
    expect_all_refused("-f p -f a", refused_as_format_1("p"))
  })
}
