// Stops a repair at each of its changes to the disk.
import io
import system { FakeDisk }
import ../fixture { check, expect_protected, paths_of, read_all, refill, repair, run, swapped }
import ../refusal { Refusal }
import ../sample { folders, pass_turns, set_up }
import ../store { Store }
import ./accidents { Accident, at_each_step, each_accident }
import ./recovery {
  commands, expect_protected_or_refused, expect_recovery, killed_with_journals, mount, read_without,
  unmount,
}

with Fs, Disk, FileInfo, FileControl = FakeDisk.new()

// Sets c aside, and has its replacement take part in 1,024 commands, of which the repair is one.
fn leave_behind_to_the_limit() {
  unmount("c")
  _ = repair(folders)
  pass_turns(1023)
}

test "an accident at any point of the repair that follows a kill and a loss" {
  set_time_limit(300s)
  accident = each_accident()
  lost = folders[each(0..4)]
  _ = set_up()

  // By this step the update is journaled, and has reached just some of the folders.
  killed = Accident.kill.strike(:update(folders, commands[1]), 40)
  with Fs, Disk, FileInfo, FileControl = take killed.disk {
    expect Store.open(paths_of(folders), :reading).pending is not none
    refill(lost, [])
    files = read_all(folders)

    for left in at_each_step(:repair(folders), [accident]) {
      expect left.was_reached or left.steps > 30
      with Fs, Disk, FileInfo, FileControl = take left.disk {
        expect read_all(folders) == files
        expect_protected_or_refused(files)
        if not left.has_succeeded { _ = repair(folders) }
        expect check(folders).is_empty()
        expect_protected(folders, [files])
      }
    }
  }
}

test "whatever a repair has listed as rebuilt stays so after a power cut" {
  set_time_limit(300s)
  Store.create(paths_of(folders), 2, 100)
  run(folders, :put("x", [7; 20]))
  io.save("c/blocks", io.read("c/blocks")[..6])  // This loses only a vacant block.
  has_bad_blocks = each(true, false)
  if has_bad_blocks { io.save("a/blocks", [0; 8]) }

  for left in at_each_step(:repair(folders), [:power_cut]) {
    with Fs, Disk, FileInfo, FileControl = take left.disk {
      for finding in check(folders) {
        expect not left.listed.has(finding.line().replace("rebuildable", "rebuilt"))
      }

      if left.has_succeeded {
        expect left.listed.size == (if has_bad_blocks { 5 } else { 1 })
        expect check(folders).is_empty()
      }
    }
  }
}

test "a repair of drives that were away doesn't stake every file on the one that stayed" {
  files = set_up()
  for folder in folders[1..] { unmount(folder) }
  _ = repair(folders)
  for folder in folders[1..] { mount(folder) }

  survivors = swapped(folders, 0, "nowhere")
  expect read_all(survivors) == files

  // The repair is killed wherever that leaves one of those drives labeled as unfinished.
  var tries = 0
  for left in at_each_step(:repair(folders), [:kill]) {
    with Fs, Disk, FileInfo, FileControl = take left.disk {
      lines = check(folders).map(finding => finding.line())
      if not lines.has("rebuildable label (./b: unfinished)") { continue }
      expect read_all(survivors) == files
      expect_recovery(0, [files])
      tries += 1
    }
  }

  expect tries > 0
}

test "a repair that's stopped never leaves a file less protected than it was" {
  set_time_limit(300s)
  _ = set_up()
  away = folders.filter(_ => each(false, true))
  if away == folders { return }
  for folder in away { unmount(folder) }
  _ = repair(folders)
  for folder in away { mount(folder) }

  before = List.filled_by(folders.size, lost => read_without(lost))
  for left in at_each_step(:repair(folders), [:kill, :torn_power_cut]) {
    with Fs, Disk, FileInfo, FileControl = take left.disk {
      for lost, safe in before {
        after = read_without(lost)
        for name, bytes in safe { expect bytes is none or after.get(name) == some(bytes) }
      }
    }
  }
}

test "a repair that's stopped doesn't shut out a folder that's as far behind as it may be" {
  set_time_limit(300s)
  _ = set_up()
  leave_behind_to_the_limit()
  mount("c")
  files = read_all(folders)

  for left in at_each_step(:repair(folders), [:kill, :torn_power_cut]) {
    with Fs, Disk, FileInfo, FileControl = take left.disk {
      _ = repair(folders)
      expect_protected(folders, [files])
    }
  }
}

test "an interrupted update counts among those that a folder has missed" {
  set_time_limit(300s)
  _ = set_up()
  leave_behind_to_the_limit()
  with Fs, Disk, FileInfo, FileControl = killed_with_journals(:put("empty", []), 2) {
    mount("c")
    expect repair(folders) fails Refusal.too_far_behind("./c")
  }
}
