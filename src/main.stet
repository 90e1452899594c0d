// The command line. README.md describes the commands and their exit codes.
import cli
import file_details
import io
import ./drive { Drive }
import ./label { BatchSize, BlockSize }
import ./output
import ./placement { Summary }
import ./refusal { Refusal }
import ./repair as repairs
import ./report { Damage, Finding }
import ./retrieval { retrieve }
import ./scrub
import ./store { Store, check_not_within }
import ./tree { Name, Tree }
import ./update

// Nothing is written in place except by the function that journals it first.
claim never uses io.File.write_at except [Store.carry_out]

// These are the only ways to change a file, apart from the output of `get` and `get-tree`. So a
// file of blocks is cut short only by `trim`, or by a sync that failed.
claim never uses files except [
  files.read,
  io.make_folders,
  io.save_or_print,
  output.make_folder,
  output.add_file,
  Drive.open,
  Drive.allow_writes,
  Drive.reserve,
  Drive.overwrite,
  Drive.grow_to,
  Drive.sync,
  Store.trim,
  Drive.save_label,
  Drive.save_catalog,
  Drive.remove_catalogs_except,
  Drive.save_journal,
  Drive.remove_journal,
]

claim never uses io.File.resize except [Drive.grow_to, Store.trim]
claim never uses Disk.truncate_and_reopen except [Drive.sync]

// Only a repair writes to a slot that a file uses, so an update can't harm the old version.
claim before Store.commit(store, changes) {
  store.is_spared_by(changes) or Store.begin_repair called
}

// A new update never takes the place of an interrupted one's journal.
claim before Store.commit(store) { store.pending is none }

// Stores files across several folders, with parity from which any one folder can be rebuilt.
data Options {
  // each of the store's folders, always in the same order, with the parity's last
  folders: Folders,
  command: Command,
}

type Folders = List<cli.File> where it.size >= 2, "has to be given for at least two folders"

type Command =
  | init(Init)                       // make an empty store
  | put(name: Name, file: cli.File)  // store a file, or replace one
  // overwrite part of a stored file, or extend it
  | write(name: Name, offset: Size, file: cli.File)
  | remove(name: Name)                    // remove a stored file
  | get(name: Name, out: cli.File?, Get)  // copy a file out, or print it
  // store a folder's files under NAME/, in place of any that are there
  | put_tree(name: Name, folder: cli.File)
  // make the folder OUT, with the files whose names begin with NAME/
  | get_tree(name: Name, out: cli.File, Get)
  | remove_tree(name: Name)  // remove the files whose names begin with NAME/
  | list(name: Name?)        // print each file's size and name, or just a tree's
  | check                    // read everything, and list what's damaged
  | repair                   // rebuild what's damaged, and list it

data Get {
  salvage: Bool,  // write the output even if parts are lost, with zeros in their place
}

data Init {
  block_size: BlockSize = 65_536,      // the bytes in a block
  batch_size: BatchSize = 33_554_432,  // about how many bytes to journal at a time
}

Options is cli.Cli { folders as "-f --folder FOLDER", command as "COMMAND" }

Get is cli.Cli

Init is cli.Cli {
  block_size as "--block-size BYTES", batch_size as "--batch-size BYTES"
}

table Exit | code: u8 {
  done     | 0
  damaged  | 1
  failed   | 2
  lost     | 3
}

fn warn(message: Str) { io.print_error("parity: {message}") }

fn warn_of_shared_drive(paths: [Path], one: Size, other: Size) {
  pair = "{paths[min(one, other)].display()} and {paths[max(one, other)].display()}"
  warn("{pair} are on the same drive, so one failure could take both")
}

fn init(paths: [Path], options: Init) {
  Store.create(paths, options.block_size, options.batch_size)
  devices = paths.map(path => io.stat(path)?.device)
  for position, device in devices {
    if devices[..position].find(device) is some(earlier) {
      warn_of_shared_drive(paths, earlier, position)
    }
  }
}

fn open_to_read(paths: [Path]) -> Store {
  store = Store.open(paths, :reading)
  for member in store.members {
    if member.fault() is some(fault) {
      warn("{member.drive.name} needs repair (label: {fault.description})")
    }
  }

  store
}

fn listing(paths: [Path], tree: Tree?) -> List<Text> {
  store = open_to_read(paths)
  files = store.catalog.files
  names = if tree is some(chosen) { chosen.names_in(files) } else { files.keys().sorted() }
  names.map(name => "{files[name].size} {name}")
}

// The store is unlocked by the time that this prints, since its reader may go on to update it.
fn list(paths: [Path], tree: Tree?) {
  for line in listing(paths, tree) { Console.print(line) }
}

fn warn_of_damage(damage: Damage) {
  warn("group {damage.group} had a bad block ({report.describe([damage.cause])}): run repair")
}

fn announce(name: Str, summary: Summary) {
  Console.print(
    "committed {name} (parity: {summary.adjusted} adjusted, {summary.recalculated} recalculated)"
  )
}

fn put(paths: [Path], name: Str, file: Path) {
  source = file_details.open_regular_file(file)
  var store = Store.open_to_update(paths)
  announce(name, update.put(edit store, name, source, warn_of_damage))
}

fn write(paths: [Path], name: Str, offset: Size, file: Path) {
  source = file_details.open_regular_file(file)
  var store = Store.open_to_update(paths)
  announce(name, update.write(edit store, name, offset, source, warn_of_damage))
}

fn remove(paths: [Path], name: Str) {
  var store = Store.open_to_update(paths)
  update.remove(edit store, name)
}

fn put_tree(paths: [Path], tree: Tree, path: Path) {
  folder = io.Folder.open_to_read(path)
  for own in paths {
    check_not_within(path, own)
    check_not_within(own, path)
  }

  var store = Store.open_to_update(paths)
  summary = update.put_tree(edit store, tree, folder, warn_of_damage)
  counts = "files: {summary.files}, bytes: {summary.bytes}, removed: {summary.removed}"
  Console.print("committed {tree.name()} ({counts}, unchanged: {summary.unchanged})")
}

fn remove_tree(paths: [Path], tree: Tree) {
  var store = Store.open_to_update(paths)
  update.remove_tree(edit store, tree)
}

fn check_outside(out: Path, folders: [Path]) {
  // Saving would follow such a link, but `is_within` doesn't.
  if io.stat(out) is none and io.stat_no_follow(out) is not none {
    fail Refusal.dangling_link(out.display())
  }

  for folder in folders {
    if (io.is_within(out, folder) catch _ { false }) {
      fail Refusal.output_in_store(folder.display())
    }
  }
}

fn print_finding(finding: Finding) { io.print_error(finding.line()) }

fn warn_of_loss(name: Str, lost: Size) {
  if lost > 0 { warn("{name} has lost {lost.with_noun("byte", "bytes")}") }
}

fn get(paths: [Path], name: Str, out: Path?, salvage: Bool) -> Exit {
  store = open_to_read(paths)
  if out is some(file) { check_outside(file, paths) }

  lost = retrieve(salvage, (edit retrieval) => io.save_or_print(out, add => {
    _ = retrieval.add_file(store, name, print_finding, add)
    retrieval.finish()
  }))

  warn_of_loss(name, lost)
  if lost > 0 { :lost } else { :done }
}

fn get_tree(paths: [Path], tree: Tree, out: Path, salvage: Bool) -> Exit {
  claim never uses files except [files.read, Drive.open, output.make_folder, output.add_file]
  claim before output.make_folder(made, _) {
    Tree.check_paths returned _ and check_outside(made) returned _
  }

  store = open_to_read(paths)
  names = tree.names_in(store.catalog.files)
  tree.check_paths(names)
  check_outside(out, paths)

  lost = retrieve(salvage, (edit retrieval) => output.make_folder(out, folder => {
    for name in names {
      output.add_file(folder, tree.path_of(name), add => {
        warn_of_loss(name, retrieval.add_file(store, name, print_finding, add))
      })
    }

    retrieval.finish()
  }))

  if lost > 0 { :lost } else { :done }
}

data Tally { mendable: Size = 0, lost: Size = 0 }

fn Tally.print(edit self, finding: Finding) {
  Console.print(finding.line())
  if finding.outcome is :lost { @lost += 1 } else { @mendable += 1 }
}

fn check(paths: [Path]) -> Exit {
  store = Store.open(paths, :reading)
  if store.pending is not none {
    warn("the next update or repair will finish an interrupted one")
  }

  var tally = Tally {}
  scrub.check(store, finding => tally.print(finding))
  Console.print("{tally.mendable} rebuildable, {tally.lost} lost")
  if tally.lost > 0 { :lost } else if tally.mendable > 0 { :damaged } else { :done }
}

// A folder that has no label may be the mount point of a drive that isn't mounted.
fn warn_of_unlabeled_folders(paths: [Path], store: Store) {
  // A folder that can't be looked at is reported by the repair.
  devices = paths.map(path => io.stat(path)?.device catch _ { none })
  for position, member in store.members {
    if member.generation() is not none or devices[position] is none { continue }
    for other, device in devices {
      if other != position and device == devices[position] {
        warn_of_shared_drive(paths, position, other)
        break
      }
    }
  }
}

fn repair(paths: [Path]) -> Exit {
  var store = Store.open(paths, :writing), tally = Tally {}
  warn_of_unlabeled_folders(paths, store)
  was_interrupted = store.pending is not none
  repairs.run(edit store, finding => tally.print(finding))
  if was_interrupted { Console.print("finished an interrupted update") }
  Console.print("{tally.mendable} rebuilt, {tally.lost} lost")
  if tally.lost == 0 { return :done }

  warn("to protect the rest of those groups, replace or remove the damaged files and repair again")
  :lost
}

fn run(paths: [Path], command: Command) -> Exit {
  match command {
    :init(options) => init(paths, options)
    :put(name, file) => put(paths, name, file.path())
    :write(name, offset, file) => write(paths, name, offset, file.path())
    :remove(name) => remove(paths, name)
    :get(name, out, options) => return get(paths, name, out?.path(), options.salvage)
    :put_tree(name, folder) => put_tree(paths, Tree(name), folder.path())
    :get_tree(name, out, options) =>
      return get_tree(paths, Tree(name), output.path_of(out.setting()), options.salvage)
    :remove_tree(name) => remove_tree(paths, Tree(name))
    :list(name) => list(paths, name.map(given => Tree(given)))
    :repair => return repair(paths)
    :check => return check(paths)
  }

  :done
}

fn main() -> u8 {
  options = cli.read<Options>("parity") catch e { return cli.report(e) }
  exit = run(options.folders.map(folder => folder.path()), options.command) catch e {
    match e {
      Refusal(refusal) => warn(refusal.message())
      io.Error(error) => warn(error.unquoted())
    }

    Exit.failed
  }

  exit.code
}
