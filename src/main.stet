// The command line. README.md describes the commands and their exit codes.
import cli
import io
import ./label { BatchSize, BlockSize }
import ./refusal { Refusal }
import ./store { Store }

// Stores files across several folders, with parity from which any one folder can be rebuilt.
data Options {
  // each of the store's folders, always in the same order, with the parity's last
  folders: Folders,
  command: Command,
}

type Folders = List<cli.File> where it.size >= 2, "has to be given for at least two folders"

type Command =
  | init(Init)  // make an empty store
  | list        // print each file's size and name

data Init {
  block_size: BlockSize = 65_536,      // the bytes in a block
  batch_size: BatchSize = 33_554_432,  // about how many bytes to journal at a time
}

Options is cli.Cli { folders as "-f --folder FOLDER", command as "COMMAND" }

Init is cli.Cli {
  block_size as "--block-size BYTES", batch_size as "--batch-size BYTES"
}

table Exit | code: u8 {
  done     | 0
  failed   | 2
}

fn warn(message: Str) { io.print_error("parity: {message}") }

fn open_to_read(paths: [Path]) -> Store {
  store = Store.open(paths, :reading)
  for member in store.members {
    if member.fault is some(fault) {
      warn("{member.drive.name} needs repair (label: {fault.description})")
    }
  }

  store
}

fn list(paths: [Path]) {
  store = open_to_read(paths)
  files = store.catalog.files
  for name in files.keys().sorted() { Console.print("{files[name].size} {name}") }
}

fn run(paths: [Path], command: Command) -> Exit {
  match command {
    :init(init) => Store.create(paths, init.block_size, init.batch_size)
    :list => list(paths)
  }

  :done
}

fn main() -> u8 {
  options = cli.read<Options>("parity") catch e { return cli.report(e) }
  exit = run(options.folders.map(folder => folder.path()), options.command) catch e {
    match e {
      Refusal(refusal) => warn(refusal.message())
      io.Error(error) => warn(error.unquoted())
    }

    Exit.failed
  }

  exit.code
}
