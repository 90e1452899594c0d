// The rule for salvage, which `get` and `get-tree` share. With it, zeros take the place of what's
// lost. Without it, writing stops at the first loss and the output isn't kept, but the rest is
// still read, to report on it.
import ./fetch
import ./report { Finding }
import ./store { Store }

// The files that are fetched into one output. `lost` counts the bytes of them all.
pub type Retrieval { salvage: Bool, lost: Size = 0 }

pub type Incomplete {}

fn Retrieval.wants_output(self) -> Bool { @salvage or @lost == 0 }

// Passes what's to be written of a file to `add`, and returns how many of its bytes are lost.
pub fn Retrieval.add_file<E>(
  edit self,
  store: Store,
  name: Str,
  tell: fn(Finding),
  add: fn([u8]) fails E,
) -> Size {
  claim never uses files except [files.read, add, tell]

  fetch.file(store, name, tell, piece => {
    if piece.is_lost { @lost += piece.bytes.size }
    if @wants_output() { add(piece.bytes) }
  })
}

// Call this inside the save, after the last file. It fails if the output mustn't be kept, which
// takes the save back.
pub fn Retrieval.finish(self) {
  if not @wants_output() { fail Incomplete {} }
}

// Runs a save of fetched files, and returns how many of their bytes are lost.
pub fn retrieve<E>(salvage: Bool, save: fn(edit Retrieval) fails E | Incomplete) -> Size {
  var retrieval = Retrieval { salvage }
  save(edit retrieval) catch Incomplete(_) {}
  retrieval.lost
}
