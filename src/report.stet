// The lines that say what was rebuilt, what could be, and what's lost.
import ./group { Fault }

pub type Outcome = rebuilt | rebuildable | lost

pub type Subject =
  | range(name: Text, first: Size, last: Size)
  | parity(group: Size)
  | checksums
  | label
  | journal
  | catalog
  | length

pub data Cause { folder: Text, fault: Fault }
pub data Damage { group: Size, cause: Cause }
pub data Finding { outcome: Outcome, subject: Subject, causes: List<Cause> }

// The bytes of a file that its block number `index` holds.
pub fn range_of(name: Str, file_size: Size, block_size: Size, index: Size) -> Subject {
  first = index * block_size
  :range(name, first, min(first + block_size, file_size) - 1)
}

pub fn describe(causes: [Cause]) -> Text {
  causes.map(cause => "{cause.folder}: {cause.fault.description}").join(", ")
}

// A damaged journal isn't rebuilt, since its update is finished from the other copy.
table verb(outcome: Outcome, subject: Subject) -> Str {
  :rebuilt     | :journal => "discarded"
  :rebuilt     | _        => "rebuilt"
  :rebuildable | :journal => "discardable"
  :rebuildable | _        => "rebuildable"
  :lost        | _        => "lost"
}

pub fn Finding.line(self) -> Text {
  subject = match @subject {
    :range(name, first, last) => "bytes {first}-{last} of {name}"
    :parity(group) => "parity of group {group}"
    :checksums => "checksums"
    :label => "label"
    :journal => "journal"
    :catalog => "catalog"
    :length => "file length"
  }

  "{verb(@outcome, @subject)} {subject} ({describe(@causes)})"
}
