// What each folder says about itself: which store it's part of, and how up to date it is.
//
// Stores have had three formats, and src/format_1/ and src/format_2/ have samples of the old ones:
//
//   1   has no stamps, or ones of a single byte, and is refused
//   2   has a stamp for each block, but its labels list no past commands. It still opens, and a
//       folder moves on to format 3 when it's next labeled
//   3   has labels that list past commands. This program writes no other
import bytes { Bytes }
import ./seal

// A group has to fit in memory.
pub type BlockSize = Int where 1 <= it <= 1 << 26
pub type BatchSize = Int where 1 <= it <= 1 << 30

// What's settled when a store is made. An update is journaled about `batch_size` bytes at a time.
// A label of format 1 lacks the last field. It still has to decode, so that its folder is refused
// and isn't taken for a damaged one.
pub data Layout {
  store_id: u64,
  folder_count: Size,
  block_size: BlockSize,
  batch_size: BatchSize,
  is_after_format_1: Bool = false,
} where folder_count >= 2

pub Layout is Bytes { is_after_format_1 as "has_long_stamps" }

// The number of data folders, which is also the position of the parity folder.
pub fn Layout.width(self) -> Size { @folder_count - 1 }

// How many commands a folder may miss. Every update saves a list this long in each label.
pub const past_limit = 1024

// The last update that a command made.
pub data Mark { generation: Size, id: u64 }

// A point in a store's history. `generation` counts updates. `id` is random, because a folder that
// was set aside may know of a different update with the same number. A command's updates share one,
// so that a file of many batches takes just one place in `past`, which lists the earlier commands.
// Those before the generation `horizon` have been dropped from it.
//
// Format 2 has no `past`. It may list each repair that took in a folder in `branches`.
pub data Version {
  generation: Size,
  id: u64,
  branches: List<u64> = [],
  past: List<Mark> = [],
  horizon: Size = 0,
}

// `oldest` is the generation of the folder that's furthest behind. It isn't forgotten, or a crash
// before it got its new label would shut it out.
pub fn Version.next(self, id: u64, oldest: Size) -> Version {
  // An update shuts out no folder that's here.
  claim every older: Version {
    if @may_follow(older) and not @has_forgotten(older) and older.generation >= oldest {
      result.may_follow(older) and not result.has_forgotten(older)
    }
  }

  // Nor does it let in one that was updated apart in format 3.
  claim every older: Version {
    if result.may_follow(older) and older.id != id and not older.past.is_empty() {
      @may_follow(older)
    }
  }

  var next = Version { ..self, generation: @generation + 1, id }
  if id != @id { next.past.push(Mark { generation: @generation, id: @id }) }
  while next.past.size > past_limit and next.past[0].generation < oldest {
    next.horizon = next.past.remove(0).generation + 1
  }

  next
}

pub fn Version.has_forgotten(self, older: Version) -> Bool { older.generation < @horizon }

// Whether a folder at `older` may just have missed some updates, and has had none of its own.
pub fn Version.may_follow(self, older: Version) -> Bool {
  if older.id == @id and older.generation <= @generation { return true }
  if @past.any(mark => mark.id == older.id and older.generation <= mark.generation) { return true }

  // If it's in format 2, and from before this history's list, only repairs show.
  older.past.is_empty()
    and @horizon == 0
    and older.generation < (@past.first()?.generation else @generation)
    and @branches.first_items(older.branches.size) == older.branches
}

// A folder that `is_under_repair` has this version's catalog, but may lack blocks and checksums.
pub data Label {
  layout: Layout,
  position: Size,
  version: Version,
  catalog_generation: Size,
  is_under_repair: Bool = false,
}

pub Label is Bytes { is_saved = true }

pub fn Label.encode(self) -> List<u8> { seal.close(0, bytes.encode(self)) }

pub fn Label.decode(record: [u8]) -> Label? { bytes.try_decode<Label>(try seal.open(0, record)) }
