// The list of stored files, and the slots that hold their blocks.
//
// Slots are numbered across the data folders and then down them. With three data folders, slots 0
// to 2 are the first group, and slot 4 is the second folder's block in the second group.
part proofs/catalog

import bytes { Bytes }
import ./seal
import ./stamp { Stamp, unstamped }

// A run of consecutive slots that one command wrote. Every command gives a stamp. The default is
// for format 1, which had none, and a saved field's default can't be removed.
pub data Extent { first: Size, count: Size, stamp: Stamp = unstamped }

// A stored file. Its last block is padded with zeros.
pub data Entry { size: Size = 0, extents: List<Extent> = [] }

// `generation` is that of the update that wrote it.
pub data Catalog { generation: Size = 0, files: Map<Text, Entry> = Map() }

pub Catalog is Bytes { is_saved = true }

pub fn Catalog.encode(self, store_id: u64) -> List<u8> { seal.close(store_id, bytes.encode(self)) }

pub fn Catalog.decode(store_id: u64, record: [u8]) -> Catalog? {
  bytes.try_decode<Catalog>(try seal.open(store_id, record))
}

pub spec fn Extent.has(self, slot: Int) -> Bool { @first <= slot < @first + @count }

// The number of blocks that these extents put in a slot.
pub spec fn blocks_in(extents: [Extent], slot: Int) -> Int {
  extents.count(extent => extent.has(slot))
}

// The number of blocks that all of these files put in a slot.
pub spec fn load(files: Map<Text, Entry>, slot: Int) -> Int {
  files.values().sum(entry => blocks_in(entry.extents, slot))
}

pub spec fn share_no_slot(files: Map<Text, Entry>) -> Bool {
  every slot: Int { load(files, slot) <= 1 }
}

pub fn Entry.block_count(self) -> Int { @extents.sum(extent => extent.count) }

// Adds blocks to the end of the file, without changing its size.
pub fn Entry.extend(edit self, extent: Extent) {
  claim every slot: Int {
    blocks_in(@extents, slot) == blocks_in(old @extents, slot) + Int(extent.has(slot))
  }

  if edit @extents.last() is some(last)
      and last.first + last.count == extent.first
      and last.stamp == extent.stamp {
    last.count += extent.count
  } else {
    @extents.push(extent)
  }
}

// The number of a file's blocks, from number `from` up to `to`, that are in a slot.
pub spec fn blocks_between(extents: [Extent], from: Int, to: Int, slot: Int) -> Int {
  last = extents.last() else return 0
  earlier = extents[..extents.size - 1]
  index = earlier.sum(extent => extent.count) + slot - last.first
  blocks_between(earlier, from, to, slot) + Int(last.has(slot) and from <= index < to)
}

// Returns the slots of those blocks in `from..to` that the file has.
pub fn Entry.extents_in(self, from: Int, to: Int) -> List<Extent> {
  claim every slot: Int {
    blocks_in(result, slot) == blocks_between(@extents, from, to, slot)
  }

  var found = List<Extent>(), start = 0
  for at, extent in @extents {
    invariant start == @extents[..at].sum(done => done.count)

    low = max(from, start)
    high = min(to, start + extent.count)
    if low < high {
      found.push(Extent { ..extent, first: extent.first + low - start, count: high - low })
    }

    start += extent.count
  }

  found
}

pub fn Entry.slot_of(self, index: Int) -> Size? { @extents_in(index, index + 1).first()?.first }

// Returns this file with the blocks of `patch` in place of its own, from block number `at` on.
pub fn Entry.spliced(self, at: Size, patch: Entry, size: Size) -> Entry {
  require at <= @block_count()

  // No block is listed twice.
  claim every slot: Int {
    blocks_in(result.extents, slot) <= blocks_in(@extents, slot) + blocks_in(patch.extents, slot)
  }

  after = @extents_in(at + patch.block_count(), @block_count())
  extents = @extents_in(0, at) + patch.extents + after
  prove every slot: Int {
    blocks_in(extents, slot) <= blocks_in(@extents, slot) + blocks_in(patch.extents, slot)
  }

  var entry = Entry { size }
  for done, extent in extents {
    invariant every slot: Int {
      blocks_in(entry.extents, slot) == blocks_in(extents[..done], slot)
    }

    entry.extend(extent)
  }

  entry
}

// Moves the last blocks to a new file of this size. Its time doesn't grow with the blocks that
// stay.
pub fn Entry.split_off(edit self, size: Size, block_size: Size) -> Entry {
  claim result.size == size
  claim every slot: Int {
    blocks_in(@extents, slot) + blocks_in(result.extents, slot) == blocks_in(old @extents, slot)
  }

  var taken = List<Extent>(), left = size.ceil_div(block_size)
  while left > 0 {
    invariant every slot: Int {
      blocks_in(@extents, slot) + blocks_in(taken, slot) == blocks_in(old @extents, slot)
    }

    last = @extents.pop() else panic("there are enough blocks")
    count = min(left, last.count)
    if count < last.count { @extents.push(Extent { ..last, count: last.count - count }) }
    taken.push(Extent { ..last, first: last.first + last.count - count, count })
    left -= count
  }

  Entry { size, extents: taken.reversed() }
}

// Which block of which file a slot holds.
pub data Owner { name: Text, index: Size }

// `owner` is that of the extent's first slot.
data Run { extent: Extent, owner: Owner }

fn Run.end(self) -> Size { @extent.first + @extent.count }

// A catalog's extents in the order of their slots, to look up what a slot holds.
pub type Usage { runs: List<Run> }
  claim are_apart(@runs)

spec fn is_among(extent: Extent, runs: [Run]) -> Bool {
  any run in runs { run.extent == extent }
}

spec fn are_apart(runs: [Run]) -> Bool {
  every later in 0..runs.size {
    every at in 0..later {
      runs[at].extent.first + runs[at].extent.count <= runs[later].extent.first
    }
  }
}

pub spec fn Usage.has(self, slot: Int) -> Bool {
  any run in @runs { run.extent.has(slot) }
}

pub spec fn Usage.has_extent(self, extent: Extent) -> Bool { is_among(extent, @runs) }

// Whether it has these files' extents and no other slots, and no slot has two blocks.
pub spec fn Usage.describes(self, files: Map<Text, Entry>) -> Bool {
  every slot: Int {
    load(files, slot) == if @has(slot) { 1 } else { 0 }
  }
    and every _, entry in files {
      every extent in entry.extents { @has_extent(extent) }
    }
}

// Panics if two blocks share a slot, which only a bug could cause.
pub fn Catalog.usage(self) -> Usage {
  claim result.describes(@files)

  var runs = List<Run>()
  for name, entry in @files {
    invariant every done, listed in @files {
      _rest.has(done) or every extent in listed.extents { is_among(extent, runs) }
    }

    var index: Size = 0
    spec earlier = runs
    for at, extent in entry.extents {
      invariant every run in earlier { is_among(run.extent, runs) }
      invariant every done in entry.extents[..at] { is_among(done, runs) }
      invariant every slot: Int {
        runs_in(runs, slot) == runs_in(earlier, slot) + blocks_in(entry.extents[..at], slot)
      }

      runs.push(Run { extent, owner: Owner { name, index } })
      index += extent.count
    }
  }

  spec unsorted = runs
  runs.sort_by_int(run => run.extent.first)
  prove every run in unsorted { is_among(run.extent, runs) }
  for at in 1..runs.size {
    invariant are_apart(runs[..min(at, runs.size)])

    if runs[at - 1].end() > runs[at].extent.first { panic("two blocks share a slot") }
  }

  prove every slot: Int { runs_in(runs, slot) == load(@files, slot) }
  prove every slot: Int { runs_in(runs, slot) <= 1 } by { at_most_one(runs, slot) }
  Usage { runs }
}

fn Usage.run_at(self, slot: Int) -> read Run? {
  claim if result is some(run) { run.extent.has(slot) and @runs.has(run) }
  claim every run in @runs {
    if run.extent.has(slot) { result == run }
  }

  run = try @runs.get(@runs.partition_point(each => each.end() <= slot))
  if run.extent.first <= slot { run } else { none }
}

pub fn Usage.is_used(self, slot: Int) -> Bool {
  claim result == @has(slot)

  @run_at(slot) is not none
}

pub fn Usage.stamp(self, slot: Int) -> Stamp? {
  claim (result is not none) == @has(slot)
  claim every extent: Extent {
    if @has_extent(extent) and extent.has(slot) { result == extent.stamp }
  }

  @run_at(slot)?.extent.stamp
}

pub fn Usage.owner(self, slot: Int) -> Owner? {
  run = try @run_at(slot)
  Owner { name: run.owner.name, index: run.owner.index + slot - run.extent.first }
}

// Returns the first slot, from `from` on, that no file uses.
pub fn Usage.next_free(self, from: Size) -> Size {
  claim result >= from and not @has(result)

  var slot = from
  while @run_at(slot) is some(run) { slot = run.end() }
  slot
}

// Returns the slot after the last one that a file uses.
pub fn Usage.end(self) -> Size {
  claim every slot: Int {
    if @has(slot) { slot < result }
  }

  @runs.last()?.end() else 0
}
