type Slot = Int where 0 <= it < 12

fn entry_of(slots: [Slot]) -> Entry {
  var entry = Entry {}
  for slot in slots { entry.extend(Extent { first: slot, count: 1 }) }
  entry
}

fn slots_of(entry: Entry) -> List<Int> {
  List.filled_by(
    entry.block_count(),
    index => Int(entry.slot_of(index) else panic("no such block")),
  )
}

test "consecutive slots share an extent" {
  expect entry_of([3, 4, 5, 1]).extents
    == [Extent { first: 3, count: 3 }, Extent { first: 1, count: 1 }]
}

test "a splice agrees with a plain list" (before: List<Slot>, patch: List<Slot>, place: u8) {
  at = Int(place) % (before.size + 1)
  var expected = before.map(slot => Int(slot))
  for offset, slot in patch {
    if at + offset < expected.size { expected[at + offset] = slot } else { expected.push(slot) }
  }

  spliced = entry_of(before).spliced(at, entry_of(patch), 7)
  expect slots_of(spliced) == expected and spliced.size == 7
  expect spliced.slot_of(expected.size) is none
}

type Holder = nobody | ann | bo

test "the usage agrees with a plain list" (holders: List<Holder>) {
  var catalog = Catalog {}
  for slot, holder in holders {
    if holder is :nobody { continue }
    catalog.files.get_or_insert(holder.name, Entry {}).extend(Extent { first: slot, count: 1 })
  }

  usage = catalog.usage()
  for slot, holder in holders {
    index = holders[..slot].count(earlier => earlier == holder)
    expect usage.is_used(slot) == (holder is not :nobody)
    expect usage.owner(slot)
      == if holder is :nobody { none } else { some(Owner { name: holder.name, index }) }
    expect usage.next_free(slot) == slot + (holders[slot..].find(:nobody) else holders.size - slot)
  }

  expect usage.end() == (holders.find_last_where(holder => holder is not :nobody) else -1) + 1
}

test "a splice keeps each block's stamp" {
  before = Entry { extents: [Extent { first: 0, count: 3, stamp: 7 }] }
  patch = Entry { extents: [Extent { first: 3, count: 2, stamp: 8 }] }
  expect before.spliced(3, patch, 5).extents == before.extents + patch.extents
  expect before.spliced(0, patch, 3).extents
    == patch.extents + [Extent { first: 2, count: 1, stamp: 7 }]
}

test "a split agrees with a plain list" (slots: List<Slot>, choice: u8) {
  size = Int(choice) % (2 * slots.size + 1)
  var entry = entry_of(slots)
  taken = entry.split_off(size, 2)
  expect taken.size == size and taken.block_count() == (size + 1) / 2
  expect slots_of(entry) + slots_of(taken) == slots.map(slot => Int(slot))
}
