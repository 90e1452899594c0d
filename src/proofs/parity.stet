// Lemmas for the claims in parity.stet, and the proof that its two methods agree.
part of parity

proof fn regroup(a: u8, b: u8, c: u8) { claim (a ^ b) ^ c == a ^ (b ^ c) by bits }

proof fn column_splits(front: [Block], back: [Block], at: Int) {
  claim column(front + back, at) == column(front, at) ^ column(back, at)

  if back.last() is some(last) {
    spec rest = back[..back.size - 1]
    column_splits(front, rest, at)
    regroup(column(front, at), column(rest, at), last.get(at) else 0)
  }
}

// Whether these could be blocks of one group. A proof's lists have no limit, unlike the code's.
spec fn have_size(blocks: [Block], size: Int) -> Bool {
  blocks.size <= Size.max_items()
    and size <= Size.max_items()
    and every block in blocks { block.size == size }
}

pub proof fn adjusting_equals_recalculating(
  old_parity: [u8],
  kept: [Block],
  replaced: [Block],
  added: [Block],
) {
  require is_parity_of(old_parity, kept + replaced)
  require have_size(kept, old_parity.size), have_size(replaced, old_parity.size)
  require have_size(added, old_parity.size)
  claim adjust(old_parity, replaced, added) == recalculate(old_parity.size, kept, added)

  prove every at in 0..old_parity.size {
    old_parity[at] ^ column(replaced, at) ^ column(added, at) == column(kept + added, at)
  } by {
    column_splits(kept, replaced, at)
    column_splits(kept, added, at)
  }
}
