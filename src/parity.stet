// The arithmetic of parity. A group's parity is the bytewise exclusive-or of its data blocks.

pub type Block = List<u8>

// The exclusive-or of the byte at offset `at` in each block.
pub spec fn column(blocks: [Block], at: Int) -> u8 {
  last = blocks.last() else return 0
  column(blocks[..blocks.size - 1], at) ^ (last.get(at) else 0)
}

pub spec fn is_parity_of(parity: [u8], blocks: [Block]) -> Bool {
  every at in 0..parity.size { parity[at] == column(blocks, at) }
}

// Whether these could be blocks of one group. A proof's lists have no limit, unlike the code's.
spec fn have_size(blocks: [Block], size: Int) -> Bool {
  blocks.size <= Size.max_items()
    and size <= Size.max_items()
    and every block in blocks { block.size == size }
}

fn mix_block(edit target: [u8], block: [u8]) {
  require block.size == target.size
  claim every at in 0..target.size { target[at] == (old target)[at] ^ block[at] }

  for at in 0..target.size { target[at] ^= block[at] }
}

fn mix(edit target: [u8], blocks: [Block]) {
  require blocks.all(block => block.size == target.size)
  claim never panics
  claim every at in 0..target.size { target[at] == (old target)[at] ^ column(blocks, at) }

  for block in blocks { mix_block(edit target, block) }
}

// Works the parity out afresh, from the blocks that stay and the new ones.
pub fn recalculate(block_size: Size, kept: [Block], added: [Block]) -> Block {
  require kept.all(block => block.size == block_size), added.all(block => block.size == block_size)
  claim result.size == block_size
  claim is_parity_of(result, kept + added)
  claim every at in 0..block_size { result[at] == column(kept, at) ^ column(added, at) }

  var parity = List.filled(block_size, u8(0))
  mix(edit parity, kept)
  mix(edit parity, added)
  prove every at in 0..block_size { parity[at] == column(kept + added, at) } by {
    column_splits(kept, added, at)
  }

  parity
}

// Takes the replaced blocks out of the old parity, and puts the new ones in.
pub fn adjust(old_parity: [u8], replaced: [Block], added: [Block]) -> Block {
  require replaced.all(block => block.size == old_parity.size)
  require added.all(block => block.size == old_parity.size)
  claim result.size == old_parity.size
  claim every at in 0..result.size {
    result[at] == old_parity[at] ^ column(replaced, at) ^ column(added, at)
  }

  var parity = copy old_parity
  mix(edit parity, replaced)
  mix(edit parity, added)
  parity
}

// Returns the one block of a group that isn't among `others`.
pub fn rebuild(parity: [u8], others: [Block]) -> Block {
  require others.all(block => block.size == parity.size)
  claim result.size == parity.size
  claim every at in 0..result.size { result[at] == parity[at] ^ column(others, at) }

  var block = copy parity
  mix(edit block, others)
  block
}

proof fn regroup(a: u8, b: u8, c: u8) { claim (a ^ b) ^ c == a ^ (b ^ c) by bits }

proof fn column_splits(front: [Block], back: [Block], at: Int) {
  claim column(front + back, at) == column(front, at) ^ column(back, at)

  if back.last() is some(last) {
    spec rest = back[..back.size - 1]
    column_splits(front, rest, at)
    regroup(column(front, at), column(rest, at), last.get(at) else 0)
  }
}

pub proof fn any_block_can_be_rebuilt(
  parity: [u8],
  before: [Block],
  lost: Block,
  after: [Block],
  others: [Block],
) {
  require others == before + after, lost.size == parity.size, have_size(others, parity.size)
  require is_parity_of(parity, before + [lost] + after)
  claim rebuild(parity, others) == lost

  prove every at in 0..parity.size { parity[at] ^ column(others, at) == lost[at] } by {
    column_splits(before + [lost], after, at)
    column_splits(before, after, at)
    prove column(before + [lost], at) == column(before, at) ^ lost[at]
  }
}

pub proof fn adjusting_equals_recalculating(
  old_parity: [u8],
  kept: [Block],
  replaced: [Block],
  added: [Block],
) {
  require is_parity_of(old_parity, kept + replaced)
  require have_size(kept, old_parity.size), have_size(replaced, old_parity.size)
  require have_size(added, old_parity.size)
  claim adjust(old_parity, replaced, added) == recalculate(old_parity.size, kept, added)

  prove every at in 0..old_parity.size {
    old_parity[at] ^ column(replaced, at) ^ column(added, at) == column(kept + added, at)
  } by {
    column_splits(kept, replaced, at)
    column_splits(kept, added, at)
  }
}

// The order of the blocks makes no difference, so the lemmas above cover any slots of a group.
pub proof fn order_is_ignored(front: [Block], middle: [Block], back: [Block], at: Int) {
  claim column(front + middle + back, at) == column(middle + front + back, at)

  column_splits(front + middle, back, at)
  column_splits(middle + front, back, at)
}

expect recalculate(2, [[0x0f, 1]], [[0xf0, 1], [0x01, 4]]) == [0xfe, 4]
expect adjust([0xfe, 4], [[0x01, 4]], [[0x02, 0]]) == [0xfd, 0]
expect rebuild([0xfe, 4], [[0x0f, 1], [0x01, 4]]) == [0xf0, 1]
