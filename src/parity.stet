// The arithmetic of parity. A group's parity is the bytewise exclusive-or of its data blocks.
part proofs/parity

pub type Block = List<u8>

// The exclusive-or of the byte at offset `at` in each block.
pub spec fn column(blocks: [Block], at: Int) -> u8 {
  last = blocks.last() else return 0
  column(blocks[..blocks.size - 1], at) ^ (last.get(at) else 0)
}

pub spec fn is_parity_of(parity: [u8], blocks: [Block]) -> Bool {
  every at in 0..parity.size { parity[at] == column(blocks, at) }
}

fn mix_block(edit target: [u8], block: [u8]) {
  require block.size == target.size
  claim every at in 0..target.size { target[at] == (old target)[at] ^ block[at] }

  for at in 0..target.size { target[at] ^= block[at] }
}

fn mix(edit target: [u8], blocks: [Block]) {
  require blocks.all(block => block.size == target.size)
  claim never panics
  claim every at in 0..target.size { target[at] == (old target)[at] ^ column(blocks, at) }

  for block in blocks { mix_block(edit target, block) }
}

// Works the parity out afresh, from the blocks that stay and the new ones.
pub fn recalculate(block_size: Size, kept: [Block], added: [Block]) -> Block {
  require kept.all(block => block.size == block_size), added.all(block => block.size == block_size)
  claim result.size == block_size
  claim is_parity_of(result, kept + added)
  claim every at in 0..block_size { result[at] == column(kept, at) ^ column(added, at) }

  var parity = List.filled(block_size, u8(0))
  mix(edit parity, kept)
  mix(edit parity, added)
  prove every at in 0..block_size { parity[at] == column(kept + added, at) } by {
    column_splits(kept, added, at)
  }

  parity
}

// Takes the replaced blocks out of the old parity, and puts the new ones in.
pub fn adjust(old_parity: [u8], replaced: [Block], added: [Block]) -> Block {
  require replaced.all(block => block.size == old_parity.size)
  require added.all(block => block.size == old_parity.size)
  claim result.size == old_parity.size
  claim every at in 0..result.size {
    result[at] == old_parity[at] ^ column(replaced, at) ^ column(added, at)
  }

  var parity = copy old_parity
  mix(edit parity, replaced)
  mix(edit parity, added)
  parity
}

// Returns the one block of a group that isn't among `others`.
pub fn rebuild(parity: [u8], others: [Block]) -> Block {
  require others.all(block => block.size == parity.size)
  claim result.size == parity.size
  claim every at in 0..result.size { result[at] == parity[at] ^ column(others, at) }

  var block = copy parity
  mix(edit block, others)
  block
}

expect recalculate(2, [[0x0f, 1]], [[0xf0, 1], [0x01, 4]]) == [0xfe, 4]
expect adjust([0xfe, 4], [[0x01, 4]], [[0x02, 0]]) == [0xfd, 0]
expect rebuild([0xfe, 4], [[0x0f, 1], [0x01, 4]]) == [0xf0, 1]
