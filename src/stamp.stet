// Which command wrote a block. The catalog and the block's checksum both say so, since a checksum
// that's left from another file in the same slot would vouch for that file's bytes.

pub type Stamp = u64 where it > 0

// The stamp of a parity block.
pub const unstamped: Stamp = 1

// A command's stamp is random, so that it differs even between copies of a store that were updated
// apart.
pub fn choose(random: u64) -> Stamp { max(random, 2) }
