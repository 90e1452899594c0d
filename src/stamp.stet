// Which command wrote a block. The catalog and the block's checksum both say so, since a checksum
// that's left from another file in the same slot would vouch for that file's bytes.

// A saved row has 0 in place of a vacant block's stamp.
pub type Stamp = u64 where it > 0

// Stands where a stamp is needed and no command's applies. It's saved, so it can't change.
pub const unstamped: Stamp = 1

// A command's stamp is random, so that it differs even between copies of a store that were updated
// apart. It's above the two numbers that have other meanings.
pub fn choose(random: u64) -> Stamp { max(random, unstamped + 1) }
