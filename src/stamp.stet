// Which command wrote a block. The catalog and the block's checksum both say so, since a checksum
// that's left from another file in the same slot would vouch for that file's bytes.
import ./label { Layout }

pub type Stamp = u64 where it > 0

// The stamp of a parity block, and of every block that the first release wrote.
pub const unstamped: Stamp = 1

// The stamp for a command whose first update is `generation`. A long one is random, so that it
// differs even between copies of a store that were updated apart. Short ones take turns.
pub fn choose(layout: Layout, generation: Size, random: u64) -> Stamp {
  if layout.has_long_stamps { max(random, 2) } else { u64(2 + generation % 254) }
}
