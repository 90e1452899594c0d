// Lemmas for the claims in group.stet.
part of group

proof fn leave_out(sums: [Sum?], blocks: [Block], position: Int, count: Int, at: Int) {
  require 0 <= position < sums.size, sums[position] is not none
  claim summed_column(sums, blocks, count, at)
      ^ summed_column(sums.with_item_at(position, none), blocks, count, at)
    == if position < count { byte_of(blocks, position, at) } else { 0 }

  if count > 0 {
    leave_out(sums, blocks, position, count - 1, at)
    spec whole = summed_column(sums, blocks, count - 1, at)
    spec rest = summed_column(sums.with_item_at(position, none), blocks, count - 1, at)
    cancels(whole, rest, byte_of(blocks, count - 1, at))
  }
}

proof fn cancels(a: u8, b: u8, c: u8) {
  claim (a ^ c) ^ (b ^ c) == a ^ b by bits
  claim if a ^ b == 0 { (a ^ c) ^ b == c } by bits
}
