// Lemmas for the claims in plan.stet.
part of plan

// The exclusive-or of the byte at offset `at` in the blocks at these positions.
spec fn column_at(blocks: [Block], positions: [Int], at: Int) -> u8 {
  last = positions.last() else return 0
  column_at(blocks, positions[..positions.size - 1], at) ^ byte_of(blocks, last, at)
}

proof fn taken_column(taken: [Block], blocks: [Block], positions: [Int], at: Int) {
  require are_at(taken, blocks, positions)
  claim column(taken, at) == column_at(blocks, positions, at)

  if taken.size > 0 {
    taken_column(taken[..taken.size - 1], blocks, positions[..taken.size - 1], at)
  }
}

// Whether a group's data blocks and their checksums changed as the plan says.
spec fn Plan.was_followed(self, before: [Block], sums: [Sum?], after: [Block]) -> Bool {
  before.size == @row.sums.size
    and after.size == before.size
    and sums.size == before.size
    and every position, role in @roles {
      if role is :written {
        sums[position] is not none
      } else {
        after[position] == before[position]
          and (sums[position] is not none) == match @method {
            :adjust => @row.sums[position] is not none
            :recalculate => role is :kept
          }
      }
    }
}

proof fn recalculated_column(
  plan: Plan,
  before: [Block],
  sums: [Sum?],
  after: [Block],
  count: Int,
  at: Int,
) {
  require plan.method is :recalculate, plan.was_followed(before, sums, after)
  require 0 <= count <= plan.roles.size
  claim summed_column(sums, after, count, at)
    == column_at(before, with_role(plan.roles, :kept, count), at)
      ^ column_at(after, with_role(plan.roles, :written, count), at)

  if count > 0 {
    recalculated_column(plan, before, sums, after, count - 1, at)
    spec kept = column_at(before, with_role(plan.roles, :kept, count - 1), at)
    spec added = column_at(after, with_role(plan.roles, :written, count - 1), at)
    spec byte = byte_of(after, count - 1, at)
    prove column_at(before, with_role(plan.roles, :kept, count), at)
      == if plan.roles[count - 1] is :kept { kept ^ byte } else { kept }
    prove column_at(after, with_role(plan.roles, :written, count), at)
      == if plan.roles[count - 1] is :written { added ^ byte } else { added }
    reorder(kept, 0, added, byte, byte)
  }
}

proof fn adjusted_column(
  plan: Plan,
  before: [Block],
  sums: [Sum?],
  after: [Block],
  count: Int,
  at: Int,
) {
  require plan.method is :adjust, plan.was_followed(before, sums, after)
  require 0 <= count <= plan.roles.size
  claim summed_column(sums, after, count, at)
    == summed_column(plan.row.sums, before, count, at)
      ^ column_at(before, plan.replaced(count), at)
      ^ column_at(after, with_role(plan.roles, :written, count), at)

  if count > 0 {
    adjusted_column(plan, before, sums, after, count - 1, at)
    spec is_replaced = plan.roles[count - 1] is :written and plan.row.sums[count - 1] is not none
    prove plan.replaced(count)
      == plan.replaced(count - 1) + if is_replaced { [count - 1] } else { [] }
    spec parity = summed_column(plan.row.sums, before, count - 1, at)
    spec replaced = column_at(before, plan.replaced(count - 1), at)
    spec added = column_at(after, with_role(plan.roles, :written, count - 1), at)
    reorder(parity, replaced, added, byte_of(before, count - 1, at), byte_of(after, count - 1, at))
  }
}

proof fn reorder(a: u8, b: u8, c: u8, x: u8, y: u8) {
  claim a ^ b ^ c ^ x == (a ^ x) ^ b ^ c by bits
  claim a ^ b ^ c ^ y == a ^ b ^ (c ^ y) by bits
  claim a ^ b ^ c ^ y == (a ^ x) ^ (b ^ x) ^ (c ^ y) by bits
}

// Whether `parity` is what the plan's method gives.
spec fn Plan.gives(self, old_blocks: [Block], added: [Block], parity: [u8]) -> Bool {
  every at in 0..parity.size {
    parity[at] == match @method {
      :adjust => byte_of(old_blocks, 0, at)
        ^ column(old_blocks[min(1, old_blocks.size)..], at)
        ^ column(added, at)
      :recalculate => column(old_blocks, at) ^ column(added, at)
    }
  }
}

proof fn leaves_right_parity(
  plan: Plan,
  block_size: Int,
  old_blocks: [Block],
  added: [Block],
  before: [Block],
  sums: [Sum?],
  after: [Block],
) {
  spec width = plan.roles.size

  require plan.suits(before, block_size), plan.was_followed(before, sums, after)
  require are_at(old_blocks, before, plan.needed())
  require are_at(added, after, with_role(plan.roles, :written, width))
  require plan.gives(old_blocks, added, after[width]), sums[width] is not none
  require every block in after { block.size == block_size }

  claim has_right_parity(sums, after)

  prove every at in 0..block_size { after[width][at] == summed_column(sums, after, width, at) } by {
    // Each list of blocks is restated by position, where the two inductions can count it.
    taken_column(added, after, with_role(plan.roles, :written, width), at)
    if plan.method is :adjust {
      taken_column(old_blocks[1..], before, plan.replaced(width), at)
      adjusted_column(plan, before, sums, after, width, at)
    } else {
      taken_column(old_blocks, before, plan.needed(), at)
      recalculated_column(plan, before, sums, after, width, at)
    }
  }
}
