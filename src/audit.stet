// Reading stored blocks only from groups that would survive the loss of any one folder.
import ./group { Reading, Row }
import ./parity { Block }
import ./refusal { Refusal }
import ./report { Damage }
import ./store { Store }
import ./survey { Survey }

// A group that was read whole: its parity, and every block that counts in it.
type SoundGroup { group: Size, row: Row, readings: List<Reading> }
  claim @readings.size == @row.sums.size
  claim every position, reading in @readings {
    if position == @row.parity_position() or @row.sums[position] is not none {
      reading is :intact(block) and @row.vouches_for(position, block)
    } else {
      reading is :vacant
    }
  }

// Only the `last` sound group is kept, so ask for slots in order. Each of the `bad_groups` has been
// told of.
pub type Audit {
  store: read Store,
  last: SoundGroup? = none,
  pub readonly bad_groups: Set<Size> = Set(),
}
  claim if @last is some(sound) { @store.is_tied(sound.group, sound.row) }

pub fn Audit.new(store: Store) -> Audit { Audit { store } }

// Returns none if any of the group's blocks is bad, and tells of those. Fails if only a copy of its
// checksums is, since a repair mends that with far less writing than storing files again.
fn read_group(store: Store, group: Size, tell: fn(Damage)) -> SoundGroup? {
  claim if succeeds and result is some(sound) {
    sound.group == group and store.is_tied(group, sound.row)
  }

  // Every folder has its checksums.
  claim if succeeds and result is some(sound) {
    every position in 0..store.members.size {
      Store.row_copy(_, position, group) returned :intact(sound.row)
    }
  }

  Survey { row, readings, causes, .. } = survey.whole_group(store, group, store.row(group))
  if readings.any(reading => reading is :bad(_)) {
    for cause in causes { tell(Damage { group, cause }) }
    return none
  }

  for position, member in store.members {
    is_same = store.row_copy(position, group) is :intact(saved) and saved == row
    if not is_same { fail Refusal.bad_checksums(member.drive.name) }
  }

  SoundGroup { group, row, readings }
}

// Returns the block of a file that's in this slot, or none if its group has any bad block.
pub fn Audit.block(edit self, slot: Size, tell: fn(Damage)) -> Block? {
  spec width = (old @store).layout.width()
  claim if succeeds and result is some(bytes) {
    @last is some(sound)
      and sound.group == slot / width
      and sound.row.vouches_for(slot % width, bytes)
  }

  group = slot / @store.layout.width()
  if @bad_groups.has(group) { return none }
  if @last?.group != group { @last = read_group(@store, group, tell) }
  sound = @last else {
    _ = @bad_groups.add(group)
    return none
  }

  :intact(block) = sound.readings[slot % @store.layout.width()] else panic("a file uses this slot")
  block
}
