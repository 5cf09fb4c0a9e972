// Where the crossings sit along one thread, once some have been pushed aside. Distances are in
// hundredths of a thread's width.

pub const pitch = 100

// Neighbors can be packed this close together, and then one shoves the next.
pub const closest = 62

// `shifts` says how far each slot's crossing is from where it was woven.
pub type Spacing { pub readonly shifts: List<Int> }
  // However they're pushed, threads never pile up or change places.
  claim every slot in 1..@shifts.size {
    (slot * pitch + @shifts[slot]) - ((slot - 1) * pitch + @shifts[slot - 1]) >= closest
  }

const give = pitch - closest

pub fn Spacing.new(slots: Size) -> Spacing { Spacing { shifts: List.filled(slots, 0) } }

// Pushes a crossing toward the tail until it has shifted by `shift`, along with any in its way.
pub fn Spacing.push_forward(edit self, slot: Size, shift: i16) {
  require slot < @shifts.size
  claim @shifts.size == old @shifts.size and @shifts[slot] == max(old @shifts[slot], shift)
  claim every other in 0..slot { @shifts[other] == old @shifts[other] }

  for at in slot..@shifts.size { @shifts[at] = max(@shifts[at], shift - (at - slot) * give) }
}

// The same toward the head, so `shift` is negative.
pub fn Spacing.push_back(edit self, slot: Size, shift: i16) {
  require slot < @shifts.size
  claim @shifts.size == old @shifts.size and @shifts[slot] == min(old @shifts[slot], shift)
  claim every other in slot + 1..@shifts.size { @shifts[other] == old @shifts[other] }

  for at in 0..=slot { @shifts[at] = min(@shifts[at], shift + (slot - at) * give) }
}

// Moves a crossing up to `step` back toward its place, as far as its neighbors allow.
pub fn Spacing.ease_back(edit self, slot: Size, step: u8) {
  require slot < @shifts.size
  claim @shifts.size == old @shifts.size and @shifts[slot].abs() <= (old @shifts[slot]).abs()

  var shift = @shifts[slot] - @shifts[slot].clamp(-Int(step), step)
  if slot > 0 { shift = max(shift, @shifts[slot - 1] - give) }
  if slot + 1 < @shifts.size { shift = min(shift, @shifts[slot + 1] + give) }
  @shifts[slot] = shift
}
