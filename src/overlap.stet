// Finds two parts of a layout that would use one bit at the same time.

part proofs/overlap, proofs/clashes

import ./bits { Field }
import ./channels { Condition, Slot }
import ./framing { Framing }
import ./value_sets { ValueSet }

// A slot's index in the layout, and a piece's index in that slot.
pub data PieceId { slot: Size, piece: Size }

// Something in a layout that gives bits a meaning.
pub type Part = frame_counter | cycle_counter | marker(Size) | piece(PieceId)

// Two parts that can both use `bit` in one frame.
pub data Overlap { first: Part, second: Part, bit: u32 }

// Where and when a part is sent. By default, that's in every frame and every mode.
data Occupant {
  part: Part,
  field: Field,
  period: u32 = 1,
  frame: u32 = 0,
  conditions: [Condition] = [],
  // For each condition, its values.
  value_sets: List<ValueSet> = [],
}

// One bit of one frame, with the value that each mode has during that frame, by channel.
pub spec data Situation { frame: u32, bit: Int, modes: List<Int> }

// No bit ever has two meanings.
pub spec fn is_unambiguous(framing: Framing, slots: [Slot]) -> Bool {
  every situation: Situation, a: Part, b: Part {
    if uses_bit(framing, slots, a, situation) and uses_bit(framing, slots, b, situation) { a == b }
  }
}

// In some frame of a cycle and some modes, two different parts both use the bit.
pub spec fn Overlap.is_real(self, framing: Framing, slots: [Slot]) -> Bool {
  @first != @second and any situation: Situation {
    situation.frame < framing.frames_per_cycle
      and situation.bit == @bit
      and uses_bit(framing, slots, @first, situation)
      and uses_bit(framing, slots, @second, situation)
  }
}

spec fn uses_bit(framing: Framing, slots: [Slot], part: Part, situation: Situation) -> Bool {
  match part {
    :frame_counter => situation.is_in(framing.frame_counter)
    :cycle_counter => framing.cycle_counter is some(field) and situation.is_in(field)
    :marker(index) => framing.markers.get(index) is some(marker) and situation.is_in(marker.field)
    :piece(id) => slots.get(id.slot) is some(slot)
      and slot.pieces.get(id.piece) is some(piece)
      and situation.is_in(piece.field)
      and situation.is_on(piece.frame, slot.period)
      and situation.meets(slot.conditions)
  }
}

// The piece has some bits, and is sent in this frame in these modes.
pub spec fn is_sent(slots: [Slot], frame: u32, modes: [Int], slot: Int, piece: Int) -> Bool {
  situation = Situation { frame, bit: 0, modes }
  slots.get(slot) is some(owner)
    and owner.pieces.get(piece) is some(found)
    and found.field.width > 0
    and situation.is_on(found.frame, owner.period)
    and situation.meets(owner.conditions)
}

spec fn Situation.is_in(self, field: Field) -> Bool {
  field.offset <= @bit < field.offset + field.width
}

spec fn Situation.is_on(self, frame: u32, period: u32) -> Bool {
  period > 0 and @frame % period == frame
}

spec fn Situation.meets(self, conditions: [Condition]) -> Bool {
  every condition in conditions {
    @modes.get(condition.mode) is some(value) and condition.values.has(value)
  }
}

spec fn Occupant.occupies(self, situation: Situation) -> Bool {
  situation.is_in(@field) and situation.is_on(@frame, @period) and situation.meets(@conditions)
}

// Each part has some bits, and there's a frame and a set of modes that it's sent in.
pub spec fn are_all_sent(framing: Framing, slots: [Slot]) -> Bool {
  framing.is_well_formed() and every slot in slots {
    slot.period > 0
      and framing.frames_per_cycle % slot.period == 0
      and (every piece in slot.pieces { piece.frame < slot.period and piece.field.width > 0 })
      and can_be_met(slot.conditions)
  }
}

spec fn can_be_met(conditions: [Condition]) -> Bool {
  (every condition in conditions { not condition.values.is_empty() })
    and every a in conditions, b in conditions { a.mode != b.mode or have_same_values(a, b) }
}

pub fn find_overlap(framing: Framing, slots: [Slot]) -> Overlap? {
  proved require every slot in slots { slot.period > 0 }

  claim never panics
  claim if result is none { is_unambiguous(framing, slots) }
  claim if result is some(found) and are_all_sent(framing, slots) { found.is_real(framing, slots) }

  var occupants = list_occupants(framing, slots)
  occupants.sort_by_int(occupant => occupant.field.offset)
  overlap = sweep(occupants)
  proof clash_is_real(framing, slots, occupants, overlap)
  overlap
}

// Compares each occupant with those that begin inside it.
fn sweep(occupants: [Occupant]) -> Overlap? {
  proved require every i in 0..occupants.size, j in i..occupants.size {
    occupants[i].field.offset <= occupants[j].field.offset
  }

  proved require every occupant in occupants { occupant.period > 0 and occupant.has_value_sets() }

  claim never panics
  claim if result is none {
    every i in 0..occupants.size, j in i + 1..occupants.size, situation: Situation {
      not (occupants[i].occupies(situation) and occupants[j].occupies(situation))
    }
  }

  claim if result is some(found) {
    any i in 0..occupants.size, j in i + 1..occupants.size {
      clash_at(occupants[i], occupants[j], found)
    }
  }

  for index, first in occupants {
    for second in occupants[index + 1..] {
      if second.field.offset >= first.field.end() { break }
      if share_a_frame(first, second) and not are_exclusive(first, second) {
        return Overlap { first: first.part, second: second.part, bit: second.field.offset }
      }
    }
  }

  none
}

fn list_occupants(framing: Framing, slots: [Slot]) -> List<Occupant> {
  claim if every slot in slots { slot.period > 0 } {
    every occupant in result { occupant.period > 0 }
  }

  claim every situation: Situation, part: Part {
    if uses_bit(framing, slots, part, situation) {
      any occupant in result { occupant.part == part and occupant.occupies(situation) }
    }
  }

  claim every occupant in result { occupant.is_from(framing, slots) }
  claim every occupant in result { occupant.has_value_sets() }
  claim has_no_part_twice(result)

  var occupants: List<Occupant> = [Occupant { part: :frame_counter, field: framing.frame_counter }]
  if framing.cycle_counter is some(field) {
    occupants.push(Occupant { part: :cycle_counter, field })
  }

  for index, marker in framing.markers {
    invariant has_no_part_twice(occupants) and every occupant in occupants {
      occupant.part is not :piece(_) and if occupant.part is :marker(done) { done < index }
    }

    occupants.push(Occupant { part: :marker(index), field: marker.field })
  }

  for slot_index, slot in slots {
    invariant has_no_part_twice(occupants) and every occupant in occupants {
      if occupant.part is :piece(id) { id.slot < slot_index }
    }

    value_sets = slot.conditions.map(condition => ValueSet.new(condition.values))
    for piece_index, piece in slot.pieces {
      occupants.push(Occupant {
        part: :piece(PieceId { slot: slot_index, piece: piece_index }),
        field: piece.field,
        period: slot.period,
        frame: piece.frame,
        conditions: slot.conditions,
        value_sets,
      })
    }
  }

  occupants
}

// This is the Chinese remainder theorem. Both periods divide the cycle, so if the two ever meet,
// they meet in every cycle.
fn share_a_frame(a: Occupant, b: Occupant) -> Bool {
  claim every situation: Situation {
    if situation.is_on(a.frame, a.period) and situation.is_on(b.frame, b.period) { result }
  }

  step = Int(a.period).gcd(b.period)
  a.frame % step == b.frame % step
}

// Returns whether the two need different values of some mode.
fn are_exclusive(a: Occupant, b: Occupant) -> Bool {
  proved require a.has_value_sets() and b.has_value_sets()

  claim result or have_common_values(a.conditions, b.conditions)
  claim every situation: Situation {
    if situation.meets(a.conditions) and situation.meets(b.conditions) { not result }
  }

  for i, ours in a.conditions {
    for j, theirs in b.conditions {
      if ours.mode == theirs.mode and not a.value_sets[i].shares_a_value_with(b.value_sets[j]) {
        return true
      }
    }
  }

  false
}
