// Finds two parts of a layout that would use one bit at the same time.

import ./bits { Field }
import ./channels { Condition, Slot }
import ./framing { Framing }

// A slot's index in the layout, and a piece's index in that slot.
pub data PieceId { slot: Size, piece: Size }

// Something in a layout that gives bits a meaning.
pub type Part = frame_counter | cycle_counter | marker(Size) | piece(PieceId)

// Two parts that can both use `bit` in one frame.
pub data Overlap { first: Part, second: Part, bit: u32 }

// Where and when a part is sent. By default, that's in every frame and every mode.
data Occupant {
  part: Part,
  field: Field,
  period: u32 = 1,
  frame: u32 = 0,
  conditions: List<Condition> = [],
}

pub fn find_overlap(framing: Framing, slots: [Slot]) -> Overlap? {
  var occupants = list_occupants(framing, slots)
  occupants.sort_by_int(occupant => occupant.field.offset)

  for index, first in occupants {
    for second in occupants[index + 1..] {
      if second.field.offset >= first.field.end() { break }
      if share_a_frame(first, second) and not are_exclusive(first.conditions, second.conditions) {
        return Overlap { first: first.part, second: second.part, bit: second.field.offset }
      }
    }
  }

  none
}

fn list_occupants(framing: Framing, slots: [Slot]) -> List<Occupant> {
  var occupants: List<Occupant> = [Occupant { part: :frame_counter, field: framing.frame_counter }]
  if framing.cycle_counter is some(field) {
    occupants.push(Occupant { part: :cycle_counter, field })
  }

  for index, marker in framing.markers {
    occupants.push(Occupant { part: :marker(index), field: marker.field })
  }

  for slot_index, slot in slots {
    for piece_index, piece in slot.pieces {
      occupants.push(Occupant {
        part: :piece(PieceId { slot: slot_index, piece: piece_index }),
        field: piece.field,
        period: slot.period,
        frame: piece.frame,
        conditions: slot.conditions,
      })
    }
  }

  occupants
}

// This is the Chinese remainder theorem. Both periods divide the cycle, so if the two ever meet,
// they meet in every cycle.
fn share_a_frame(a: Occupant, b: Occupant) -> Bool {
  step = Int(a.period).gcd(b.period)
  a.frame % step == b.frame % step
}

// Returns whether the two need different values of some mode.
fn are_exclusive(these: [Condition], those: [Condition]) -> Bool {
  these.any(
    a => those.any(b => a.mode == b.mode and not a.values.any(value => b.values.has(value)))
  )
}
