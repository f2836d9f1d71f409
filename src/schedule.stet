// Lists the turns that a layout's slots take in a cycle.

import ./channels { Slot }
import ./framing { Framing }

// One period of one slot.
pub data Turn {
  slot: Size,
  // Where the period begins in the cycle.
  first_frame: Size,
  // The time from the cycle's start to the first of the slot's bits.
  delay: Duration,
}

// Returns every turn of a cycle, earliest first.
pub fn list_turns(framing: Framing, slots: [Slot]) -> List<Turn> {
  var turns = List<Turn>()
  for index, slot in slots {
    for count in 0..Int(framing.frames_per_cycle / slot.period) {
      first_frame = count * slot.period
      turns.push(Turn { slot: index, first_frame, delay: delay_of(framing, slot, first_frame) })
    }
  }

  turns.sort_by_int(turn => turn.delay.micros())
  turns
}

pub fn delay_of(framing: Framing, slot: Slot, first_frame: Size) -> Duration {
  first = slot.pieces.min_by(piece => (piece.frame, piece.field.offset))
    else panic("a checked slot has a piece")

  framing.time_until(first_frame + first.frame, first.field.offset)
}
