// Lists the turns that a layout's slots take in a cycle.

import ./channels { Piece, Slot }
import ./framing { Framing }
import ./origins { bit_delay }

// One period of one slot.
pub data Turn {
  slot: Size,
  // Where the period begins in the cycle.
  first_frame: Size,
  // The time from the cycle's start to the first of the slot's bits.
  delay: Duration,
}

// The list has each period of each slot once, with its own time, in the order that they're sent.
pub spec fn is_schedule(framing: Framing, slots: [Slot], turns: [Turn]) -> Bool {
  (every turn in turns { is_turn(framing, slots, turn) })
    and has_every_turn(framing, slots, turns)
    and has_no_repeats(turns)
    and every i in 0..turns.size, j in i..turns.size { turns[i].delay <= turns[j].delay }
    and every i in 0..turns.size, j in i + 1..turns.size { comes_before(slots, turns[i], turns[j]) }
}

// The first begins in an earlier frame, or on an earlier bit of the same one. If they begin on the
// same bit, its slot is earlier in the layout.
spec fn comes_before(slots: [Slot], a: Turn, b: Turn) -> Bool {
  ours = first_piece_of(slots, a) else return false
  theirs = first_piece_of(slots, b) else return false
  (a.first_frame + ours.frame, ours.field.offset, a.slot)
    < (b.first_frame + theirs.frame, theirs.field.offset, b.slot)
}

spec fn first_piece_of(slots: [Slot], turn: Turn) -> Piece? {
  first_piece(try slots.get(turn.slot))
}

spec fn has_every_turn(framing: Framing, slots: [Slot], turns: [Turn]) -> Bool {
  every index, slot in slots, frame in 0..framing.frames_per_cycle {
    if begins_period(slot, frame) { has_turn(turns, index, frame) }
  }
}

spec fn has_no_repeats(turns: [Turn]) -> Bool {
  every i in 0..turns.size, j in 0..turns.size {
    i == j or turns[i].slot != turns[j].slot or turns[i].first_frame != turns[j].first_frame
  }
}

pub spec fn is_turn(framing: Framing, slots: [Slot], turn: Turn) -> Bool {
  slot = slots.get(turn.slot) else return false
  begins_period(slot, turn.first_frame)
    and turn.first_frame + slot.period <= framing.frames_per_cycle
    and turn.delay.micros() == slot_delay(framing, slot, turn.first_frame)
}

pub spec fn has_turn(turns: [Turn], slot: Int, first_frame: Int) -> Bool {
  any turn in turns { turn.slot == slot and turn.first_frame == first_frame }
}

pub spec fn begins_period(slot: Slot, frame: Int) -> Bool {
  slot.period > 0 and frame % slot.period == 0
}

// The microseconds from a cycle's start to the piece that's sent first in a period of the slot.
pub spec fn slot_delay(framing: Framing, slot: Slot, first_frame: Int) -> Int {
  opaque
  first = first_piece(slot) else return 0
  bit_delay(framing, first_frame + first.frame, first.field.offset)
}

spec fn first_piece(slot: Slot) -> Piece? {
  slot.pieces.first_where(each => not slot.pieces.any(other => is_sent_before(other, each)))
}

spec fn is_sent_before(a: Piece, b: Piece) -> Bool {
  a.frame < b.frame or (a.frame == b.frame and a.field.offset < b.field.offset)
}

spec fn fits_in_period(framing: Framing, slot: Slot) -> Bool {
  every piece in slot.pieces {
    piece.frame < slot.period and piece.field.fits_in(framing.frame_size)
  }
}

// Returns every turn of a cycle, in the order that they're sent.
pub fn list_turns(framing: Framing, slots: [Slot]) -> List<Turn> {
  proved require framing.is_well_formed()
  proved require every slot in slots {
    slot.period > 0
      and not slot.pieces.is_empty()
      and framing.frames_per_cycle % slot.period == 0
      and fits_in_period(framing, slot)
  }

  claim never panics
  claim is_schedule(framing, slots, result)

  var turns = List<Turn>()
  for index, slot in slots {
    invariant has_every_turn(framing, slots[..index], turns) and has_no_repeats(turns)
    invariant every turn in turns { is_turn(framing, slots, turn) and turn.slot < index }
    invariant every i in 0..turns.size, j in i..turns.size { turns[i].slot <= turns[j].slot }

    for count in 0..Int(framing.frames_per_cycle / slot.period) {
      invariant every frame in 0..count * slot.period {
        if begins_period(slot, frame) { has_turn(turns, index, frame) }
      }

      first_frame = count * slot.period
      turns.push(Turn { slot: index, first_frame, delay: delay_of(framing, slot, first_frame) })
    }
  }

  // Delays are rounded, so they can't tell the order on a fast link. Each sort keeps its ties in
  // order, so this goes by frame, then by bit, and then by slot.
  leaders = slots.map(leading_piece)
  turns.sort_by_int(turn => leaders[turn.slot].field.offset)
  prove every i in 0..turns.size, j in i..turns.size {
    (leaders[turns[i].slot].field.offset, turns[i].slot)
      <= (leaders[turns[j].slot].field.offset, turns[j].slot)
  }

  turns.sort_by_int(turn => turn.first_frame + leaders[turn.slot].frame)

  prove every a in turns, b in turns {
    if comes_before(slots, a, b) { a.delay <= b.delay }
  } by {
    delays_follow_bits(framing, slots, a, b)
  }

  turns
}

fn leading_piece(slot: Slot) -> Piece {
  proved require not slot.pieces.is_empty()

  claim never panics
  claim first_piece(slot) == result

  slot.pieces.min_by(piece => (piece.frame, piece.field.offset))
    else panic("a checked slot has a piece")
}

pub fn delay_of(framing: Framing, slot: Slot, first_frame: Size) -> Duration {
  proved require fits_in_period(framing, slot)
    and first_frame + slot.period <= framing.frames_per_cycle
  proved require framing.is_well_formed() and not slot.pieces.is_empty()

  claim never panics
  claim result.micros() == slot_delay(framing, slot, first_frame)

  first = leading_piece(slot)
  framing.time_until(first_frame + first.frame, first.field.offset)
}

// A slot's bits all begin inside their cycle.
pub proof fn delay_is_in_cycle(framing: Framing, slot: Slot, first_frame: Int) {
  require framing.is_well_formed(), fits_in_period(framing, slot)
  require 0 <= first_frame, first_frame + slot.period <= framing.frames_per_cycle

  claim 0 <= slot_delay(framing, slot, first_frame) <= framing.cycle_duration
}

proof fn delays_follow_bits(framing: Framing, slots: [Slot], a: Turn, b: Turn) {
  require framing.is_well_formed(), every slot in slots { fits_in_period(framing, slot) }
  require is_turn(framing, slots, a), is_turn(framing, slots, b), comes_before(slots, a, b)

  claim a.delay <= b.delay

  if first_piece_of(slots, a) is some(ours) and first_piece_of(slots, b) is some(theirs) {
    later_bit_is_no_sooner(
      framing,
      a.first_frame + ours.frame,
      ours.field.offset,
      b.first_frame + theirs.frame,
      theirs.field.offset,
    )
  }
}

proof fn later_bit_is_no_sooner(
  framing: Framing,
  frame: Int,
  bit: Int,
  later_frame: Int,
  later_bit: Int,
) {
  require framing.is_well_formed(), 0 <= frame, 0 <= bit < framing.frame_size * 8, 0 <= later_bit
  require (frame, bit) <= (later_frame, later_bit)

  claim bit_delay(framing, frame, bit) <= bit_delay(framing, later_frame, later_bit)
}
