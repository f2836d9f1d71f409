// Decides what one turn of a slot carried, from the frames of one cycle.

import ./channels { Slot }
import ./cycles { Arrivals, fits }
import ./evidence {
  is_confirmed, is_ruled_out, is_shown_reason, joined_bits, known_mode, legible_value, shown_value,
}
import ./layouts { Layout }
import ./mode_index { has_value }

// Why a value is unavailable.
pub type Reason =
  // A frame with some of its bits didn't come, or was rejected.
  | missing_frame
  // A frame with some of its bits came twice, and the copies differ.
  | conflicting_frames
  // A mode that the slot depends on is unavailable, so the value may or may not have been sent.
  | unknown_mode
  // The mode changed between its pieces, so only some of them were sent.
  | mode_changed
  // The channel is a mode, and its bits held this number, which the layout doesn't list.
  | unlisted_mode(Int)

pub type Outcome = value(Int) | unavailable(Reason) | not_sent

type Presence = present | absent | unknown

spec fn has_period_at(layout: Layout, slot: Slot, first_frame: Int) -> Bool {
  layout.slots.has(slot) and first_frame + slot.period <= layout.framing.frames_per_cycle
}

// `first_frame` is where this turn of the slot's period begins in the cycle.
pub fn read_sample(
  layout: Layout,
  cycle: any Arrivals,
  slot_index: Size,
  first_frame: Size,
) -> Outcome {
  proved require fits(cycle, layout.framing) and slot_index < layout.slots.size
  proved require has_period_at(layout, layout.slots[slot_index], first_frame)

  claim never panics

  spec source = layout.slots[slot_index]

  // There's a value just when every piece came, in modes that are known to be the slot's.
  spec shown = shown_value(layout, cycle, source, first_frame)
  claim if result is :value(value) { shown == value } else { shown is none }

  // Otherwise there's a gap, unless known modes rule out every piece.
  claim (result is :not_sent)
    == (not source.pieces.is_empty() and every piece in source.pieces {
      is_ruled_out(layout, cycle, source.conditions, first_frame + piece.frame)
    })

  claim if result is :unavailable(reason) {
    is_shown_reason(layout, cycle, source, first_frame, reason)
  }

  slot = layout.slots[slot_index]
  var has_present = false, has_absent = false
  for index, piece in slot.pieces {
    invariant has_present == any done in slot.pieces[..index] {
      not is_ruled_out(layout, cycle, slot.conditions, first_frame + done.frame)
    }

    invariant every done in slot.pieces[..index] {
      is_confirmed(layout, cycle, slot.conditions, first_frame + done.frame)
        or is_ruled_out(layout, cycle, slot.conditions, first_frame + done.frame)
    }

    invariant has_absent == any done in slot.pieces[..index] {
      not is_confirmed(layout, cycle, slot.conditions, first_frame + done.frame)
    }

    match presence(layout, cycle, slot_index, first_frame + piece.frame) {
      :present => has_present = true
      :absent => has_absent = true
      :unknown => return :unavailable(:unknown_mode)
    }
  }

  if has_absent {
    return if has_present { :unavailable(:mode_changed) } else { :not_sent }
  }

  assemble(layout, cycle, slot, first_frame)
}

// One condition that's known to be false rules a slot out, even if another is unknown.
fn presence(layout: Layout, cycle: any Arrivals, slot_index: Size, frame: Size) -> Presence {
  proved require fits(cycle, layout.framing) and frame < layout.framing.frames_per_cycle
  proved require slot_index < layout.slots.size

  claim never panics

  spec conditions = layout.slots[slot_index].conditions
  claim (result is :present) == is_confirmed(layout, cycle, conditions, frame)
  claim (result is :absent) == is_ruled_out(layout, cycle, conditions, frame)

  var is_known = true
  for condition in layout.slots[slot_index].conditions {
    match read_mode(layout, cycle, condition.mode, frame) {
      some(value) => if not has_value(layout, slot_index, condition, value) { return :absent }
      none => is_known = false
    }
  }

  if is_known { :present } else { :unknown }
}

// A mode's sample governs just the period that it's sent in, so an older one never stands in for
// it.
pub fn read_mode(layout: Layout, cycle: any Arrivals, mode: u32, frame: Size) -> Int? {
  proved require fits(cycle, layout.framing) and frame < layout.framing.frames_per_cycle
  proved require layout.is_mode(mode)

  claim never panics
  claim result == known_mode(layout, cycle, mode, frame)

  slot = layout.slot_of_mode(mode)
  :value(value) = assemble(layout, cycle, slot, slot.period_start(frame)) else return none
  value
}

fn assemble(layout: Layout, cycle: any Arrivals, slot: Slot, first_frame: Size) -> Outcome {
  proved require fits(cycle, layout.framing) and has_period_at(layout, slot, first_frame)

  claim never panics
  claim match result {
    :value(number) => legible_value(layout, cycle, slot, first_frame) == number
    :unavailable(_) => legible_value(layout, cycle, slot, first_frame) is none
    :not_sent => false
  }

  claim if result is :unavailable(reason) {
    is_shown_reason(layout, cycle, slot, first_frame, reason)
  }

  var raw: u64 = 0
  for index, piece in slot.pieces {
    // `raw` has the bits of the pieces so far.
    invariant raw == joined_bits(cycle, slot.pieces[..index], first_frame)
    invariant every place in slot.pieces[..index].sum(done => Int(done.field.width))..64 {
      not has_bit(raw, place)
    }

    match cycle.arrival(first_frame + piece.frame) else panic("a piece is inside its cycle") {
      // The pieces have at most 64 bits in all, so this is a shift, but one that may be by 64.
      :received(frame) => raw = raw.rotate_left(piece.field.width) | piece.field.read(frame.bytes)
      :missing => return :unavailable(:missing_frame)
      :conflicting => return :unavailable(:conflicting_frames)
    }
  }

  channel = layout.channels[slot.channel]
  prove channel.kind is :signed or not has_bit(raw, 63)
  value = channel.to_value(raw)
  if layout.is_unlisted_mode(slot.channel, value) {
    :unavailable(:unlisted_mode(value))
  } else {
    :value(value)
  }
}
