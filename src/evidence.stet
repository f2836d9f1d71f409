// The terms that the decoder's claims use, for what a cycle's frames show. None of this is built.

import ./channels { Channel, Condition, Piece, Slot }
import ./cycles { Arrival, Arrivals }
import ./layouts { Layout }
import ./samples { Reason }

// A slot's value, if it's legible and the modes confirm that each of its pieces was sent.
pub spec fn shown_value(layout: Layout, cycle: any Arrivals, slot: Slot, first_frame: Int) -> Int? {
  was_sent = every piece in slot.pieces {
    is_confirmed(layout, cycle, slot.conditions, first_frame + piece.frame)
  }

  if was_sent { legible_value(layout, cycle, slot, first_frame) } else { none }
}

// The number in a slot's bits, if every piece came and it isn't an unlisted mode.
pub spec fn legible_value(
  layout: Layout,
  cycle: any Arrivals,
  slot: Slot,
  first_frame: Int,
) -> Int? {
  channel = try layout.channels.get(slot.channel)
  if not has_every_piece(cycle, slot.pieces, first_frame) { return none }

  value = as_number(channel, joined_bits(cycle, slot.pieces, first_frame))
  if channel.kind is :mode(listed) and not listed.has(value) { none } else { value }
}

// Whether a condition holds in a frame, or none if the mode for that frame's period isn't legible.
pub spec fn verdict(
  layout: Layout,
  cycle: any Arrivals,
  condition: Condition,
  frame: Int,
) -> Bool? {
  condition.values.has(try known_mode(layout, cycle, condition.mode, frame))
}

// A mode's value for the period that includes `frame`, if that's legible.
pub spec fn known_mode(layout: Layout, cycle: any Arrivals, mode: u32, frame: Int) -> Int? {
  slot = try layout.slots.first_where(each => each.channel == mode)
  if slot.period == 0 { return none }
  legible_value(layout, cycle, slot, frame - frame % slot.period)
}

pub spec fn is_confirmed(
  layout: Layout,
  cycle: any Arrivals,
  conditions: [Condition],
  frame: Int,
) -> Bool {
  every condition in conditions { verdict(layout, cycle, condition, frame) == true }
}

pub spec fn is_ruled_out(
  layout: Layout,
  cycle: any Arrivals,
  conditions: [Condition],
  frame: Int,
) -> Bool {
  any condition in conditions { verdict(layout, cycle, condition, frame) == false }
}

// The frames show that this is a reason why the slot has no value.
pub spec fn is_shown_reason(
  layout: Layout,
  cycle: any Arrivals,
  slot: Slot,
  first_frame: Int,
  reason: Reason,
) -> Bool {
  match reason {
    :missing_frame => any piece in slot.pieces {
      arrival_at(cycle, first_frame + piece.frame) is some(:missing)
    }
    :conflicting_frames => any piece in slot.pieces {
      arrival_at(cycle, first_frame + piece.frame) is some(:conflicting)
    }
    :unknown_mode => any piece in slot.pieces, condition in slot.conditions {
      verdict(layout, cycle, condition, first_frame + piece.frame) is none
    }
    :mode_changed => any sent in slot.pieces, unsent in slot.pieces {
      is_confirmed(layout, cycle, slot.conditions, first_frame + sent.frame)
        and is_ruled_out(layout, cycle, slot.conditions, first_frame + unsent.frame)
    }
    :unlisted_mode(number) => layout.channels.get(slot.channel) is some(channel)
      and channel.kind is :mode(listed)
      and not listed.has(number)
      and has_every_piece(cycle, slot.pieces, first_frame)
      and number == joined_bits(cycle, slot.pieces, first_frame)
  }
}

// The frame at `place` has a piece of the slot, or of a mode that governs one of its pieces.
pub spec fn needs_place(layout: Layout, slot: Slot, first_frame: Int, place: Int) -> Bool {
  any piece in slot.pieces {
    piece_needs_place(layout, slot.conditions, first_frame + piece.frame, place)
  }
}

spec fn piece_needs_place(layout: Layout, conditions: [Condition], frame: Int, place: Int) -> Bool {
  place == frame or any condition in conditions { has_mode_piece(layout, condition, frame, place) }
}

pub spec fn has_mode_piece(layout: Layout, condition: Condition, frame: Int, place: Int) -> Bool {
  slot = layout.slots.first_where(each => each.channel == condition.mode) else return false
  slot.period > 0
    and any piece in slot.pieces { frame - frame % slot.period + piece.frame == place }
}

pub spec fn arrival_at(cycle: any Arrivals, place: Int) -> Arrival? {
  if 0 <= place <= Int.max_value() { cycle.arrival(place) } else { none }
}

pub spec fn has_every_piece(cycle: any Arrivals, pieces: [Piece], first_frame: Int) -> Bool {
  every piece in pieces {
    arrival_at(cycle, first_frame + piece.frame) is some(:received(_))
  }
}

// This only has a meaning if every piece came.
pub spec fn joined_bits(cycle: any Arrivals, pieces: [Piece], first_frame: Int) -> u64 {
  last = pieces.last() else return 0
  some(:received(frame)) = arrival_at(cycle, first_frame + last.frame) else return 0
  if not last.field.fits_in(frame.bytes.size) { return 0 }

  earlier = joined_bits(cycle, pieces[..pieces.size - 1], first_frame)
  earlier.rotate_left(last.field.width) | last.field.read(frame.bytes)
}

pub spec fn as_number(channel: Channel, raw: u64) -> Int {
  if channel.kind is not :signed or not 1 <= channel.width <= 64 { return Int(raw) }
  Int.wrap(raw <<% (64 - channel.width)) >> (64 - channel.width)
}
