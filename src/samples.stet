// Decides what one turn of a slot carried, from the frames of one cycle.

import ./channels { Condition, Slot }
import ./cycles { CycleFrames }
import ./layouts { Layout }

// Why a value is unavailable.
pub type Reason =
  // A frame with some of its bits didn't come, or was rejected.
  | missing_frame
  // A frame with some of its bits came twice, and the copies differ.
  | conflicting_frames
  // A mode that the slot depends on is unavailable, so the value may or may not have been sent.
  | unknown_mode
  // The mode changed between its pieces, so only some of them were sent.
  | mode_changed
  // The channel is a mode, and its bits held this number, which the layout doesn't list.
  | unlisted_mode(Int)

pub type Outcome = value(Int) | unavailable(Reason) | not_sent

type Presence = present | absent | unknown

// `first_frame` is where this turn of the slot's period begins in the cycle.
pub fn read_sample(layout: Layout, cycle: CycleFrames, slot: Slot, first_frame: Size) -> Outcome {
  var has_present = false, has_absent = false
  for piece in slot.pieces {
    match presence(layout, cycle, slot.conditions, first_frame + piece.frame) {
      :present => has_present = true
      :absent => has_absent = true
      :unknown => return :unavailable(:unknown_mode)
    }
  }

  if has_absent {
    return if has_present { :unavailable(:mode_changed) } else { :not_sent }
  }

  assemble(layout, cycle, slot, first_frame)
}

// One condition that's known to be false rules a slot out, even if another is unknown.
fn presence(layout: Layout, cycle: CycleFrames, conditions: [Condition], frame: Size) -> Presence {
  var is_known = true
  for condition in conditions {
    match mode_in_frame(layout, cycle, condition.mode, frame) {
      some(value) => if not condition.values.has(value) { return :absent }
      none => is_known = false
    }
  }

  if is_known { :present } else { :unknown }
}

// A mode's sample governs just the period that it's sent in, so an older one never stands in for
// it.
fn mode_in_frame(layout: Layout, cycle: CycleFrames, mode: u32, frame: Size) -> Int? {
  slot = layout.slot_of_mode(mode)
  :value(value) = assemble(layout, cycle, slot, slot.period_start(frame)) else return none
  value
}

fn assemble(layout: Layout, cycle: CycleFrames, slot: Slot, first_frame: Size) -> Outcome {
  var raw: u64 = 0
  channel = layout.channels[slot.channel]
  var bits_left = Int(channel.width)
  for piece in slot.pieces {
    bits_left -= piece.field.width
    match cycle.arrivals[first_frame + piece.frame] {
      :received(frame) => raw |= piece.field.read(frame.bytes) << bits_left
      :missing => return :unavailable(:missing_frame)
      :conflicting => return :unavailable(:conflicting_frames)
    }
  }

  value = channel.to_value(raw)
  if channel.is_unlisted_mode(value) { :unavailable(:unlisted_mode(value)) } else { :value(value) }
}
