// The terms that claims use for what a rehearsal's frames should carry. None of this is built.
// Times are in microseconds, and `place` is a frame's index in its cycle.

import ./channels { Condition, Reading, Slot }
import ./encoder { Span }
import ./framing { Frame }
import ./layouts { Layout }
import ./origins { is_in_time, passes_check }
import ./schedule { slot_delay }
import ./scripts { is_script_problem, scripted_value }
import ./timeline { BadRehearsal }

pub spec data Rehearsal { layout: Layout, span: Span, script: List<Reading> }

// One cycle of a rehearsal.
pub spec data Scene { layout: Layout, script: List<Reading>, start: Int }

// The cycle that comes after `count` others.
pub spec fn Rehearsal.scene(self, count: Int) -> Scene {
  start = @span.start + count * @layout.framing.cycle_duration
  Scene { layout: @layout, script: @script, start }
}

// The span begins and ends within about 18,000 years of 1970.
pub spec fn Rehearsal.is_in_time(self) -> Bool {
  is_in_time(@span.start) and is_in_time(@scene(@span.cycle_count).start)
}

pub spec fn Rehearsal.has_problem(self, problem: BadRehearsal) -> Bool {
  if problem is :too_late { return not @is_in_time() }
  is_script_problem(@layout.channels, @script, problem)
}

// These are all the frames of the span's cycles, in order.
pub spec fn Rehearsal.consists_of(self, frames: [Frame]) -> Bool {
  frames.size == @span.cycle_count * @layout.framing.frames_per_cycle
    and every index, frame in frames { @has_at(index, frame) }
}

pub spec fn Rehearsal.has_at(self, index: Int, frame: Frame) -> Bool {
  per_cycle = @layout.framing.frames_per_cycle
  per_cycle > 0 and @has(index / per_cycle, index % per_cycle, frame)
}

// This is the frame for a place in the cycle that comes after `count` others.
pub spec fn Rehearsal.has(self, count: Int, place: Int, frame: Frame) -> Bool {
  opaque
  number = @span.first_cycle +% u64.wrap(count)
  @layout.framing.is_framed(frame, @scene(count).start, number, place)
    and @scene(count).has_payload(place, frame.bytes)
    and passes_check(@layout.framing, frame.bytes)
}

// Each channel that has a slot has a value when the cycle begins.
pub spec fn Scene.sets_every_slot(self) -> Bool {
  every slot in @layout.slots {
    any reading in @script { reading.channel == slot.channel and reading.time <= @start }
  }
}

pub spec fn Scene.has_payload(self, place: Int, bytes: [u8]) -> Bool {
  every slot in @layout.slots, index in 0..slot.pieces.size { @carries(place, bytes, slot, index) }
}

// If the piece at `index` is due in this frame, the frame has that piece of the script's value.
pub spec fn Scene.carries(self, place: Int, bytes: [u8], slot: Slot, index: Int) -> Bool {
  if not @is_due(place, slot, index) { return true }
  value = @sample(place, slot) else return false
  slot.pieces[index].field.holds(bytes, bits_of_piece(slot, index, value))
}

pub spec fn Scene.is_due(self, place: Int, slot: Slot, index: Int) -> Bool {
  piece = slot.pieces.get(index) else return false
  slot.period > 0 and place % slot.period == piece.frame and @allows(place, slot.conditions)
}

// The script's modes allow every piece of the slot's period that begins at `first_frame`.
pub spec fn Scene.sends_all(self, first_frame: Int, slot: Slot) -> Bool {
  every piece in slot.pieces { @allows(first_frame + piece.frame, slot.conditions) }
}

// The script's modes meet all of the conditions during a frame.
pub spec fn Scene.allows(self, place: Int, conditions: [Condition]) -> Bool {
  every condition in conditions {
    @mode_during(place, condition.mode) is some(value) and condition.values.has(value)
  }
}

pub spec fn Scene.mode_during(self, place: Int, mode: u32) -> Int? {
  opaque
  @sample(place, try @layout.slots.first_where(slot => slot.channel == mode))
}

// The script's value as of the slot's first bit, in the period that includes `place`.
pub spec fn Scene.sample(self, place: Int, slot: Slot) -> Int? {
  opaque
  if slot.period == 0 { return none }
  delay = slot_delay(@layout.framing, slot, place - place % slot.period)
  scripted_value(@script, slot.channel, @start + delay)
}

// The first piece has the value's highest bits, in two's complement.
pub spec fn bits_of_piece(slot: Slot, index: Int, value: Int) -> u64 {
  opaque
  piece = slot.pieces.get(index) else return 0
  later = width_from(slot, index + 1)
  if 0 <= later < 64 { piece.field.low_bits_of(u64.wrap(value) >> later) } else { 0 }
}

// How many bits the pieces from `index` on have.
pub spec fn width_from(slot: Slot, index: Int) -> Int {
  if 0 <= index <= slot.pieces.size {
    slot.pieces[index..].sum(piece => Int(piece.field.width))
  } else {
    0
  }
}
