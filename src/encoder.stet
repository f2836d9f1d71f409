// Builds the frames that the satellite would send, for rehearsals.

part proofs/encoder

import ./bits { Field }
import ./channels { Channel, Condition, Reading, Slot }
import ./check_words { write_check_word }
import ./framing { Frame }
import ./layouts { Layout }
import ./listings { Setting }
import ./mode_index { has_value }
import ./mode_walk { Modes, is_needed, possible_turns }
import ./origins { is_in_time, passes_check }
import ./overlap { PieceId, is_sent, piece_is_apart }
import ./rehearsals { Rehearsal, Scene, bits_of_piece, width_from }
import ./schedule { Turn, delay_is_in_cycle, delay_of, has_turn, is_turn, slot_delay }
import ./scripts { is_script_problem, is_sendable }
import ./timeline { BadRehearsal, Timeline }

// Which cycles to build.
pub data Span {
  // In microseconds since 1970.
  start: Int,
  // The first cycle's number. The cycle counter keeps its low bits, as the satellite's does.
  first_cycle: u64 = 0,
  cycle_count: u32,
}

pub fn encode(layout: Layout, span: Span, readings: [Reading]) -> List<Frame> fails BadRehearsal {
  claim never panics

  spec rehearsal = Rehearsal { layout, span, script: readings }
  spec is_possible = is_sendable(layout.channels, readings) and rehearsal.is_in_time()
  claim if succeeds { is_possible and rehearsal.consists_of(result) }
  claim if is_possible and rehearsal.scene(0).sets_every_slot() { succeeds }
  claim if fails problem { rehearsal.has_problem(problem) }

  framing = layout.framing
  first_start = Moment.checked_from_micros(span.start) else fail :too_late
  if not framing.can_time(span.start, span.cycle_count) { fail :too_late }

  timeline = Timeline.new(layout, readings)
  var frames = List<Frame>()
  for count in 0..Int(span.cycle_count) {
    invariant frames.size == count * framing.frames_per_cycle
    invariant every index, frame in frames { rehearsal.has_at(index, frame) }

    start = first_start + framing.cycle_duration * count * 1us
    cycle = encode_cycle(layout, timeline, start, span.first_cycle +% u64(count))
    prove every place, frame in cycle { rehearsal.has(count, place, frame) }
    frames.append(cycle)
  }

  frames
}

fn encode_cycle(layout: Layout, timeline: Timeline, start: Moment, number: u64) -> List<Frame>
    fails BadRehearsal {
  proved require is_ready(layout, timeline, start)

  claim never panics

  spec scene = scene_at(layout, timeline, start)
  claim if scene.sets_every_slot() { succeeds }
  claim if fails problem { is_script_problem(layout.channels, scene.script, problem) }
  claim if succeeds {
    result.size == layout.framing.frames_per_cycle and every place, frame in result {
      layout.framing.is_framed(frame, scene.start, number, place)
        and scene.has_payload(place, frame.bytes)
        and passes_check(layout.framing, frame.bytes)
    }
  }

  var cycle = layout.framing.blank_cycle(start, number)
  modes = ScriptedModes { timeline, start }
  possible = possible_turns(layout, modes)
  prove every turn in layout.turns {
    if sends_any(scene, turn) { is_needed(layout, modes, :any_piece, turn) }
  }

  for count, index in possible {
    invariant every done in possible[..count] { is_written(scene, cycle, layout.turns[done]) }
    invariant every place, frame in cycle {
      layout.framing.is_framed(frame, scene.start, number, place)
    }

    write_turn(layout, timeline, start, layout.turns[index], edit cycle)
  }

  prove every turn in layout.turns { is_written(scene, cycle, turn) } by {
    unsent_turn_is_written(scene, cycle, turn)
  }

  proof turns_fill_the_cycle(scene, cycle)
  if layout.framing.check_from is some(first) {
    for edit frame in cycle { write_check_word(edit frame.bytes, first) }
  }

  cycle
}

// The modes that a script gives the cycle that begins at `start`.
type ScriptedModes { timeline: read Timeline, start: Moment }

ScriptedModes is Modes {
  spec fn is_for(self, layout: Layout) -> Bool { is_ready(layout, @timeline, @start) }

  spec fn value_of(self, layout: Layout, mode: u32, frame: Int) -> Int? {
    scene_at(layout, @timeline, @start).mode_during(frame, mode)
  }

  // If the script lacks one of the modes, there are no settings. That rules nothing out, so it's
  // refused by the first turn that needs the mode.
  fn settings(self, layout: Layout, modes: [u32], frame: Size) -> List<Setting> {
    var settings = List<Setting>()
    for mode in modes {
      value = scripted_mode(layout, @timeline, @start, mode, frame) catch _ { return [] }
      settings.push(Setting { mode, value })
    }

    settings
  }
}

// If a mode changes partway through a split value, only some of its pieces are sent.
fn write_turn(layout: Layout, timeline: Timeline, start: Moment, turn: Turn, edit cycle: [Frame])
    fails BadRehearsal {
  proved require is_turn(layout.framing, layout.slots, turn) and is_ready(layout, timeline, start)
  proved require cycle.size == layout.framing.frames_per_cycle
  proved require every frame in cycle { frame.bytes.size == layout.framing.frame_size }

  claim never panics

  spec scene = scene_at(layout, timeline, start)
  claim if scene.sets_every_slot() { succeeds }
  claim if fails problem { is_script_problem(layout.channels, scene.script, problem) }
  claim if succeeds { is_written(scene, cycle, turn) }
  claim every place, frame in cycle { is_kept(scene, place, (old cycle)[place], frame) }

  slot = layout.slots[turn.slot]
  channel = layout.channels[slot.channel]
  var bits_left = Int(channel.width)
  for index, piece in slot.pieces {
    invariant bits_left == width_from(slot, index) and bits_left <= channel.width
    invariant has_pieces_of(scene, cycle, turn, index)

    bits_left -= piece.field.width
    frame = turn.first_frame + piece.frame
    prove frame % slot.period == piece.frame
    proof sample_is_in_cycle(scene, frame, slot)
    if slot.conditions.all(
      condition => holds(layout, timeline, start, turn.slot, condition, frame)
    ) {
      value = timeline.value_at(slot.channel, start + turn.delay)
      prove scene.sample(frame, slot) == value
      proof piece_is_cut_rightly(channel, slot, index, value, bits_left)

      spec before = cycle[frame]
      raw = channel.to_bits(value)
      piece.field.write(edit cycle[frame].bytes, (raw >> bits_left) & piece.field.max_value())
      spec id = PieceId { slot: turn.slot, piece: index }
      proof nothing_is_spoiled(scene, u32(frame), before, cycle[frame], id)
    }
  }
}

fn holds(
  layout: Layout,
  timeline: Timeline,
  start: Moment,
  slot_index: Size,
  condition: Condition,
  frame: Size,
) -> Bool fails BadRehearsal {
  proved require frame < layout.framing.frames_per_cycle and is_ready(layout, timeline, start)
  proved require slot_index < layout.slots.size
    and layout.slots[slot_index].conditions.has(condition)

  claim never panics

  spec scene = scene_at(layout, timeline, start)
  claim if scene.sets_every_slot() { succeeds }
  claim if fails problem { is_script_problem(layout.channels, scene.script, problem) }
  claim if succeeds {
    scene.mode_during(frame, condition.mode) is some(value)
      and result == condition.values.has(value)
  }

  found = scripted_mode(layout, timeline, start, condition.mode, frame)
  has_value(layout, slot_index, condition, found)
}

// This goes by what the mode's slot carries, which is all that a decoder can see, and not by the
// mode at the frame's own time.
fn scripted_mode(layout: Layout, timeline: Timeline, start: Moment, mode: u32, frame: Size) -> Int
    fails BadRehearsal {
  proved require frame < layout.framing.frames_per_cycle and is_ready(layout, timeline, start)
  proved require layout.is_mode(mode)

  claim never panics

  spec scene = scene_at(layout, timeline, start)
  claim if scene.sets_every_slot() { succeeds }
  claim if fails problem { is_script_problem(layout.channels, scene.script, problem) }
  claim scene.mode_during(frame, mode) == if succeeds { result } else { none }

  slot = layout.slot_of_mode(mode)
  proof sample_is_in_cycle(scene, frame, slot)
  time = start + delay_of(layout.framing, slot, slot.period_start(frame))
  prove scene.mode_during(frame, mode) == scene.sample(frame, slot)
  timeline.value_at(mode, time)
}
