// Builds the frames that the satellite would send, for rehearsals.

import ./channels { Condition, Reading }
import ./framing { Frame }
import ./layouts { Layout }
import ./schedule { Turn, delay_of }
import ./timeline { BadRehearsal, Timeline }

// Which cycles to build.
pub data Span {
  start: Moment,
  // The first cycle's number. The cycle counter keeps its low bits, as the satellite's does.
  first_cycle: u64 = 0,
  cycle_count: u32,
}

pub fn encode(layout: Layout, span: Span, readings: [Reading]) -> List<Frame> fails BadRehearsal {
  framing = layout.framing
  if not framing.can_time(span.start.micros(), span.cycle_count) { fail :too_late }

  timeline = Timeline.new(layout.channels, readings)
  var frames = List<Frame>()
  for count in 0..Int(span.cycle_count) {
    start = span.start + framing.cycle_duration * count
    var cycle = framing.blank_cycle(start, span.first_cycle +% u64(count))
    for turn in layout.turns { write_turn(layout, timeline, start, turn, edit cycle) }
    frames.append(cycle)
  }

  frames
}

// If a mode changes partway through a split value, only some of its pieces are sent.
fn write_turn(layout: Layout, timeline: Timeline, start: Moment, turn: Turn, edit cycle: [Frame])
    fails BadRehearsal {
  slot = layout.slots[turn.slot]
  channel = layout.channels[slot.channel]
  var bits_left = Int(channel.width)
  for piece in slot.pieces {
    bits_left -= piece.field.width
    frame = turn.first_frame + piece.frame
    if slot.conditions.all(condition => holds(layout, timeline, start, condition, frame)) {
      raw = channel.to_bits(timeline.value_at(slot.channel, start + turn.delay))
      piece.field.write(edit cycle[frame].bytes, (raw >> bits_left) & piece.field.max_value())
    }
  }
}

// This goes by what the mode's slot carries, which is all that a decoder can see, and not by the
// mode at the frame's own time.
fn holds(
  layout: Layout,
  timeline: Timeline,
  start: Moment,
  condition: Condition,
  frame: Size,
) -> Bool fails BadRehearsal {
  slot = layout.slot_of_mode(condition.mode)
  time = start + delay_of(layout.framing, slot, slot.period_start(frame))
  condition.values.has(timeline.value_at(condition.mode, time))
}
