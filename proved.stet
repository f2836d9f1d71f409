// Rules that tie the exported calls to each other, and to what the satellite really sent.

part proofs/proved, proofs/readback, proofs/rehearsal

import ./decom { decode, encode, is_same_cycle }
import ./src/bits { Field }
import ./src/channels { Channel, Condition, Reading, Slot }
import ./src/cycles { CycleFrames }
import ./src/decoder { Cycle, Decoded }
import ./src/encoder { Span }
import ./src/evidence {
  as_number, has_every_piece, is_confirmed, is_ruled_out, joined_bits, legible_value, shown_value,
  verdict,
}
import ./src/feeds { CycleId }
import ./src/framing { Frame, Framing }
import ./src/layouts { Layout }
import ./src/news { belongs_in }
import ./src/origins {
  are_of_one_cycle, defect_of, held_number_is_read, is_at_most_half_frame, is_in_time, number_in,
  origin_of, passes_check,
}
import ./src/passes { are_twins, is_implied_by }
import ./src/rehearsals { Rehearsal, Scene, bits_of_piece, width_from }
import ./src/reports {
  are_arrivals_of, are_cycles_of, are_rejections_of, channel_of, follows_an_outage, gives_start_of,
  is_at, is_from, is_lost, is_shown_by, is_shown_through, value_of,
}
import ./src/schedule { Turn, begins_period, delay_is_in_cycle, is_turn }
import ./src/scripts { is_sendable, scripted_value }

// Two frames decode as one cycle just when `is_same_cycle` says so.
pub proof fn is_same_cycle_agrees_with_decode(layout: Layout, a: Frame, b: Frame) {
  claim if is_same_cycle(layout, a, b) returns is_same and decode(layout, [a, b]) returns decoded {
    decoded.cycles.size == if is_same { 1 } else { 2 }
  }

  if decode(layout, [a, b]) returns decoded {
    count_cycles_of_pair(layout.framing, a, b, decoded.cycles)
  }
}

// However many frames there are, `is_same_cycle` never parts two that `decode` puts together.
pub proof fn no_cut_splits_a_cycle(layout: Layout, frames: [Frame], a: Frame, b: Frame) {
  claim if decode(layout, frames) returns decoded {
    every cycle in decoded.cycles {
      if is_from(layout.framing, a, cycle) and is_from(layout.framing, b, cycle) {
        is_same_cycle(layout, a, b)
      }
    }
  }
}

// A batch's cycles, readings and gaps are those of just the frames that pass their check. So a
// damaged one gives no reading, opens no cycle and disputes no good copy.
pub proof fn damaged_frames_count_as_missing(layout: Layout, frames: [Frame]) {
  spec intact = frames.filter(frame => passes_check(layout.framing, frame.bytes))
  claim if decode(layout, frames) returns decoded {
    are_cycles_of(layout.framing, intact, decoded.cycles)
      and every cycle in decoded.cycles { is_shown_by(layout, intact, cycle) }
  }

  if decode(layout, frames) returns decoded {
    unusable_frames_can_be_dropped(layout, frames, intact, decoded.cycles)
  }
}

// `began` has the time when each frame's cycle really began. Cycles began a frame or more apart,
// and each usable frame has its cycle's number and a time stamp that's under a quarter of a frame
// off. That's measured from the frame's time in its cycle, rounded down to a microsecond.
spec fn is_well_stamped(framing: Framing, frames: [Frame], began: [Int]) -> Bool {
  began.size == frames.size
    and (every index, frame in frames {
      defect_of(framing, frame) is not none
        or is_close(framing, origin_of(framing, frame).cycle_start, began[index])
    })
    and every i, a in frames, j, b in frames {
      if defect_of(framing, a) is none and defect_of(framing, b) is none {
        if began[i] == began[j] {
          origin_of(framing, a).cycle_number == origin_of(framing, b).cycle_number
        } else {
          is_a_frame_or_more(framing, max(began[i] - began[j], began[j] - began[i]))
        }
      }
    }
}

spec fn is_close(framing: Framing, a: Int, b: Int) -> Bool {
  4 * max(a - b, b - a) * framing.frames_per_cycle < framing.cycle_duration
}

spec fn is_a_frame_or_more(framing: Framing, micros: Int) -> Bool {
  micros * framing.frames_per_cycle >= framing.cycle_duration
}

// With good time stamps, no real cycle is split and no two are mixed, even if their counters match.
pub proof fn decoded_cycles_are_the_real_ones(
  layout: Layout,
  frames: [Frame],
  began: [Int],
  i: Size,
  j: Size,
) {
  require is_well_stamped(layout.framing, frames, began), i < frames.size, j < frames.size
  require defect_of(layout.framing, frames[i]) is none, defect_of(layout.framing, frames[j]) is none

  claim is_same_cycle(layout, frames[i], frames[j]) == (began[i] == began[j])
  claim if decode(layout, frames) returns decoded {
    every cycle in decoded.cycles {
      if is_from(layout.framing, frames[i], cycle) {
        is_from(layout.framing, frames[j], cycle) == (began[i] == began[j])
      }
    }
  }

  if decode(layout, frames) returns decoded {
    real_cycle_is_not_split(layout.framing, frames, began, decoded.cycles, i, j)
  }
}

// With good time stamps, the feed's cycle that one frame opens takes just the frames of the same
// real cycle. Any other that those could open would be its twin, which a feed never has open or
// reopens.
pub proof fn feed_cycles_are_the_real_ones(
  framing: Framing,
  frames: [Frame],
  began: [Int],
  i: Size,
  j: Size,
  opened: CycleId,
  implied: CycleId,
) {
  require framing.is_well_formed()
  require is_well_stamped(framing, frames, began), i < frames.size, j < frames.size
  require defect_of(framing, frames[i]) is none, defect_of(framing, frames[j]) is none
  require is_implied_by(framing, frames[i], opened), is_implied_by(framing, frames[j], implied)

  claim belongs_in(framing, frames[j], opened.0, opened.1) == (began[i] == began[j])
  claim are_twins(framing, opened, implied) == (began[i] == began[j])
}

// With good time stamps, jitter is never an outage, and a silence of a frame or more always is.
pub proof fn outages_are_the_real_ones(
  layout: Layout,
  frames: [Frame],
  began: [Int],
  i: Size,
  j: Size,
  index: Size,
) {
  require is_well_stamped(layout.framing, frames, began), i < frames.size, j < frames.size

  spec framing = layout.framing
  spec silence = began[j] - began[i] - framing.cycle_duration
  claim if decode(layout, frames) returns decoded
      and 1 <= index < decoded.cycles.size
      and is_from(framing, frames[i], decoded.cycles[index - 1])
      and is_from(framing, frames[j], decoded.cycles[index]) {
    if follows_an_outage(framing, decoded.cycles, index) {
      silence > 0
    } else {
      not is_a_frame_or_more(framing, silence)
    }
  }

  if decode(layout, frames) returns decoded {
    silence_is_judged_rightly(framing, frames, began, decoded.cycles, i, j, index)
  }
}

// The reading has the value of its channel's latest reading in the script, as of its own time.
spec fn is_scripted(script: [Reading], reading: Reading) -> Bool {
  scripted_value(script, reading.channel, reading.time) == reading.value
}

pub proof fn rehearsal_passes_its_check(layout: Layout, span: Span, script: [Reading]) {
  claim if encode(layout, span, script) returns frames {
    every frame in frames { passes_check(layout.framing, frame.bytes) }
  }
}

// However a rehearsal's frames are lost, repeated or reordered, none is rejected, and controllers
// are only given the script's values.
pub proof fn rehearsal_shows_only_its_script(
  layout: Layout,
  span: Span,
  script: [Reading],
  batch: [Frame],
) {
  claim if encode(layout, span, script) returns frames
      and batch.all(frame => frames.has(frame))
      and decode(layout, batch) returns decoded {
    decoded.rejections.is_empty()
      and every cycle in decoded.cycles, reading in cycle.readings { is_scripted(script, reading) }
  }

  if encode(layout, span, script) returns frames
      and batch.all(frame => frames.has(frame))
      and decode(layout, batch) returns decoded {
    batch_is_the_scripts(Rehearsal { layout, span, script }, frames, batch, decoded)
  }
}

// If every frame comes, each of a rehearsal's cycles is decoded at its own time, and is complete.
pub proof fn rehearsal_shows_all_that_it_sent(
  layout: Layout,
  span: Span,
  script: [Reading],
  count: Size,
) {
  require count < span.cycle_count

  spec rehearsal = Rehearsal { layout, span, script }
  spec scene = rehearsal.scene(count)
  claim if encode(layout, span, script) returns frames and decode(layout, frames) returns decoded {
    any cycle in decoded.cycles {
      cycle.start.micros() == scene.start and is_complete(scene, cycle)
    }
  }

  if encode(layout, span, script) returns frames and decode(layout, frames) returns decoded {
    rehearsed_cycle_is_decoded(rehearsal, frames, decoded.cycles, count)
  }
}

// Each turn that was sent has a reading, and the only gaps are where a mode changed partway.
spec fn is_complete(scene: Scene, cycle: Cycle) -> Bool {
  (every turn in scene.layout.turns {
    not is_wholly_sent(scene, turn) or any reading in cycle.readings {
      reading.time == (cycle.start + turn.delay).micros()
        and reading.channel == channel_of(scene.layout, turn)
    }
  })
    and every gap in cycle.gaps {
      any turn in scene.layout.turns {
        is_partly_sent(scene, turn)
          and gap.time == cycle.start + turn.delay
          and gap.channel == channel_of(scene.layout, turn)
      }
    }
}

spec fn is_wholly_sent(scene: Scene, turn: Turn) -> Bool {
  scene.layout.slots.get(turn.slot) is some(slot) and scene.sends_all(turn.first_frame, slot)
}

spec fn is_partly_sent(scene: Scene, turn: Turn) -> Bool {
  slot = scene.layout.slots.get(turn.slot) else return false
  not scene.sends_all(turn.first_frame, slot) and any piece in slot.pieces {
    scene.allows(turn.first_frame + piece.frame, slot.conditions)
  }
}
