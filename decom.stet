// Decodes and encodes cycles of rotating telemetry frames, for a ground program in C. It calls
// these functions with a layout that it got from `Layout.new`. To decode a pass live, it opens a
// `Feed`, whose calls are exported from src/feeds.stet.

import ./src/channels { Reading }
import ./src/decoder { Decoded }
import ./src/encoder { Span }
import ./src/feeds
import ./src/framing { Defect, Frame }
import ./src/layouts { Layout }
import ./src/origins { are_of_one_cycle, defect_of, is_in_time }
import ./src/rehearsals { Rehearsal }
import ./src/reports { are_cycles_of, are_outages_of, are_rejections_of, is_shown_by }
import ./src/scripts { is_sendable }
import ./src/timeline { BadRehearsal }

// Decodes frames, which may be in any order. Nothing is remembered from one call to the next, so
// keep each cycle's frames in one batch.
export fn decode(layout: Layout, frames: [Frame]) -> Decoded {
  // A panic would abort the ground program.
  claim never panics

  // Every frame is either rejected for its own defect, or put in the one cycle that it's from.
  claim are_rejections_of(layout.framing, frames, result.rejections)
  claim are_cycles_of(layout.framing, frames, result.cycles)

  // A cycle's readings and gaps are just what the caller's frames from that cycle show.
  claim every cycle in result.cycles { is_shown_by(layout, frames, cycle) }
  claim are_outages_of(layout.framing, result.cycles, result.outages)

  decoder.decode(layout, frames)
}

// Returns whether two frames were sent in the same cycle, so that a stream can be cut into batches
// between cycles. It fails with the defect of the first that `decode` would reject.
export fn is_same_cycle(layout: Layout, a: Frame, b: Frame) -> Bool fails Defect {
  claim never panics
  claim succeeds == (defect_of(layout.framing, a) is none and defect_of(layout.framing, b) is none)
  claim if succeeds { result == are_of_one_cycle(layout.framing, a, b) }
  claim if fails defect {
    (defect_of(layout.framing, a) else defect_of(layout.framing, b)) == defect
  }

  decoder.is_same_cycle(layout, a, b)
}

// Builds whole cycles from readings, which may be in any order. Each slot gets its channel's latest
// reading as of the slot's first bit, so a script only has to say when a value changes.
export fn encode(layout: Layout, span: Span, readings: [Reading]) -> List<Frame>
    fails BadRehearsal {
  claim never panics

  spec rehearsal = Rehearsal { layout, span, script: readings }
  spec is_possible = is_sendable(layout.channels, readings) and rehearsal.is_in_time()
  claim if succeeds { is_possible and rehearsal.consists_of(result) }
  claim if is_possible and rehearsal.scene(0).sets_every_slot() { succeeds }
  claim if fails problem { rehearsal.has_problem(problem) }

  encoder.encode(layout, span, readings)
}
