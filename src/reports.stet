// The terms that claims use for what the decoder should report of a batch, and of one cycle of a
// batch or a feed. None of this is built.

import ./channels { Reading }
import ./cycles { Arrival, Arrivals, CycleFrames }
import ./decoder { Cycle, Gap, Outage, Rejection }
import ./evidence { is_ruled_out, is_shown_reason, shown_value }
import ./framing { Frame, Framing }
import ./layouts { Layout }
import ./origins { defect_of, is_at_most_half_frame, origin_of }
import ./samples { Reason }
import ./schedule { Turn }

// Each frame that can't be used is listed once, in order and with its defect, and no other is.
pub spec fn are_rejections_of(framing: Framing, frames: [Frame], rejections: [Rejection]) -> Bool {
  (every rejection in rejections {
    frames.get(rejection.frame) is some(frame) and defect_of(framing, frame) == rejection.defect
  })
    and (every index, frame in frames {
      defect_of(framing, frame) is none or any rejection in rejections { rejection.frame == index }
    })
    and every i in 1..rejections.size { rejections[i - 1].frame < rejections[i].frame }
}

// Each usable frame is from just one of the cycles, which are in order. Each cycle begins when the
// earliest of its frames says.
pub spec fn are_cycles_of(framing: Framing, frames: [Frame], cycles: [Cycle]) -> Bool {
  (every frame in frames {
    defect_of(framing, frame) is not none or any cycle in cycles { is_from(framing, frame, cycle) }
  })
    and (every frame in frames, i in 0..cycles.size, j in 0..cycles.size {
      if is_from(framing, frame, cycles[i]) and is_from(framing, frame, cycles[j]) { i == j }
    })
    and (every cycle in cycles {
      any frame in frames { gives_start_of(framing, frame, cycle) }
    })
    and every i in 0..cycles.size, j in i..cycles.size { cycles[i].start <= cycles[j].start }
}

// There's an outage wherever more than half a frame passes between two cycles, and nowhere else.
pub spec fn are_outages_of(framing: Framing, cycles: [Cycle], outages: [Outage]) -> Bool {
  resumed = range_list(1, cycles.size).filter(index => follows_an_outage(framing, cycles, index))
  outages.size == resumed.size and every index, outage in outages {
    outage.start.micros() == start_of(cycles, resumed[index] - 1) + framing.cycle_duration
      and outage.end.micros() == start_of(cycles, resumed[index])
  }
}

pub spec fn follows_an_outage(framing: Framing, cycles: [Cycle], index: Int) -> Bool {
  opaque
  due = start_of(cycles, index - 1) + framing.cycle_duration
  not is_at_most_half_frame(framing, start_of(cycles, index) - due)
}

spec fn start_of(cycles: [Cycle], index: Int) -> Int {
  if cycles.get(index) is some(cycle) { cycle.start.micros() } else { 0 }
}

// The frame is usable, has the cycle's number, and puts its start at most half a frame later.
pub spec fn is_from(framing: Framing, frame: Frame, cycle: Cycle) -> Bool {
  origin = origin_of(framing, frame)
  defect_of(framing, frame) is none
    and origin.cycle_number == cycle.number
    and origin.cycle_start >= cycle.start.micros()
    and is_at_most_half_frame(framing, origin.cycle_start - cycle.start.micros())
}

pub spec fn gives_start_of(framing: Framing, frame: Frame, cycle: Cycle) -> Bool {
  is_from(framing, frame, cycle) and origin_of(framing, frame).cycle_start == cycle.start.micros()
}

// The cycle's readings and gaps are just what the batch's frames from that cycle show.
pub spec fn is_shown_by(layout: Layout, frames: [Frame], cycle: Cycle) -> Bool {
  any gathered: CycleFrames { is_shown_through(layout, frames, gathered, cycle) }
}

pub spec fn is_shown_through(
  layout: Layout,
  frames: [Frame],
  gathered: CycleFrames,
  cycle: Cycle,
) -> Bool {
  gathered.anchor.cycle_start == cycle.start
    and are_arrivals_of(layout.framing, frames, cycle, gathered.arrivals)
    and are_readings_of(layout, gathered, cycle.start, [], cycle.readings)
    and are_gaps_of(layout, gathered, cycle.start, [], cycle.gaps)
}

// Each place in the cycle has the bytes that the batch has for it, if there are any and they agree.
pub spec fn are_arrivals_of(
  framing: Framing,
  frames: [Frame],
  cycle: Cycle,
  arrivals: [Arrival],
) -> Bool {
  arrivals.size == framing.frames_per_cycle and every place, arrival in arrivals {
    match arrival {
      :missing => every frame in frames { not is_at(framing, frame, cycle, place) }
      :received(kept) => (any frame in frames { is_at(framing, frame, cycle, place) })
        and every frame in frames {
          if is_at(framing, frame, cycle, place) { frame.bytes == kept.bytes }
        }
      :conflicting => any a in frames, b in frames {
        is_at(framing, a, cycle, place) and is_at(framing, b, cycle, place) and a.bytes != b.bytes
      }
    }
  }
}

pub spec fn is_at(framing: Framing, frame: Frame, cycle: Cycle, place: Int) -> Bool {
  is_from(framing, frame, cycle) and origin_of(framing, frame).place == place
}

// There's one reading for each turn whose value the frames show, and no other. These terms leave
// out the turns that `is_reported` marks, which in a batch is none.
pub spec fn are_readings_of(
  layout: Layout,
  frames: any Arrivals,
  start: Moment,
  is_reported: [Bool],
  readings: [Reading],
) -> Bool {
  indexes = range_list(0, layout.turns.size)
  shown = indexes.filter(index => gets_a_reading(layout, frames, is_reported, index))
  are_readings_for(layout, frames, start, shown, readings)
}

// There's one gap for each turn that's lost, with a true reason, and no other.
pub spec fn are_gaps_of(
  layout: Layout,
  frames: any Arrivals,
  start: Moment,
  is_reported: [Bool],
  gaps: [Gap],
) -> Bool {
  indexes = range_list(0, layout.turns.size)
  lost = indexes.filter(index => gets_a_gap(layout, frames, is_reported, index))
  are_gaps_for(layout, frames, start, lost, gaps)
}

pub spec fn gets_a_reading(
  layout: Layout,
  frames: any Arrivals,
  is_reported: [Bool],
  index: Int,
) -> Bool {
  is_reported.get(index) != true
    and layout.turns.get(index) is some(turn)
    and value_of(layout, frames, turn) is not none
}

pub spec fn gets_a_gap(
  layout: Layout,
  frames: any Arrivals,
  is_reported: [Bool],
  index: Int,
) -> Bool {
  is_reported.get(index) != true
    and layout.turns.get(index) is some(turn)
    and is_lost(layout, frames, turn)
}

pub spec fn are_readings_for(
  layout: Layout,
  frames: any Arrivals,
  start: Moment,
  indexes: [Int],
  readings: [Reading],
) -> Bool {
  readings.size == indexes.size and every at, reading in readings {
    layout.turns.get(indexes[at]) is some(turn)
      and reading.time == (start + turn.delay).micros()
      and reading.channel == channel_of(layout, turn)
      and reading.value == value_of(layout, frames, turn)
  }
}

pub spec fn are_gaps_for(
  layout: Layout,
  frames: any Arrivals,
  start: Moment,
  indexes: [Int],
  gaps: [Gap],
) -> Bool {
  gaps.size == indexes.size and every at, gap in gaps {
    layout.turns.get(indexes[at]) is some(turn)
      and gap.time == start + turn.delay
      and gap.channel == channel_of(layout, turn)
      and is_reason_for(layout, frames, turn, gap.reason)
  }
}

pub spec fn channel_of(layout: Layout, turn: Turn) -> u32? { layout.slots.get(turn.slot)?.channel }

pub spec fn value_of(layout: Layout, gathered: any Arrivals, turn: Turn) -> Int? {
  opaque
  shown_value(layout, gathered, try layout.slots.get(turn.slot), turn.first_frame)
}

// The turn has no value, and known modes don't rule out all of it.
pub spec fn is_lost(layout: Layout, gathered: any Arrivals, turn: Turn) -> Bool {
  opaque
  slot = layout.slots.get(turn.slot) else return false
  value_of(layout, gathered, turn) is none and any piece in slot.pieces {
    not is_ruled_out(layout, gathered, slot.conditions, turn.first_frame + piece.frame)
  }
}

pub spec fn is_reason_for(
  layout: Layout,
  gathered: any Arrivals,
  turn: Turn,
  reason: Reason,
) -> Bool {
  opaque
  slot = layout.slots.get(turn.slot) else return false
  is_shown_reason(layout, gathered, slot, turn.first_frame, reason)
}
