// Turns a batch of frames into timed readings and gaps.

part proofs/decoder

import ./candidates { is_reportable, reportable_turns }
import ./channels { Reading, Slot }
import ./cycles { Arrivals, CycleFrames, LocatedFrame, fits, gather_cycles }
import ./evidence { shown_value }
import ./framing { Defect, Frame, Framing }
import ./layouts { Layout }
import ./origins { defect_of, is_at_most_half_frame, is_position_of }
import ./reports {
  are_arrivals_of, are_cycles_of, are_gaps_for, are_gaps_of, are_outages_of, are_readings_for,
  are_readings_of, are_rejections_of, follows_an_outage, gets_a_gap, gets_a_reading, is_from,
  is_lost, is_shown_by, is_shown_through, value_of,
}
import ./samples { Reason, read_sample }
import ./schedule { Turn }

// A reading that was due at `time`, or may have been, but is unavailable.
pub data Gap { time: Moment, channel: u32, reason: Reason }

// What one cycle carried. Both lists are in the order that their slots' first bits were sent, and
// slots that begin on the same bit are in the layout's order.
pub data Cycle {
  start: Moment,
  // This is 0 if there's no cycle counter.
  number: u64,
  readings: List<Reading>,
  gaps: List<Gap>,
}

// The time from the end of one cycle to the start of the next, if they don't meet.
pub data Outage { start: Moment, end: Moment }

// A frame that was left out. `frame` is its index in the batch, or in the call to a feed.
pub data Rejection { frame: Size, defect: Defect }

pub data Decoded {
  // Each cycle that had a usable frame, earliest first.
  cycles: List<Cycle>,
  outages: List<Outage>,
  rejections: List<Rejection>,
}

pub fn decode(layout: Layout, frames: [Frame]) -> Decoded {
  claim never panics
  claim are_cycles_of(layout.framing, frames, result.cycles)
  claim every cycle in result.cycles { is_shown_by(layout, frames, cycle) }
  claim are_rejections_of(layout.framing, frames, result.rejections)
  claim are_outages_of(layout.framing, result.cycles, result.outages)

  var located = List<LocatedFrame>(), rejections = List<Rejection>()
  for index, frame in frames {
    position = layout.framing.locate(frame) catch defect {
      rejections.push(Rejection { frame: index, defect })
      continue
    }

    located.push(LocatedFrame { position, bytes: frame.bytes })
  }

  spec usable = located
  gathered = gather_cycles(layout.framing, located)
  prove every each in usable { each.bytes.size == layout.framing.frame_size }
  prove every cycle in gathered { fits(cycle, layout.framing) }
  cycles = gathered.map(
    cycle => decode_cycle(layout, cycle, cycle.anchor.cycle_start, cycle.anchor.cycle_number)
  )
  proof cycles_are_the_batchs(layout.framing, frames, usable, gathered, cycles)
  prove every index, cycle in cycles {
    is_shown_through(layout, frames, gathered[index], cycle)
  } by {
    arrivals_are_the_batchs(layout.framing, frames, usable, gathered[index], cycle)
  }

  outages = find_outages(layout.framing, cycles)
  Decoded { cycles, outages, rejections }
}

pub fn is_same_cycle(layout: Layout, a: Frame, b: Frame) -> Bool fails Defect {
  framing = layout.framing
  framing.locate(a).shares_cycle_with(framing.locate(b), framing.tolerance())
}

// Gives each turn its reading or its gap, apart from those that `is_reported` marks. That's how a
// batch finishes a cycle, and a feed too.
pub fn decode_cycle(
  layout: Layout,
  frames: any Arrivals,
  start: Moment,
  number: u64,
  is_reported: [Bool] = [],
) -> Cycle {
  proved require fits(frames, layout.framing)

  claim never panics
  claim result.start == start and result.number == number
  claim are_readings_of(layout, frames, start, is_reported, result.readings)
  claim are_gaps_of(layout, frames, start, is_reported, result.gaps)

  var readings = List<Reading>(), gaps = List<Gap>()
  possible = reportable_turns(layout, frames)
  spec var next: Int = 0
  for count, index in possible {
    invariant next == if count == 0 { 0 } else { possible[count - 1] + 1 }
    invariant are_readings_for(
      layout,
      frames,
      start,
      range_list(0, next).filter(each => gets_a_reading(layout, frames, is_reported, each)),
      readings,
    )
    invariant are_gaps_for(
      layout,
      frames,
      start,
      range_list(0, next).filter(each => gets_a_gap(layout, frames, is_reported, each)),
      gaps,
    )

    proof silent_turns_add_nothing(layout, frames, is_reported, next, index)
    spec next = index + 1
    if is_reported.get(index) == true { continue }

    turn = layout.turns[index]
    slot = layout.slots[turn.slot]
    outcome = read_sample(layout, frames, turn.slot, turn.first_frame)
    prove value_of(layout, frames, turn) == shown_value(layout, frames, slot, turn.first_frame)
    prove is_lost(layout, frames, turn) == (outcome is :unavailable(_))
    match outcome {
      :value(value) => readings.push(reading_of(slot, start, turn, value))
      :unavailable(reason) =>
        gaps.push(Gap { time: start + turn.delay, channel: slot.channel, reason })
      :not_sent => {}
    }
  }

  proof silent_turns_add_nothing(layout, frames, is_reported, next, layout.turns.size)
  Cycle { start, number, readings, gaps }
}

// `start` is that of the turn's cycle.
pub fn reading_of(slot: Slot, start: Moment, turn: Turn, value: Int) -> Reading {
  Reading { time: (start + turn.delay).micros(), channel: slot.channel, value }
}

fn find_outages(framing: Framing, cycles: [Cycle]) -> List<Outage> {
  claim if framing.is_well_formed() { are_outages_of(framing, cycles, result) }

  var outages = List<Outage>()
  for index in 1..cycles.size {
    found = outage_between(framing, cycles[index - 1].start, cycles[index].start)
    prove if framing.is_well_formed() {
      (found is not none) == follows_an_outage(framing, cycles, index)
    }

    if found is some(outage) { outages.push(outage) }
  }

  outages
}

// `earlier` and `later` are the starts of one cycle and the next.
pub fn outage_between(framing: Framing, earlier: Moment, later: Moment) -> Outage? {
  start = earlier + framing.cycle_duration * 1us
  if later - start > framing.tolerance() { Outage { start, end: later } } else { none }
}
