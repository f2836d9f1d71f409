// The terms that claims use for what one of a feed's cycles should keep and report. None of this is
// built.

import ./framing { Frame, Framing, Position }
import ./layouts { Layout }
import ./open_cycles { CycleUpdate, FirstCopy, OpenCycle }
import ./origins { is_at_most_half_frame, origin_of }
import ./reports { are_gaps_of, are_readings_of, gets_a_reading }

// The frame has the cycle's number, and implies a start within half a frame of the cycle's.
pub spec fn belongs_in(framing: Framing, frame: Frame, start: Moment, number: u64) -> Bool {
  origin = origin_of(framing, frame)
  origin.cycle_number == number and are_close(framing, origin.cycle_start, start.micros())
}

pub spec fn are_close(framing: Framing, a: Int, b: Int) -> Bool {
  is_at_most_half_frame(framing, a - b) and is_at_most_half_frame(framing, b - a)
}

pub spec fn differs_from_first(cycle: OpenCycle, place: Int, frame: Frame) -> Bool {
  cycle.frames.copies.get(place) is some(some(first)) and first.frame.bytes != frame.bytes
}

// The frame fills its place if that's empty, and disputes the first copy if it differs from it.
pub spec fn is_with_frame(
  before: OpenCycle,
  position: Position,
  frame: Frame,
  after: OpenCycle,
) -> Bool {
  after.start == before.start
    and after.number == before.number
    and after.is_reported == before.is_reported
    and after.frames.copies.size == before.frames.copies.size
    and (every place, kept in before.frames.copies {
      after.frames.copies[place]
        == if place != position.frame {
          kept
        } else if kept is some(first) {
          FirstCopy { ..first, is_disputed: first.is_disputed or first.frame.bytes != frame.bytes }
        } else {
          FirstCopy { frame, position }
        }
    })
    and if before.frames.copies.get(position.frame) is some(none) {
      after.new_places == before.new_places + [Size(position.frame)]
    } else {
      after.new_places == before.new_places
    }
}

// The turn at `index` hasn't had a reading, and the cycle's frames show its value.
pub spec fn is_due_a_reading(layout: Layout, cycle: OpenCycle, index: Int) -> Bool {
  gets_a_reading(layout, cycle.frames, cycle.is_reported, index)
}

// The update has what a batch of the cycle's frames would, for the turns that haven't had a
// reading. Its gaps wait until the cycle closes.
pub spec fn is_update_of(layout: Layout, cycle: OpenCycle, update: CycleUpdate) -> Bool {
  opaque
  update.start == cycle.start
    and update.number == cycle.number
    and are_readings_of(layout, cycle.frames, cycle.start, cycle.is_reported, update.readings)
    and if update.is_closed {
      are_gaps_of(layout, cycle.frames, cycle.start, cycle.is_reported, update.gaps)
    } else {
      update.gaps.is_empty()
    }
}

// The turns that were due a reading now count as reported, and nothing else has changed.
pub spec fn is_with_readings(layout: Layout, before: OpenCycle, after: OpenCycle) -> Bool {
  opaque
  after.start == before.start
    and after.number == before.number
    and after.frames == before.frames
    and after.new_places.is_empty()
    and after.is_reported.size == before.is_reported.size
    and every index, is_reported in after.is_reported {
      is_reported == (before.is_reported[index] or is_due_a_reading(layout, before, index))
    }
}
