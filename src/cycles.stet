// Sorts frames into the cycles that they were sent in.

import ./framing { Framing, Position }

pub data LocatedFrame { position: Position, bytes: [u8] }

// What came for one place in a cycle. If two copies differ, there's no telling which is right.
pub type Arrival = missing | received(LocatedFrame) | conflicting

// The frames of one cycle. A value is only ever assembled from one of these.
pub type CycleFrames {
  // The position of the frame that puts the cycle's start earliest, and so was delayed least.
  pub readonly anchor: Position,
  pub readonly arrivals: List<Arrival>,
  tolerance: Duration,
}
  // Each frame is at its own counter's place, and says that it's from this cycle.
  claim every place, arrival in @arrivals {
    if arrival is :received(frame) {
      frame.position.frame == place
        and frame.position.cycle_number == @anchor.cycle_number
        and 0s <= frame.position.cycle_start - @anchor.cycle_start <= @tolerance
    }
  }

fn CycleFrames.new(framing: Framing, anchor: Position) -> CycleFrames {
  arrivals = List.filled(framing.frames_per_cycle, Arrival.missing)
  CycleFrames { anchor, arrivals, tolerance: framing.tolerance() }
}

// Measuring from the earliest start, and not from a neighbor's, keeps a chain of slightly late
// frames from linking two cycles.
fn CycleFrames.covers(self, position: Position) -> Bool {
  @anchor.cycle_start <= position.cycle_start and @anchor.shares_cycle_with(position, @tolerance)
}

fn CycleFrames.add(edit self, frame: LocatedFrame) {
  from frame
  require @covers(frame.position)

  place = frame.position.frame
  match @arrivals[place] {
    :missing => @arrivals[place] = :received(frame)
    :received(first) if first.bytes == frame.bytes => {}
    :received(_) | :conflicting => @arrivals[place] = :conflicting
  }
}

// Returns each cycle that has any of the frames, earliest first.
pub fn gather_cycles(framing: Framing, take frames: List<LocatedFrame>) -> List<CycleFrames> {
  require framing.frames_per_cycle > 0

  // Frames whose cycles began more than half a frame apart are never put together.
  claim every cycle in result {
    2 * cycle.tolerance.micros() * framing.frames_per_cycle <= framing.cycle_duration.abs().micros()
      and cycle.tolerance == framing.tolerance()
  }

  frames.sort_by(frame => (frame.position.cycle_number, frame.position.cycle_start))

  var cycles = List<CycleFrames>()
  for frame in frames {
    if not (cycles.last() is some(cycle) and cycle.covers(frame.position)) {
      cycles.push(CycleFrames.new(framing, frame.position))
    }

    cycles[cycles.size - 1].add(frame)
  }

  cycles.sort_by(cycle => cycle.anchor.cycle_start)
  cycles
}
