// Sorts frames into the cycles that they were sent in.

import ./framing { Framing, Position }

pub data LocatedFrame { position: Position, bytes: [u8] }

// What came for one place in a cycle. If two copies differ, there's no telling which is right.
pub type Arrival = missing | received(LocatedFrame) | conflicting

// Holds the frames of one cycle. A value is only ever assembled from one of these.
pub trait Arrivals {
  // Returns none if the cycle has no such place.
  arrival(self, place: Int) -> Arrival? uses nothing
}

// The cycle has each of the framing's places, and its frames have the framing's size.
pub spec fn fits(cycle: any Arrivals, framing: Framing) -> Bool {
  every place in 0..framing.frames_per_cycle {
    cycle.arrival(place) is some(arrival)
      and if arrival is :received(frame) { frame.bytes.size == framing.frame_size }
  }
}

// One cycle of a batch, which borrows the caller's frames.
pub type CycleFrames {
  // The position of the frame that puts the cycle's start earliest, and so was delayed least.
  pub readonly anchor: Position,
  pub readonly arrivals: List<Arrival>,
  pub readonly tolerance: Duration,
}
  // Each frame is at its own counter's place, and says that it's from this cycle.
  claim every place, arrival in @arrivals {
    if arrival is :received(frame) {
      frame.position.frame == place
        and frame.position.cycle_number == @anchor.cycle_number
        and 0s <= frame.position.cycle_start - @anchor.cycle_start <= @tolerance
    }
  }

pub CycleFrames is Arrivals {
  fn arrival(self, place: Int) -> Arrival? {
    // Other claims see a cycle's frames through this function, so its answer is spelled out.
    claim result == @arrivals.get(place)

    @arrivals.get(place)
  }
}

// All that the cycle holds came from these frames, even its start.
pub spec fn CycleFrames.is_backed_by(self, frames: [LocatedFrame]) -> Bool {
  (any frame in frames { frame.position == @anchor })
    and (every arrival in @arrivals {
      if arrival is :received(kept) { frames.has(kept) }
    })
    and every place, arrival in @arrivals {
      if arrival is :conflicting { @has_conflict(place, frames) }
    }
}

pub spec fn CycleFrames.has_conflict(self, place: Int, frames: [LocatedFrame]) -> Bool {
  any a in frames, b in frames {
    @spans(a.position)
      and @spans(b.position)
      and a.position.frame == place
      and b.position.frame == place
      and a.bytes != b.bytes
  }
}

// If the frame is from this cycle, its bytes are at its place, unless that's in dispute.
pub spec fn CycleFrames.accounts_for(self, frame: LocatedFrame) -> Bool {
  if not @spans(frame.position) { return true }
  match @arrivals.get(frame.position.frame) {
    some(:received(kept)) => kept.bytes == frame.bytes
    some(:conflicting) => true
    some(:missing) | none => false
  }
}

pub spec fn CycleFrames.spans(self, position: Position) -> Bool {
  position.cycle_number == @anchor.cycle_number
    and 0s <= position.cycle_start - @anchor.cycle_start <= @tolerance
}

// The position sorts after all of those that the cycle spans.
spec fn CycleFrames.is_before(self, position: Position) -> Bool {
  @anchor.cycle_number < position.cycle_number
    or (@anchor.cycle_number == position.cycle_number
      and position.cycle_start - @anchor.cycle_start > @tolerance)
}

spec fn are_in_order(a: Position, b: Position) -> Bool {
  a.cycle_number < b.cycle_number
    or (a.cycle_number == b.cycle_number and a.cycle_start <= b.cycle_start)
}

fn CycleFrames.new(framing: Framing, anchor: Position) -> CycleFrames {
  arrivals = List.filled(framing.frames_per_cycle, Arrival.missing)
  CycleFrames { anchor, arrivals, tolerance: framing.tolerance() }
}

// Measuring from the earliest start, and not from a neighbor's, keeps a chain of slightly late
// frames from linking two cycles.
fn CycleFrames.covers(self, position: Position) -> Bool {
  @anchor.cycle_start <= position.cycle_start and @anchor.shares_cycle_with(position, @tolerance)
}

fn CycleFrames.add(edit self, frame: LocatedFrame) {
  from frame
  require @covers(frame.position)

  place = frame.position.frame
  match @arrivals[place] {
    :missing => @arrivals[place] = :received(frame)
    :received(first) if first.bytes == frame.bytes => {}
    :received(_) | :conflicting => @arrivals[place] = :conflicting
  }
}

// Returns each cycle that has any of the frames, earliest first.
pub fn gather_cycles(framing: Framing, take frames: List<LocatedFrame>) -> List<CycleFrames> {
  proved require framing.is_well_formed()
  proved require every frame in frames { frame.position.frame < framing.frames_per_cycle }

  claim never panics

  // Frames whose cycles began more than half a frame apart are never put together.
  claim every cycle in result {
    2 * cycle.tolerance.micros() * framing.frames_per_cycle <= framing.cycle_duration
      and cycle.tolerance == framing.tolerance()
  }

  // Each frame is in just one cycle, and the cycles have nothing else.
  claim every cycle in result {
    cycle.arrivals.size == framing.frames_per_cycle and cycle.is_backed_by(old frames)
  }

  claim every cycle in result, frame in old frames { cycle.accounts_for(frame) }
  claim every frame in old frames {
    any cycle in result { cycle.spans(frame.position) }
  }

  claim every i in 0..result.size, j in 0..result.size {
    i == j or not result[i].spans(result[j].anchor)
  }

  claim every i in 0..result.size, j in i..result.size {
    result[i].anchor.cycle_start <= result[j].anchor.cycle_start
  }

  frames.sort_by(frame => (frame.position.cycle_number, frame.position.cycle_start))

  var cycles = List<CycleFrames>()
  for index, frame in frames {
    invariant every cycle in cycles {
      cycle.tolerance == framing.tolerance() and cycle.arrivals.size == framing.frames_per_cycle
    }

    invariant every i in 0..cycles.size, j in i + 1..cycles.size {
      cycles[i].is_before(cycles[j].anchor)
    }

    invariant every cycle in cycles, later in index..frames.size {
      are_in_order(cycle.anchor, frames[later].position)
    }

    invariant every done in frames[..index] {
      any cycle in cycles { cycle.spans(done.position) }
    }

    invariant every cycle in cycles, done in frames[..index] { cycle.accounts_for(done) }
    invariant every cycle in cycles { cycle.is_backed_by(frames) }

    if not (cycles.last() is some(cycle) and cycle.covers(frame.position)) {
      cycles.push(CycleFrames.new(framing, frame.position))
    }

    cycles[cycles.size - 1].add(frame)
  }

  cycles.sort_by(cycle => cycle.anchor.cycle_start)
  cycles
}
