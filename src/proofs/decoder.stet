// Carries what `gather_cycles` claims of located frames over to the caller's own batch.

part of decoder

// The located frames are just the batch's usable ones.
spec fn are_located_from(framing: Framing, frames: [Frame], located: [LocatedFrame]) -> Bool {
  (every each in located {
    any frame in frames { is_located_from(framing, frame, each) }
  })
    and every frame in frames {
      defect_of(framing, frame) is not none
        or any each in located { is_located_from(framing, frame, each) }
    }
}

spec fn is_located_from(framing: Framing, frame: Frame, located: LocatedFrame) -> Bool {
  is_position_of(framing, frame, located.position) and located.bytes == frame.bytes
}

// The two have the same start and number, and the tolerance is half a frame.
spec fn is_heading_of(framing: Framing, gathered: CycleFrames, cycle: Cycle) -> Bool {
  cycle.start == gathered.anchor.cycle_start
    and cycle.number == gathered.anchor.cycle_number
    and every time: Duration {
      (time <= gathered.tolerance) == is_at_most_half_frame(framing, time.micros())
    }
}

proof fn spans_just_its_own(
  framing: Framing,
  gathered: CycleFrames,
  cycle: Cycle,
  frames: [Frame],
  located: [LocatedFrame],
) {
  require is_heading_of(framing, gathered, cycle)

  claim every frame in frames, each in located {
    if is_located_from(framing, frame, each) {
      gathered.spans(each.position) == is_from(framing, frame, cycle)
    }
  }
}

proof fn arrivals_are_the_batchs(
  framing: Framing,
  frames: [Frame],
  located: [LocatedFrame],
  gathered: CycleFrames,
  cycle: Cycle,
) {
  require are_located_from(framing, frames, located), is_heading_of(framing, gathered, cycle)
  require gathered.arrivals.size == framing.frames_per_cycle, gathered.is_backed_by(located)
  require every each in located { gathered.accounts_for(each) }

  claim are_arrivals_of(framing, frames, cycle, gathered.arrivals)

  spans_just_its_own(framing, gathered, cycle, frames, located)
}

proof fn cycles_are_the_batchs(
  framing: Framing,
  frames: [Frame],
  located: [LocatedFrame],
  gathered: [CycleFrames],
  cycles: [Cycle],
) {
  require framing.is_well_formed(),
    are_located_from(framing, frames, located),
    cycles.size == gathered.size
  require every index, cycle in cycles { is_heading_of(framing, gathered[index], cycle) }
  require every each in gathered { each.is_backed_by(located) }
  require every frame in located {
    any each in gathered { each.spans(frame.position) }
  }

  require every i in 0..gathered.size, j in 0..gathered.size {
    i == j or not gathered[i].spans(gathered[j].anchor)
  }

  require every i in 0..gathered.size, j in i..gathered.size {
    gathered[i].anchor.cycle_start <= gathered[j].anchor.cycle_start
  }

  claim are_cycles_of(framing, frames, cycles)
}

// Turns with neither a reading nor a gap can be skipped.
proof fn silent_turns_add_nothing(
  layout: Layout,
  frames: any Arrivals,
  is_reported: [Bool],
  first: Int,
  end: Int,
) {
  require 0 <= first <= end <= layout.turns.size
  require every index in first..end { not is_reportable(layout, frames, layout.turns[index]) }
  decreases end

  claim range_list(0, end).filter(each => gets_a_reading(layout, frames, is_reported, each))
    == range_list(0, first).filter(each => gets_a_reading(layout, frames, is_reported, each))
  claim range_list(0, end).filter(each => gets_a_gap(layout, frames, is_reported, each))
    == range_list(0, first).filter(each => gets_a_gap(layout, frames, is_reported, each))

  if first < end {
    silent_turns_add_nothing(layout, frames, is_reported, first, end - 1)
  }
}
