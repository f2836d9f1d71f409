// The steps from the decoder's claims to the cycles that the satellite really sent.

part of proved

// Two errors of under a quarter of a frame make less than half of one.
proof fn errors_stay_small(framing: Framing, a: Int, true_a: Int, b: Int, true_b: Int) {
  require framing.frames_per_cycle > 0, is_close(framing, a, true_a), is_close(framing, b, true_b)

  claim if true_a <= true_b { is_at_most_half_frame(framing, a - b) }
  claim if is_a_frame_or_more(framing, true_a - true_b) {
    not is_at_most_half_frame(framing, a - b)
  }
}

proof fn pair_is_judged_rightly(framing: Framing, frames: [Frame], began: [Int], i: Int, j: Int) {
  require framing.frames_per_cycle > 0, is_well_stamped(framing, frames, began)
  require 0 <= i < frames.size, 0 <= j < frames.size
  require defect_of(framing, frames[i]) is none, defect_of(framing, frames[j]) is none

  claim are_of_one_cycle(framing, frames[i], frames[j]) == (began[i] == began[j])
}

// Returns the index of the frame that a cycle takes its start from.
spec fn anchor_of(framing: Framing, frames: [Frame], cycle: Cycle) -> Int {
  frames.find_where(frame => gives_start_of(framing, frame, cycle)) else 0
}

proof fn anchor_is_of_the_same_cycle(
  framing: Framing,
  frames: [Frame],
  began: [Int],
  cycle: Cycle,
  i: Int,
) {
  require framing.frames_per_cycle > 0, is_well_stamped(framing, frames, began)
  require 0 <= i < frames.size, is_from(framing, frames[i], cycle)
  require any frame in frames { gives_start_of(framing, frame, cycle) }

  spec anchor = anchor_of(framing, frames, cycle)
  claim 0 <= anchor < frames.size and gives_start_of(framing, frames[anchor], cycle)
  claim began[anchor] == began[i] and is_close(framing, cycle.start.micros(), began[i])

  pair_is_judged_rightly(framing, frames, began, i, anchor)
}

// If two decoded cycles were one real one, the later one's earliest frame would be in both.
proof fn real_cycle_is_not_split(
  framing: Framing,
  frames: [Frame],
  began: [Int],
  cycles: [Cycle],
  i: Int,
  j: Int,
) {
  require framing.frames_per_cycle > 0, is_well_stamped(framing, frames, began)
  require are_cycles_of(framing, frames, cycles), 0 <= i < frames.size, 0 <= j < frames.size

  claim every first in 0..cycles.size, second in 0..cycles.size {
    if is_from(framing, frames[i], cycles[first])
        and is_from(framing, frames[j], cycles[second])
        and began[i] == began[j] {
      first == second
    }
  } by {
    anchor_is_of_the_same_cycle(framing, frames, began, cycles[first], i)
    anchor_is_of_the_same_cycle(framing, frames, began, cycles[second], j)
    spec a = anchor_of(framing, frames, cycles[first])
    spec b = anchor_of(framing, frames, cycles[second])
    pair_is_judged_rightly(framing, frames, began, a, b)
    prove is_from(framing, frames[a], cycles[second]) or is_from(framing, frames[b], cycles[first])
  }
}

proof fn silence_is_judged_rightly(
  framing: Framing,
  frames: [Frame],
  began: [Int],
  cycles: [Cycle],
  i: Size,
  j: Size,
  index: Size,
) {
  require framing.frames_per_cycle > 0, is_well_stamped(framing, frames, began)
  require are_cycles_of(framing, frames, cycles), i < frames.size, j < frames.size

  spec length = framing.cycle_duration
  spec silence = began[j] - began[i] - length
  claim if 1 <= index < cycles.size
      and is_from(framing, frames[i], cycles[index - 1])
      and is_from(framing, frames[j], cycles[index]) {
    if follows_an_outage(framing, cycles, index) {
      silence > 0
    } else {
      not is_a_frame_or_more(framing, silence)
    }
  } by {
    anchor_is_of_the_same_cycle(framing, frames, began, cycles[index - 1], i)
    anchor_is_of_the_same_cycle(framing, frames, began, cycles[index], j)
    spec due = cycles[index - 1].start.micros() + length
    errors_stay_small(framing, cycles[index].start.micros(), began[j], due, began[i] + length)
  }
}

proof fn count_cycles_of_pair(framing: Framing, a: Frame, b: Frame, cycles: [Cycle]) {
  require framing.is_well_formed(), are_cycles_of(framing, [a, b], cycles)

  claim if defect_of(framing, a) is none and defect_of(framing, b) is none {
    cycles.size == if are_of_one_cycle(framing, a, b) { 1 } else { 2 }
  }

  prove every index in 0..3 {
    if index < cycles.size {
      gives_start_of(framing, a, cycles[index]) or gives_start_of(framing, b, cycles[index])
    }
  }
}

// `kept` has some of the batch's frames, including all of the usable ones.
proof fn unusable_frames_can_be_dropped(
  layout: Layout,
  frames: [Frame],
  kept: [Frame],
  cycles: [Cycle],
) {
  spec framing = layout.framing

  require every frame in kept { frames.has(frame) }
  require every frame in frames { defect_of(framing, frame) is not none or kept.has(frame) }
  require are_cycles_of(framing, frames, cycles)
  require every cycle in cycles { is_shown_by(layout, frames, cycle) }

  claim are_cycles_of(framing, kept, cycles)
  claim every cycle in cycles { is_shown_by(layout, kept, cycle) } by {
    prove every gathered: CycleFrames {
      if is_shown_through(layout, frames, gathered, cycle) {
        is_shown_through(layout, kept, gathered, cycle)
      }
    } by {
      prove are_arrivals_of(framing, kept, cycle, gathered.arrivals)
    }
  }
}
