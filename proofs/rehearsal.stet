// Why a rehearsal's frames decode to the cycles that they were built as.

part of proved

// This is what `encode` claims of the frames that it returns.
spec fn is_built(rehearsal: Rehearsal, frames: [Frame]) -> Bool {
  rehearsal.consists_of(frames)
    and is_sendable(rehearsal.layout.channels, rehearsal.script)
    and rehearsal.is_in_time()
}

spec fn scene_of(rehearsal: Rehearsal, cycle: Cycle) -> Scene {
  Scene { layout: rehearsal.layout, script: rehearsal.script, start: cycle.start.micros() }
}

// The frame is usable, and says that it's from where it was built for.
spec fn is_placed(rehearsal: Rehearsal, count: Int, place: Int, frame: Frame) -> Bool {
  framing = rehearsal.layout.framing
  number = rehearsal.span.first_cycle +% u64.wrap(count)
  origin = origin_of(framing, frame)
  defect_of(framing, frame) is none
    and origin.cycle_start == rehearsal.scene(count).start
    and origin.cycle_number
      == (if framing.cycle_counter is some(field) { field.low_bits_of(number) } else { 0 })
    and origin.place == place
    and frame.bytes.size == framing.frame_size
    and rehearsal.scene(count).has_payload(place, frame.bytes)
}

proof fn framed_is_usable(framing: Framing, frame: Frame, start: Int, number: u64, place: Int) {
  require framing.is_well_formed(), framing.is_framed(frame, start, number, place)
  require 0 <= place < framing.frames_per_cycle, passes_check(framing, frame.bytes)
  require is_in_time(start), is_in_time(start + framing.cycle_duration)

  spec origin = origin_of(framing, frame)
  claim origin.cycle_start == start and origin.place == place and defect_of(framing, frame) is none
  claim origin.cycle_number
    == (if framing.cycle_counter is some(field) { field.low_bits_of(number) } else { 0 })

  held_number_is_read(framing.frame_counter, frame.bytes, u64.wrap(framing.first_count + place))
}

proof fn frame_is_placed(rehearsal: Rehearsal, frames: [Frame], index: Int) {
  require is_built(rehearsal, frames), 0 <= index < frames.size

  spec framing = rehearsal.layout.framing
  spec count = index / framing.frames_per_cycle
  spec place = index % framing.frames_per_cycle
  claim 0 <= count < rehearsal.span.cycle_count
    and is_placed(rehearsal, count, place, frames[index])

  spec start = rehearsal.scene(count).start
  framed_is_usable(
    framing,
    frames[index],
    start,
    rehearsal.span.first_cycle +% u64.wrap(count),
    place,
  )
}

// Any two of a rehearsal's cycles begin at least a whole cycle apart.
proof fn frames_of_a_cycle_agree(
  rehearsal: Rehearsal,
  frames: [Frame],
  cycle: Cycle,
  i: Int,
  j: Int,
) {
  spec framing = rehearsal.layout.framing

  require is_built(rehearsal, frames), 0 <= i < frames.size, 0 <= j < frames.size
  require gives_start_of(framing, frames[i], cycle)

  claim is_from(framing, frames[j], cycle)
    == (j / framing.frames_per_cycle == i / framing.frames_per_cycle)
  claim if is_from(framing, frames[j], cycle) { gives_start_of(framing, frames[j], cycle) }

  frame_is_placed(rehearsal, frames, i)
  frame_is_placed(rehearsal, frames, j)
}

proof fn gathered_is_the_scenes(
  rehearsal: Rehearsal,
  frames: [Frame],
  batch: [Frame],
  cycle: Cycle,
  gathered: CycleFrames,
) {
  spec framing = rehearsal.layout.framing

  require is_built(rehearsal, frames), every frame in batch { frames.has(frame) }
  require any frame in batch { gives_start_of(framing, frame, cycle) }
  require are_arrivals_of(framing, batch, cycle, gathered.arrivals)

  claim is_drawn_from(scene_of(rehearsal, cycle), gathered)

  spec anchor = anchor_of(framing, frames, cycle)
  prove every index, frame in frames {
    if is_from(framing, frame, cycle) {
      frame.bytes.size == framing.frame_size
        and scene_of(rehearsal, cycle).has_payload(origin_of(framing, frame).place, frame.bytes)
    }
  } by {
    frames_of_a_cycle_agree(rehearsal, frames, cycle, anchor, index)
    frame_is_placed(rehearsal, frames, index)
  }
}

proof fn turn_is_timed(scene: Scene, turn: Turn, start: Moment) {
  require is_turn(scene.layout.framing, scene.layout.slots, turn), start.micros() == scene.start
  require is_in_time(scene.start + scene.layout.framing.cycle_duration)

  spec slot = scene.layout.slots[turn.slot]
  claim scene.sample(turn.first_frame, slot)
    == scripted_value(scene.script, slot.channel, (start + turn.delay).micros())

  delay_is_in_cycle(scene.layout.framing, slot, turn.first_frame)
}

proof fn readings_are_the_scripts(
  rehearsal: Rehearsal,
  frames: [Frame],
  batch: [Frame],
  cycle: Cycle,
) {
  spec layout = rehearsal.layout

  require is_built(rehearsal, frames), every frame in batch { frames.has(frame) }
  require any frame in batch { gives_start_of(layout.framing, frame, cycle) }
  require is_shown_by(layout, batch, cycle)

  spec scene = scene_of(rehearsal, cycle)
  claim every reading in cycle.readings { is_scripted(rehearsal.script, reading) }

  prove every gathered: CycleFrames {
    if is_shown_through(layout, batch, gathered, cycle) {
      every reading in cycle.readings { is_scripted(rehearsal.script, reading) }
    }
  } by {
    gathered_is_the_scenes(rehearsal, frames, batch, cycle, gathered)
    prove every turn in layout.turns {
      if value_of(layout, gathered, turn) is some(value) {
        scripted_value(
          scene.script,
          layout.slots[turn.slot].channel,
          (cycle.start + turn.delay).micros(),
        ) == value
      }
    } by {
      turn_is_timed(scene, turn, cycle.start)
      shown_value_is_the_scripts(scene, gathered, layout.slots[turn.slot], turn.first_frame)
    }
  }
}

proof fn batch_is_the_scripts(
  rehearsal: Rehearsal,
  frames: [Frame],
  batch: [Frame],
  decoded: Decoded,
) {
  spec layout = rehearsal.layout

  require is_built(rehearsal, frames), every frame in batch { frames.has(frame) }
  require are_rejections_of(layout.framing, batch, decoded.rejections)
  require are_cycles_of(layout.framing, batch, decoded.cycles)
  require every cycle in decoded.cycles { is_shown_by(layout, batch, cycle) }

  claim decoded.rejections.is_empty() by {
    prove every index, frame in frames { defect_of(layout.framing, frame) is none } by {
      frame_is_placed(rehearsal, frames, index)
    }
  }

  claim every cycle in decoded.cycles {
    every reading in cycle.readings { is_scripted(rehearsal.script, reading) }
  } by {
    readings_are_the_scripts(rehearsal, frames, batch, cycle)
  }
}

// Each place of the cycle has just one of the frames.
proof fn gathered_is_whole(
  rehearsal: Rehearsal,
  frames: [Frame],
  cycle: Cycle,
  gathered: CycleFrames,
) {
  spec framing = rehearsal.layout.framing

  require is_built(rehearsal, frames), any frame in frames { gives_start_of(framing, frame, cycle) }
  require are_arrivals_of(framing, frames, cycle, gathered.arrivals)

  claim is_whole(scene_of(rehearsal, cycle), gathered)

  spec anchor = anchor_of(framing, frames, cycle)
  spec count = anchor / framing.frames_per_cycle
  spec first = count * framing.frames_per_cycle
  prove every index, frame in frames, place in 0..framing.frames_per_cycle {
    is_at(framing, frame, cycle, place) == (index == first + place)
  } by {
    frames_of_a_cycle_agree(rehearsal, frames, cycle, anchor, index)
    frame_is_placed(rehearsal, frames, index)
  }

  prove every place, arrival in gathered.arrivals { arrival is :received(_) } by {
    prove is_at(framing, frames[first + place], cycle, place)
  }
}

proof fn cycle_is_complete(rehearsal: Rehearsal, frames: [Frame], cycle: Cycle) {
  spec layout = rehearsal.layout

  require is_built(rehearsal, frames), is_shown_by(layout, frames, cycle)
  require any frame in frames { gives_start_of(layout.framing, frame, cycle) }

  spec scene = scene_of(rehearsal, cycle)
  claim is_complete(scene, cycle)

  prove every gathered: CycleFrames {
    if is_shown_through(layout, frames, gathered, cycle) { is_complete(scene, cycle) }
  } by {
    gathered_is_the_scenes(rehearsal, frames, frames, cycle, gathered)
    gathered_is_whole(rehearsal, frames, cycle, gathered)
    prove every turn in layout.turns {
      (if is_wholly_sent(scene, turn) { value_of(layout, gathered, turn) is not none })
        and if is_lost(layout, gathered, turn) { is_partly_sent(scene, turn) }
    } by {
      sent_turn_is_shown(scene, gathered, turn)
    }
  }
}

proof fn rehearsed_cycle_is_decoded(
  rehearsal: Rehearsal,
  frames: [Frame],
  cycles: [Cycle],
  count: Int,
) {
  spec layout = rehearsal.layout

  require is_built(rehearsal, frames), 0 <= count < rehearsal.span.cycle_count
  require are_cycles_of(layout.framing, frames, cycles)
  require every cycle in cycles { is_shown_by(layout, frames, cycle) }

  spec scene = rehearsal.scene(count)
  claim any cycle in cycles {
    cycle.start.micros() == scene.start and is_complete(scene, cycle)
  }

  spec first = count * layout.framing.frames_per_cycle
  frame_is_placed(rehearsal, frames, first)
  if cycles.first_where(each => is_from(layout.framing, frames[first], each)) is some(cycle) {
    frames_of_a_cycle_agree(
      rehearsal,
      frames,
      cycle,
      anchor_of(layout.framing, frames, cycle),
      first,
    )
    cycle_is_complete(rehearsal, frames, cycle)
  }
}
