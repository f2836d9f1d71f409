// Why no piece that the encoder writes spoils another, and why its turns fill every frame.

part of encoder

spec fn scene_at(layout: Layout, timeline: Timeline, start: Moment) -> Scene {
  Scene { layout, script: timeline.script, start: start.micros() }
}

// The timeline is for this layout, and the cycle ends inside a Moment's range.
spec fn is_ready(layout: Layout, timeline: Timeline, start: Moment) -> Bool {
  timeline.channel_count() == layout.channels.size
    and is_in_time(start.micros() + layout.framing.cycle_duration)
}

// All that was right in a frame is still right.
spec fn is_kept(scene: Scene, place: Int, before: Frame, after: Frame) -> Bool {
  (every number: u64 {
    not scene.layout.framing.is_framed(before, scene.start, number, place)
      or scene.layout.framing.is_framed(after, scene.start, number, place)
  })
    and every slot in scene.layout.slots, index in 0..slot.pieces.size {
      not scene.carries(place, before.bytes, slot, index)
        or scene.carries(place, after.bytes, slot, index)
    }
}

// The turn's first `count` pieces are right.
spec fn has_pieces_of(scene: Scene, cycle: [Frame], turn: Turn, count: Int) -> Bool {
  slot = scene.layout.slots.get(turn.slot) else return false
  every index, piece in slot.pieces {
    place = turn.first_frame + piece.frame
    index >= count
      or (cycle.get(place) is some(frame) and scene.carries(place, frame.bytes, slot, index))
  }
}

spec fn is_written(scene: Scene, cycle: [Frame], turn: Turn) -> Bool {
  slot = scene.layout.slots.get(turn.slot) else return false
  has_pieces_of(scene, cycle, turn, slot.pieces.size)
}

// The script's modes allow at least one of the turn's pieces.
spec fn sends_any(scene: Scene, turn: Turn) -> Bool {
  opaque
  scene.layout.slots.get(turn.slot) is some(slot) and any piece in slot.pieces {
    scene.allows(turn.first_frame + piece.frame, slot.conditions)
  }
}

proof fn unsent_turn_is_written(scene: Scene, cycle: [Frame], turn: Turn) {
  require cycle.size == scene.layout.framing.frames_per_cycle, scene.layout.turns.has(turn)

  claim sends_any(scene, turn) or is_written(scene, cycle, turn)
}

spec fn modes_during(scene: Scene, place: Int) -> [Int] {
  range_list(0, scene.layout.channels.size)
    .map(mode => scene.mode_during(place, u32.wrap(mode)) else 0)
}

proof fn due_pieces_are_sent(scene: Scene, place: u32) {
  spec modes = modes_during(scene, place)
  claim every slot_index, slot in scene.layout.slots, index in 0..slot.pieces.size {
    if scene.is_due(place, slot, index) {
      is_sent(scene.layout.slots, place, modes, slot_index, index)
    }
  }
}

proof fn nothing_is_spoiled(scene: Scene, place: u32, before: Frame, after: Frame, id: PieceId) {
  require id.slot < scene.layout.slots.size

  spec slot = scene.layout.slots[id.slot]

  require scene.is_due(place, slot, id.piece), scene.carries(place, after.bytes, slot, id.piece)
  require after.time == before.time, after.bytes.size == before.bytes.size
  require every other: Field, kept: u64 {
    if slot.pieces[id.piece].field.is_apart_from(other) and other.holds(before.bytes, kept) {
      other.holds(after.bytes, kept)
    }
  }

  claim is_kept(scene, place, before, after)

  due_pieces_are_sent(scene, place)
  spec modes = modes_during(scene, place)
  piece_is_apart(scene.layout.framing, scene.layout.slots, place, modes, id.slot, id.piece)
}

// A piece's share of a channel's bits is the same as its share of the whole value's.
proof fn piece_is_cut_rightly(channel: Channel, slot: Slot, index: Size, value: Int, later: Int) {
  require index < slot.pieces.size, later == width_from(slot, index + 1)
  require Int.min_value() <= value <= Int.max_value()

  spec field = slot.pieces[index].field

  require 1 <= field.width, later + field.width <= channel.width <= 64

  claim 0 <= later < 64
    and bits_of_piece(slot, index, value) == (channel.to_bits(value) >> later) & field.max_value()

  mask_is_harmless(u64.wrap(value), channel.width, later, field.width)
}

proof fn mask_is_harmless(word: u64, width: Int, later: Int, count: Int) {
  require 0 <= later, 1 <= count, later + count <= width <= 64

  spec mask = u64.max_value() >> (64 - count)
  spec cut = ((word & (u64.max_value() >> (64 - width))) >> later) & mask
  claim cut == (word >> later) & mask
}

// A frame is in just one period of each slot, and the schedule has that turn.
proof fn turns_fill_the_cycle(scene: Scene, cycle: [Frame]) {
  require cycle.size == scene.layout.framing.frames_per_cycle
  require every turn in scene.layout.turns { is_written(scene, cycle, turn) }

  claim every place, frame in cycle { scene.has_payload(place, frame.bytes) } by {
    prove every slot_index, slot in scene.layout.slots, index in 0..slot.pieces.size {
      scene.carries(place, frame.bytes, slot, index)
    } by {
      prove has_turn(scene.layout.turns, slot_index, place - place % slot.period)
    }
  }
}

// A slot is sampled inside its cycle, and once a channel has a value, it always has one.
proof fn sample_is_in_cycle(scene: Scene, place: Int, slot: Slot) {
  spec framing = scene.layout.framing

  require scene.layout.slots.has(slot), 0 <= place < framing.frames_per_cycle

  spec first_frame = place - place % slot.period
  claim first_frame + slot.period <= framing.frames_per_cycle
  claim 0 <= slot_delay(framing, slot, first_frame) <= framing.cycle_duration
  claim if scene.sets_every_slot() { scene.sample(place, slot) is not none }

  delay_is_in_cycle(framing, slot, first_frame)
}
