// Why frames that carry a scene show its script's values, one slot at a time.

part of proved

// Each frame that came has the scene's payload for its place.
spec fn is_drawn_from(scene: Scene, gathered: CycleFrames) -> Bool {
  every place, arrival in gathered.arrivals {
    if arrival is :received(frame) {
      frame.bytes.size == scene.layout.framing.frame_size and scene.has_payload(place, frame.bytes)
    }
  }
}

spec fn is_whole(scene: Scene, gathered: CycleFrames) -> Bool {
  gathered.arrivals.size == scene.layout.framing.frames_per_cycle
    and every arrival in gathered.arrivals { arrival is :received(_) }
}

// The frames are the scene's, its script was accepted, and the slot has a period at `first_frame`.
spec fn is_turn_of(scene: Scene, gathered: CycleFrames, slot: Slot, first_frame: Int) -> Bool {
  is_drawn_from(scene, gathered)
    and is_sendable(scene.layout.channels, scene.script)
    and scene.layout.slots.has(slot)
    and first_frame >= 0
    and begins_period(slot, first_frame)
    and first_frame + slot.period <= scene.layout.framing.frames_per_cycle
}

// A value's lowest `width` bits, without the last `later` of them.
spec fn leading_bits(word: u64, width: Int, later: Int) -> u64 {
  if 0 <= later < width <= 64 { (word & (u64.max_value() >> (64 - width))) >> later } else { 0 }
}

proof fn piece_is_appended(word: u64, width: Int, later: Int, field: Field) {
  require 0 <= later, 1 <= field.width, later + field.width <= width <= 64

  spec joined = leading_bits(word, width, later + field.width).rotate_left(field.width)
    | field.low_bits_of(word >> later)
  claim joined == leading_bits(word, width, later)

  prove every place in 0..64 {
    has_bit(joined, place) == has_bit(leading_bits(word, width, later), place)
  }
}

proof fn piece_is_read(
  scene: Scene,
  gathered: CycleFrames,
  slot: Slot,
  first_frame: Int,
  index: Int,
) {
  require is_turn_of(scene, gathered, slot, first_frame), 0 <= index < slot.pieces.size
  require has_every_piece(gathered, slot.pieces, first_frame), scene.sends_all(first_frame, slot)

  spec piece = slot.pieces[index]
  spec place = first_frame + piece.frame
  claim scene.sample(first_frame, slot) is some(value)
    and gathered.arrivals.get(place) is some(:received(frame))
    and piece.field.fits_in(frame.bytes.size)
    and number_in(piece.field, frame.bytes) == bits_of_piece(slot, index, value)

  prove scene.is_due(place, slot, index)
  if scene.sample(place, slot) is some(value) and gathered.arrivals[place] is :received(frame) {
    held_number_is_read(piece.field, frame.bytes, bits_of_piece(slot, index, value))
  }
}

proof fn pieces_are_joined(
  scene: Scene,
  gathered: CycleFrames,
  slot: Slot,
  first_frame: Int,
  value: Int,
  count: Int,
) {
  require is_turn_of(scene, gathered, slot, first_frame), 0 <= count <= slot.pieces.size
  require has_every_piece(gathered, slot.pieces, first_frame), scene.sends_all(first_frame, slot)
  require scene.sample(first_frame, slot) == value
  decreases count

  claim joined_bits(gathered, slot.pieces[..count], first_frame)
    == leading_bits(u64.wrap(value), width_from(slot, 0), width_from(slot, count))

  if count > 0 {
    spec field = slot.pieces[count - 1].field
    pieces_are_joined(scene, gathered, slot, first_frame, value, count - 1)
    piece_is_read(scene, gathered, slot, first_frame, count - 1)
    piece_is_appended(u64.wrap(value), width_from(slot, 0), width_from(slot, count), field)
  }
}

proof fn number_is_restored(channel: Channel, value: Int) {
  require 1 <= channel.width <= 64, channel.can_carry(value)

  claim as_number(channel, leading_bits(u64.wrap(value), channel.width, 0)) == value
}

proof fn sent_value_is_legible(scene: Scene, gathered: CycleFrames, slot: Slot, first_frame: Int) {
  require is_turn_of(scene, gathered, slot, first_frame), scene.sends_all(first_frame, slot)
  require has_every_piece(gathered, slot.pieces, first_frame)

  claim scene.sample(first_frame, slot) is some(value)
    and legible_value(scene.layout, gathered, slot, first_frame) == value

  piece_is_read(scene, gathered, slot, first_frame, 0)
  if scene.sample(first_frame, slot) is some(value) {
    pieces_are_joined(scene, gathered, slot, first_frame, value, slot.pieces.size)
    number_is_restored(scene.layout.channels[slot.channel], value)
  }
}

// A mode's slot has no conditions, so it's always sent.
proof fn verdict_is_the_scripts(
  scene: Scene,
  gathered: CycleFrames,
  slot: Slot,
  place: Int,
  condition: Condition,
) {
  require is_drawn_from(scene, gathered), is_sendable(scene.layout.channels, scene.script)
  require scene.layout.slots.has(slot), slot.conditions.has(condition)
  require 0 <= place < scene.layout.framing.frames_per_cycle

  spec found = verdict(scene.layout, gathered, condition, place)
  claim if is_whole(scene, gathered) { found is not none }
  claim if found is some(holds) {
    scene.mode_during(place, condition.mode) is some(value) and holds == condition.values.has(value)
  }

  prove scene.layout.slots.count(each => each.channel == condition.mode) == 1
  if scene.layout.slots.first_where(each => each.channel == condition.mode) is some(source) {
    spec first_frame = place - place % source.period
    prove source.conditions.is_empty() and is_turn_of(scene, gathered, source, first_frame)
    prove scene.sample(place, source) == scene.sample(first_frame, source)
    if has_every_piece(gathered, source.pieces, first_frame) {
      sent_value_is_legible(scene, gathered, source, first_frame)
    }
  }
}

proof fn modes_are_the_scripts(scene: Scene, gathered: CycleFrames, slot: Slot, place: Int) {
  require is_drawn_from(scene, gathered), is_sendable(scene.layout.channels, scene.script)
  require scene.layout.slots.has(slot), 0 <= place < scene.layout.framing.frames_per_cycle

  spec is_sent = scene.allows(place, slot.conditions)
  claim if is_confirmed(scene.layout, gathered, slot.conditions, place) { is_sent }
  claim if is_whole(scene, gathered) {
    is_confirmed(scene.layout, gathered, slot.conditions, place) == is_sent
      and is_ruled_out(scene.layout, gathered, slot.conditions, place) != is_sent
  }

  prove every condition in slot.conditions {
    match verdict(scene.layout, gathered, condition, place) {
      some(holds) => scene.mode_during(place, condition.mode) is some(value)
        and holds == condition.values.has(value)
      none => not is_whole(scene, gathered)
    }
  } by {
    verdict_is_the_scripts(scene, gathered, slot, place, condition)
  }
}

// A slot that the frames show has the script's value.
proof fn shown_value_is_the_scripts(
  scene: Scene,
  gathered: CycleFrames,
  slot: Slot,
  first_frame: Int,
) {
  require is_turn_of(scene, gathered, slot, first_frame)

  claim if shown_value(scene.layout, gathered, slot, first_frame) is some(value) {
    scene.sends_all(first_frame, slot) and scene.sample(first_frame, slot) == value
  } by {
    prove every piece in slot.pieces {
      scene.allows(first_frame + piece.frame, slot.conditions)
    } by {
      modes_are_the_scripts(scene, gathered, slot, first_frame + piece.frame)
    }

    sent_value_is_legible(scene, gathered, slot, first_frame)
  }
}

// If all of the frames came, only the script's own modes can keep a value from being shown.
proof fn sent_turn_is_shown(scene: Scene, gathered: CycleFrames, turn: Turn) {
  require is_drawn_from(scene, gathered), is_whole(scene, gathered)
  require is_sendable(scene.layout.channels, scene.script), scene.layout.turns.has(turn)

  claim if is_wholly_sent(scene, turn) { value_of(scene.layout, gathered, turn) is not none }
  claim if is_lost(scene.layout, gathered, turn) { is_partly_sent(scene, turn) }

  spec slot = scene.layout.slots[turn.slot]
  prove every piece in slot.pieces {
    place = turn.first_frame + piece.frame
    is_confirmed(scene.layout, gathered, slot.conditions, place)
        == scene.allows(place, slot.conditions)
      and is_ruled_out(scene.layout, gathered, slot.conditions, place)
        != scene.allows(place, slot.conditions)
  } by {
    modes_are_the_scripts(scene, gathered, slot, turn.first_frame + piece.frame)
  }

  if scene.sends_all(turn.first_frame, slot) {
    sent_value_is_legible(scene, gathered, slot, turn.first_frame)
  }
}
