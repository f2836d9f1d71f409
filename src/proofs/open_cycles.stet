// Why a turn can only gain a value when a frame that it needs comes.

part of open_cycles

// If `after` has a frame at this place, `before` had the same one.
spec fn is_old(before: KeptFrames, after: KeptFrames, place: Int) -> Bool {
  if arrival_at(after, place) is some(:received(_)) {
    arrival_at(before, place) == arrival_at(after, place)
  }
}

proof fn old_pieces_join_alike(
  before: KeptFrames,
  after: KeptFrames,
  pieces: [Piece],
  first_frame: Int,
) {
  require has_every_piece(after, pieces, first_frame)
  require every piece in pieces { is_old(before, after, first_frame + piece.frame) }
  decreases pieces.size

  claim has_every_piece(before, pieces, first_frame)
  claim joined_bits(before, pieces, first_frame) == joined_bits(after, pieces, first_frame)

  if not pieces.is_empty() {
    old_pieces_join_alike(before, after, pieces[..pieces.size - 1], first_frame)
  }
}

proof fn old_value_was_legible(
  layout: Layout,
  before: KeptFrames,
  after: KeptFrames,
  slot: Slot,
  first_frame: Int,
) {
  require layout.slots.has(slot), legible_value(layout, after, slot, first_frame) is not none
  require every piece in slot.pieces { is_old(before, after, first_frame + piece.frame) }

  claim legible_value(layout, before, slot, first_frame)
    == legible_value(layout, after, slot, first_frame)

  old_pieces_join_alike(before, after, slot.pieces, first_frame)
}

proof fn old_mode_was_known(
  layout: Layout,
  before: KeptFrames,
  after: KeptFrames,
  condition: Condition,
  frame: Int,
) {
  require verdict(layout, after, condition, frame) == true
  require every place: Int {
    is_old(before, after, place) or not has_mode_piece(layout, condition, frame, place)
  }

  claim verdict(layout, before, condition, frame) == true

  if layout.slots.first_where(each => each.channel == condition.mode) is some(slot) {
    old_value_was_legible(layout, before, after, slot, frame - frame % slot.period)
  }
}

proof fn old_value_was_shown(layout: Layout, before: KeptFrames, after: KeptFrames, turn: Turn) {
  require value_of(layout, after, turn) is not none
  require every place: Int {
    is_old(before, after, place) or not depends_on(layout, turn, place)
  }

  claim value_of(layout, before, turn) is not none

  slot = layout.slots[turn.slot]
  prove every piece in slot.pieces, condition in slot.conditions {
    verdict(layout, before, condition, turn.first_frame + piece.frame) == true
  } by {
    old_mode_was_known(layout, before, after, condition, turn.first_frame + piece.frame)
  }

  old_value_was_legible(layout, before, after, slot, turn.first_frame)
}

proof fn no_frames_show_nothing(layout: Layout, frames: KeptFrames) {
  require every kept in frames.copies { kept is none }

  claim every turn in layout.turns { value_of(layout, frames, turn) is none }
}

proof fn sound_cycle_fits(layout: Layout, cycle: OpenCycle) {
  require cycle.is_sound(layout)

  claim fits(cycle.frames, layout.framing) and cycle.is_reported.size == layout.turns.size
}

pub proof fn frame_keeps_cycle_sound(
  layout: Layout,
  before: OpenCycle,
  position: Position,
  frame: Frame,
  after: OpenCycle,
) {
  require before.is_sound(layout), is_with_frame(before, position, frame, after)
  require is_position_of(layout.framing, frame, position)
  require belongs_in(layout.framing, frame, before.start, before.number)

  claim after.is_sound(layout)

  prove every index, turn in layout.turns {
    if is_due_a_reading(layout, after, index)
        and every place in after.new_places { not depends_on(layout, turn, place) } {
      is_due_a_reading(layout, before, index)
    }
  } by {
    old_value_was_shown(layout, before.frames, after.frames, turn)
  }
}
