// What follows for fields from no bit having two meanings.

part of overlap

pub proof fn header_fields_are_separate(framing: Framing, slots: [Slot]) {
  require framing.is_well_formed(), is_unambiguous(framing, slots)

  claim framing.has_separate_fields()

  if framing.cycle_counter is some(field) {
    parts_are_apart(
      framing,
      slots,
      0,
      [],
      :cycle_counter,
      field,
      :frame_counter,
      framing.frame_counter,
    )
  }

  prove every index, marker in framing.markers { framing.is_clear_of_counters(marker.field) } by {
    parts_are_apart(
      framing,
      slots,
      0,
      [],
      :marker(index),
      marker.field,
      :frame_counter,
      framing.frame_counter,
    )
    if framing.cycle_counter is some(field) {
      parts_are_apart(framing, slots, 0, [], :marker(index), marker.field, :cycle_counter, field)
    }
  }

  prove every i, a in framing.markers, j, b in framing.markers {
    if i != j { a.field.is_apart_from(b.field) }
  } by {
    parts_are_apart(framing, slots, 0, [], :marker(i), a.field, :marker(j), b.field)
  }
}

// If two parts that are both sent met, they'd both use the first bit of the later one.
proof fn parts_are_apart(
  framing: Framing,
  slots: [Slot],
  frame: u32,
  modes: [Int],
  a: Part,
  a_field: Field,
  b: Part,
  b_field: Field,
) {
  spec situation = Situation { frame, bit: max(a_field.offset, b_field.offset), modes }

  require is_unambiguous(framing, slots), a != b, a_field.width > 0, b_field.width > 0
  require if situation.is_in(a_field) { uses_bit(framing, slots, a, situation) }
  require if situation.is_in(b_field) { uses_bit(framing, slots, b, situation) }

  claim a_field.is_apart_from(b_field)
}

// A piece that's sent in a frame is clear of the counters, the markers and the other pieces there.
pub proof fn piece_is_apart(
  framing: Framing,
  slots: [Slot],
  frame: u32,
  modes: [Int],
  slot: Size,
  piece: Size,
) {
  require is_unambiguous(framing, slots), framing.is_well_formed()
  require is_sent(slots, frame, modes, slot, piece)

  spec field = slots[slot].pieces[piece].field
  spec part = Part.piece(PieceId { slot, piece })
  claim framing.is_clear_of_counters(field) by {
    parts_are_apart(
      framing, slots, frame, modes, part, field, :frame_counter, framing.frame_counter,
    )
    if framing.cycle_counter is some(counter) {
      parts_are_apart(framing, slots, frame, modes, part, field, :cycle_counter, counter)
    }
  }

  claim every index, marker in framing.markers { field.is_apart_from(marker.field) } by {
    parts_are_apart(framing, slots, frame, modes, part, field, :marker(index), marker.field)
  }

  claim every other_slot in 0..slots.size, other_piece in 0..slots[other_slot].pieces.size {
    if is_sent(slots, frame, modes, other_slot, other_piece)
        and (other_slot != slot or other_piece != piece) {
      field.is_apart_from(slots[other_slot].pieces[other_piece].field)
    }
  } by {
    spec other = Part.piece(PieceId { slot: other_slot, piece: other_piece })
    parts_are_apart(
      framing,
      slots,
      frame,
      modes,
      part,
      field,
      other,
      slots[other_slot].pieces[other_piece].field,
    )
  }
}
