// What follows for fields from no bit having two meanings.

part of overlap

pub proof fn header_fields_are_separate(framing: Framing, slots: [Slot]) {
  require framing.is_well_formed(), is_unambiguous(framing, slots)

  claim framing.has_separate_fields()

  if framing.cycle_counter is some(field) {
    parts_are_apart(
      framing,
      slots,
      0,
      [],
      :cycle_counter,
      field,
      :frame_counter,
      framing.frame_counter,
    )
  }

  prove every index, marker in framing.markers { framing.is_clear_of_counters(marker.field) } by {
    parts_are_apart(
      framing,
      slots,
      0,
      [],
      :marker(index),
      marker.field,
      :frame_counter,
      framing.frame_counter,
    )
    if framing.cycle_counter is some(field) {
      parts_are_apart(framing, slots, 0, [], :marker(index), marker.field, :cycle_counter, field)
    }
  }

  prove every i, a in framing.markers, j, b in framing.markers {
    if i != j { a.field.is_apart_from(b.field) }
  } by {
    parts_are_apart(framing, slots, 0, [], :marker(i), a.field, :marker(j), b.field)
  }
}

// If two parts that are both sent met, they'd both use the first bit of the later one.
proof fn parts_are_apart(
  framing: Framing,
  slots: [Slot],
  frame: u32,
  modes: [Int],
  a: Part,
  a_field: Field,
  b: Part,
  b_field: Field,
) {
  spec situation = Situation { frame, bit: max(a_field.offset, b_field.offset), modes }

  require is_unambiguous(framing, slots), a != b, a_field.width > 0, b_field.width > 0
  require if situation.is_in(a_field) { uses_bit(framing, slots, a, situation) }
  require if situation.is_in(b_field) { uses_bit(framing, slots, b, situation) }

  claim a_field.is_apart_from(b_field)
}
