import ./bits { Field }
import ./channels { Piece }
import ./fixtures {
  burning, byte_of, current, in_mode, mode, relaying, small_channels, small_framing, small_slots,
}

// The added slot has the index 7.
fn with_slot(slot: Slot) -> Layout {
  Layout.new(Framing { ..small_framing, frame_size: 7 }, small_channels, small_slots + [slot])
}

// The added channel has the index 6.
fn with_channel(channel: Channel) -> Layout {
  Layout.new(small_framing, small_channels + [channel], small_slots)
}

const spare = Slot { channel: current, pieces: [byte_of(0, 6)] }

test "a sound layout is accepted" {
  expect with_slot(spare).slots.size == 8
  expect with_channel(Channel { kind: :signed, width: 64 }).channels.size == 7
  expect Layout.new(small_framing, [], []).slots.is_empty()
}

test "a bad framing is refused" {
  expect Layout.new(Framing { ..small_framing, frames_per_cycle: 0 }, [], []) fails :bad_framing(
    :no_frames
  )
}

test "a bad channel is refused" {
  expect with_channel(Channel { width: each(0, 64) }) fails :bad_channel(6)
  expect with_channel(Channel { kind: :signed, width: each(0, 65) }) fails :bad_channel(6)
  expect with_channel(Channel { kind: :mode([]), width: 2 }) fails :bad_channel(6)
  expect with_channel(Channel { kind: :mode([each(-1, 4)]), width: 2 }) fails :bad_channel(6)
}

test "a bad slot is refused" {
  expect with_slot(Slot { ..spare, channel: 6 }) fails :unknown_channel(7)
  expect with_slot(Slot { ..spare, period: each(0, 3, 8) }) fails :bad_period(7)
  expect with_slot(Slot { ..spare, pieces: [byte_of(1, 6)] }) fails :bad_piece(7)
  expect with_slot(Slot { ..spare, pieces: [byte_of(0, 7)] }) fails :bad_piece(7)
  expect with_slot(Slot { ..spare, pieces: [] }) fails :wrong_width(7)
}

test "a mode has one slot, which is always sent" {
  expect with_channel(Channel { kind: :mode([0]), width: 2 }) fails :bad_mode(6)
  expect with_slot(Slot { ..spare, channel: mode }) fails :bad_mode(1)

  circular = Slot { channel: mode, pieces: [byte_of(0, 2)], conditions: [in_mode(relaying)] }
  expect Layout.new(small_framing, small_channels, [circular]) fails :bad_mode(1)
}

test "a condition that could never hold is refused" {
  cases: List<List<Condition>> = [
    [in_mode(3)],
    [in_mode(relaying), in_mode(burning)],
    [Condition { mode, values: [] }],
    [Condition { mode: current, values: [1] }],
    [Condition { mode: 6, values: [1] }],
  ]

  for conditions in cases {
    expect with_slot(Slot { ..spare, conditions }) fails :bad_condition(7)
  }
}

test "a slot on top of another is refused" {
  expect with_slot(Slot { ..spare, pieces: [byte_of(0, 4)] }) fails :overlap(Overlap {
    bit: 32,
    ..,
  })
}

// Returns a layout with a check word, and one slot that's the eight bits from `offset`.
fn checked_layout(frame_size: u32, offset: u32) -> Layout {
  slot = Slot { channel: 0, pieces: [Piece { frame: 0, field: Field { offset, width: 8 } }] }
  Layout.new(Framing { ..small_framing, frame_size, check_from: 0 }, [Channel { width: 8 }], [slot])
}

test "a slot may touch the check word, but not share a bit with it" {
  expect checked_layout(9, 48) succeeds
  expect checked_layout(9, each(49, 56, 64)) fails :bad_piece(0)
}

test "that holds where the check word is past the last offset that a field can have" {
  expect checked_layout((1 << 29) + 2, u32.max_value() - 7) succeeds
  expect checked_layout((1 << 29) + 2, u32.max_value() - 6) fails :bad_piece(0)
  expect checked_layout(u32.max_value(), u32.max_value()) succeeds
}
