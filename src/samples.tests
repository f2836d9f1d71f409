import ./channels { Channel, Condition }
import ./cycles { LocatedFrame, gather_cycles }
import ./fixtures { byte_of, nth_frame, small_framing }
import ./framing { Frame }

// A mode in every frame, a mode that's split over the cycle's last two frames, and a split value
// that needs both of them. Its low byte is sent first.
const two_mode_slots: List<Slot> = [
  Slot { channel: 0, pieces: [byte_of(0, 1)] },
  Slot { channel: 1, period: 4, pieces: [byte_of(2, 2), byte_of(3, 2)] },
  Slot {
    channel: 2,
    period: 2,
    pieces: [byte_of(1, 3), byte_of(0, 3)],
    conditions: [Condition { mode: 0, values: [1, 2] }, Condition { mode: 1, values: [0x0102] }],
  },
]

const two_mode_channels: List<Channel> = [
  Channel { kind: :mode([0, 1, 2]), width: 8 },
  Channel { kind: :mode([0, 0x0102]), width: 16 },
  Channel { kind: :signed, width: 16 },
]

fn cycle_in_modes(first: u8, second: u8) -> List<Frame> {
  [
    nth_frame(0, [first, 0, 0xfe, 0]),
    nth_frame(1, [second, 0, 0xff, 0]),
    nth_frame(2, [1, 1, 0x34, 0]),
    nth_frame(3, [1, 2, 0x12, 0]),
  ]
}

fn outcome(
  frames: [Frame],
  slot: Size = 2,
  first_frame: Size = 0,
  slots: [Slot] = two_mode_slots,
) -> Outcome {
  var located = List<LocatedFrame>()
  for frame in frames {
    located.push(LocatedFrame { position: small_framing.locate(frame), bytes: frame.bytes })
  }

  cycles = gather_cycles(small_framing, located)
  layout = Layout.new(small_framing, two_mode_channels, slots)
  read_sample(layout, cycles[0], slot, first_frame)
}

test "pieces are joined in the layout's order, under a mode that's sent after them" {
  expect outcome(cycle_in_modes(1, 2)) == :value(-2)
  expect outcome(cycle_in_modes(0, 0), first_frame: 2) == :value(0x1234)
}

test "a missing or disputed piece makes a value unavailable" {
  frames = cycle_in_modes(1, 1)
  expect outcome(frames[..3], slot: 1) == :unavailable(:missing_frame)
  expect outcome(frames + [nth_frame(3)], slot: 1) == :unavailable(:conflicting_frames)
}

test "a slot isn't read if its mode is missing, disputed or unlisted" {
  frames = cycle_in_modes(1, 1)
  expect outcome(frames[..3]) == :unavailable(:unknown_mode)
  expect outcome(frames + [nth_frame(3)]) == :unavailable(:unknown_mode)
  expect outcome(cycle_in_modes(1, 7)) == :unavailable(:unknown_mode)
  expect outcome(cycle_in_modes(7, 1), slot: 0) == :unavailable(:unlisted_mode(7))

  unlisted = frames[..3] + [nth_frame(3, [1, 3, 0, 0])]
  expect outcome(unlisted, slot: 1) == :unavailable(:unlisted_mode(0x0103))
}

test "one mode can rule a slot out while another is unknown" {
  expect outcome(cycle_in_modes(0, 0)) == :not_sent
  expect outcome(cycle_in_modes(0, 0)[..3]) == :not_sent
}

test "a value isn't joined across a change of mode" {
  expect outcome(cycle_in_modes(0, 1)) == :unavailable(:mode_changed)
  expect outcome(cycle_in_modes(1, 0)) == :unavailable(:mode_changed)
}

test "only the modes of the frames with a value's pieces count" {
  far_apart = Slot { ..two_mode_slots[2], period: 4, pieces: [byte_of(2, 3), byte_of(0, 3)] }
  slots = two_mode_slots[..2] + [far_apart]
  expect outcome(cycle_in_modes(2, each(0, 7)), slots: slots) == :value(0x34fe)
}
