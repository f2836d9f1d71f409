const framing = Framing {
  frame_size: 2,
  frames_per_cycle: 3,
  cycle_duration: 1_000_000,
  frame_counter: Field { offset: 12, width: 4 },
  first_count: 1,
  cycle_counter: Field { offset: 8, width: 4 },
  markers: [Marker { field: Field { offset: 0, width: 8 }, value: 0xeb }],
}

const noon = Moment.epoch() + 12h

test "a frame's time and counters give its position" {
  expect framing.locate(Frame { time: noon.micros() + 666_666, bytes: [0xeb, 0x73] })
    == Position { cycle_start: noon, cycle_number: 7, frame: 2 }
}

test "a frame that doesn't match the framing has no position" {
  expect framing.locate(Frame { time: noon.micros(), bytes: [] }) fails :wrong_size
  expect framing.locate(Frame { time: noon.micros(), bytes: [0xeb, 0x71, 0] }) fails :wrong_size
  expect framing.locate(Frame { time: noon.micros(), bytes: [0xea, 0x71] }) fails :wrong_marker
  expect framing.locate(Frame {
    time: noon.micros(),
    bytes: [0xeb, each(0x70, 0x74)],
  }) fails :bad_counter
}

test "an impossible counter is only blamed if the check word is right" {
  checked = Framing { ..framing, frame_size: 4, check_from: 1 }
  expect checked.locate(Frame { time: 0, bytes: [0xeb, 0x70, 0x9f, 0x67] }) fails :bad_counter
  expect checked.locate(Frame { time: 0, bytes: [0xeb, 0x70, 0x9f, 0x66] }) fails :damaged
}

test "a cycle can't run off either end of time" {
  time = each(-(1 << 59), 1 << 59, Int.min_value(), Int.max_value())
  expect framing.locate(Frame { time, bytes: [0xeb, 0x72] }) fails :bad_time
}

test "frames share a cycle if their numbers match and their starts are within half a frame" {
  first = Position { cycle_start: noon, cycle_number: 7, frame: 0 }
  sign = each(-1, 1)
  near = Position { ..first, cycle_start: noon + sign * 166_666us }
  far = Position { ..first, cycle_start: noon + sign * 166_667us }
  expect first.shares_cycle_with(near, framing.tolerance())
  expect not first.shares_cycle_with(far, framing.tolerance())
  expect not first.shares_cycle_with(Position { ..first, cycle_number: 8 }, framing.tolerance())
}

test "a framing that can't work is refused" {
  outside = Field { offset: 13, width: 4 }
  expect framing.problem() is none
  expect Framing { ..framing, frames_per_cycle: 0 }.problem() == :no_frames
  expect Framing { ..framing, cycle_duration: each(2, -1_000_000) }.problem() == :too_fast
  expect Framing { ..framing, cycle_duration: 1 << 60 }.problem() is none
  expect Framing { ..framing, cycle_duration: (1 << 60) + 1 }.problem() == :too_slow
  expect Framing { ..framing, frames_per_cycle: 15 }.problem() is none
  expect Framing { ..framing, frames_per_cycle: 16 }.problem() == :bad_frame_counter
  expect Framing { ..framing, frame_counter: outside }.problem() == :bad_frame_counter
  expect Framing { ..framing, cycle_counter: outside }.problem() == :bad_cycle_counter

  marker = Marker { field: Field { offset: 0, width: 8 }, value: 256 }
  expect Framing { ..framing, markers: [marker] }.problem() == :bad_marker(0)
  expect Framing { ..framing, markers: framing.markers + [marker] }.problem() == :bad_marker(1)
}

test "a check word has to cover a byte" {
  checked = Framing { ..framing, frame_size: 10 }
  expect Framing { ..checked, check_from: u32(each(0, 7)) }.problem() is none
  expect Framing { ..checked, check_from: each(8, 9, 10, u32.max_value()) }.problem()
    == :bad_check_word
  expect Framing { ..framing, frame_size: each(0, 1, 2), check_from: 0 }.problem()
    == :bad_check_word
}

test "a counter or a marker may touch the check word, but not share a bit with it" {
  checked = Framing { ..framing, frame_size: 5, check_from: 0 }
  field = Field { offset: each(20, 21, 36), width: 4 }
  is_clear = field.offset == 20
  expect Framing { ..checked, frame_counter: field }.problem()
    == if is_clear { none } else { :bad_frame_counter }
  expect Framing { ..checked, cycle_counter: field }.problem()
    == if is_clear { none } else { :bad_cycle_counter }
  expect Framing { ..checked, markers: [Marker { field, value: 1 }] }.problem()
    == if is_clear { none } else { :bad_marker(0) }
}

test "the last bit of the largest and slowest cycle has a time" {
  most = u32.max_value()
  longest = 1 << 60
  huge = Framing {
    frame_size: most,
    frames_per_cycle: most,
    cycle_duration: longest,
    frame_counter: Field { offset: 0, width: 32 },
  }

  expect huge.time_until(most - 1, Int(most) * 8 - 1) == (longest - 1) * 1us
}

test "the fastest cycles are still told apart" {
  fast = Framing { ..framing, cycle_duration: 3 }
  frames = fast.blank_cycle(noon, 0) + fast.blank_cycle(noon + 3us, 0)
  first = fast.locate(frames[0])
  for index, frame in frames {
    expect first.shares_cycle_with(fast.locate(frame), fast.tolerance()) == (index < 3)
  }
}

test "every bit of a cycle counter is written, and tells cycles apart" {
  counter = Field { offset: 16, width: 64 }
  wide = Framing { ..framing, frame_size: 10, cycle_counter: counter }
  number = u64(1) << each(0..64)
  frame = Frame { time: noon.micros(), bytes: concat([[0xeb, 0x01], number.be_bytes()]) }
  expect wide.blank_cycle(noon, number)[0] == frame
  expect wide.locate(frame).cycle_number == number

  zeroth = wide.locate(wide.blank_cycle(noon, 0)[0])
  expect not zeroth.shares_cycle_with(wide.locate(frame), wide.tolerance())
}

test "every marker is written, and every bit of each has to be right" {
  more = [
    Marker { field: Field { offset: 16, width: 3 }, value: 0b101 },
    Marker { field: Field { offset: 19, width: 13 }, value: 0x0123 },
  ]

  marked = Framing { ..framing, frame_size: 4, markers: framing.markers + more }
  var frame = Frame { time: noon.micros(), bytes: [0xeb, 0x71, 0xa1, 0x23] }
  expect marked.blank_cycle(noon, 7)[0] == frame
  expect marked.locate(frame) succeeds

  frame.bytes[each(0, 2, 3)] ^= u8(1) << each(0..8)
  expect marked.locate(frame) fails :wrong_marker
}
