import ./fixtures {
  at, current, fuel, mode, nth_frame, power, small_framing, small_layout, temperature, thrust,
}

fn decode_small(frames: [Frame]) -> Decoded { decode(small_layout(), frames) }

fn burn(cycle: Int) -> List<Frame> {
  [
    nth_frame(cycle * 4, [10, 2, 11, 0x01]),
    nth_frame(cycle * 4 + 1, [12, 0xfb, 13, 0x02]),
    nth_frame(cycle * 4 + 2, [14, 0x12, 15, 0x03]),
    nth_frame(cycle * 4 + 3, [16, 0x34, 17, 0x04]),
  ]
}

expect decode_small([]) == Decoded { cycles: [], outages: [], rejections: [] }

test "a whole cycle gives each reading at the time of its first bit" {
  cycle = decode_small(burn(1)).cycles[0]
  expect cycle.start == at(192) and cycle.number == 1 and cycle.gaps.is_empty()
  expect cycle.readings.map(reading => (reading.time, reading.channel, reading.value)) == [
    (200_000, current, 10),
    (208_000, mode, 2),
    (216_000, current, 11),
    (224_000, thrust, 0x0102),
    (248_000, current, 12),
    (256_000, temperature, -5),
    (264_000, current, 13),
    (296_000, current, 14),
    (304_000, fuel, 0x1234),
    (312_000, current, 15),
    (320_000, thrust, 0x0304),
    (344_000, current, 16),
    (360_000, current, 17),
  ]
}

test "a lost mode isn't taken from the cycle before" {
  cycle = decode_small(burn(0) + burn(1)[1..]).cycles[1]
  expect not cycle.readings.any(reading => reading.channel == thrust or reading.channel == power)
  expect cycle.gaps.has(Gap { time: at(208), channel: mode, reason: :missing_frame })
  expect cycle.gaps.has(Gap { time: at(320), channel: each(thrust, power), reason: :unknown_mode })
}

test "halves from two cycles with the same number aren't joined" {
  decoded = decode_small(burn(0)[..3] + burn(16)[3..])
  expect decoded.cycles.size == 2
  for cycle in decoded.cycles {
    expect not cycle.readings.any(reading => reading.channel == fuel)
    expect cycle.gaps.has(Gap { time: cycle.start + 112ms, channel: fuel, reason: :missing_frame })
  }
}

test "cycles that are lost whole make one outage" {
  expect decode_small(burn(0) + burn(1) + burn(1000)).outages
    == [Outage { start: at(384), end: at(192_000) }]
}

test "a bad frame is reported, and costs only its own readings" {
  var frames = burn(0)
  frames[3].bytes[5] = 0
  decoded = decode_small(frames)
  expect decoded.rejections == [Rejection { frame: 3, defect: :wrong_marker }]
  expect decoded.cycles == decode_small(frames[..3]).cycles
}

test "a caller can tell where to cut a stream" {
  layout = small_layout()
  expect is_same_cycle(layout, nth_frame(3), nth_frame(0))
  expect not is_same_cycle(layout, nth_frame(3), nth_frame(each(4, 67)))
  expect is_same_cycle(layout, nth_frame(3), Frame { time: 0, bytes: [] }) fails :wrong_size

  unmarked = Frame { time: 0, bytes: [0, 0, 0, 0, 0, 0] }
  expect is_same_cycle(layout, unmarked, Frame { time: 0, bytes: [] }) fails :wrong_marker
}

fn delayed(frames: [Frame], delay: Duration) -> List<Frame> {
  frames.map(frame => Frame { ..frame, time: frame.time + delay.micros() })
}

test "a caller and the decoder draw the line between cycles at the same half frame" {
  layout = small_layout()
  error = each(-1, 1) * each(0us, 24ms, 24_001us, 48ms)
  frames = [nth_frame(0)] + delayed([nth_frame(1)], error)
  is_same = error.abs() <= 24ms
  expect is_same_cycle(layout, frames[0], frames[1]) == is_same
  expect decode(layout, frames).cycles.size == if is_same { 1 } else { 2 }
}

test "an outage is more than half a frame between two cycles" {
  expect decode_small(burn(0) + delayed(burn(1), each(-48ms, 0us, 1us, 24ms))).outages.is_empty()
  expect decode_small(burn(0) + delayed(burn(1), 24_001us)).outages
    == [Outage { start: at(192), end: at(216) + 1us }]
}

test "a stamp's error counts from its frame's time rounded down to a microsecond" {
  // A quarter of a frame is 250.4 us, and frame 1 begins at 1001.75 us, which counts as 1001.
  layout = Layout.new(Framing { ..small_framing, cycle_duration: 4007 }, [], [])
  early = Frame { ..nth_frame(0), time: -250 }
  expect is_same_cycle(layout, early, Frame { ..nth_frame(1), time: 1251 })
  expect not is_same_cycle(layout, early, Frame { ..nth_frame(1), time: 1252 })
}

test "only a cycle counter can tell a frame whose stamp is a whole cycle off" {
  frames = burn(0)[..3] + delayed([nth_frame(7, [0, 0x99, 0, 0])], -192ms)
  expect decode_small(frames).cycles.size == 2

  uncounted = small_layout(Framing { ..small_framing, cycle_counter: none })
  readings = decode(uncounted, frames).cycles[0].readings
  expect readings.has(Reading { time: 112_000, channel: fuel, value: 0x1299 })
}
