// These use the example satellite, with its frames lengthened for a check word. Times are in
// milliseconds, unless they're passed straight to the library.

import ./channels { Channel, Reading, Slot }
import ./decoder { Cycle, Decoded, Gap, Rejection, decode, is_same_cycle }
import ./encoder { Span, encode }
import ./feeds { Feed, Update }
import ./fixtures {
  at, byte_of, current, example_framing, example_layout, fuel, mode, nothing, power, reading,
  steady_script, temperature, thrust,
}
import ./framing { Frame, Framing }
import ./layouts { Layout }
import ./samples { Reason }

fn checked_layout(check_from: u32 = 2) -> Layout {
  example_layout(Framing { ..example_framing, frame_size: 10, check_from })
}

fn rehearse(layout: Layout) -> List<Frame> {
  encode(layout, Span { start: 0, cycle_count: 1 }, steady_script)
}

const sent: List<Frame> = [
  Frame { time: 0, bytes: [0xeb, 0x90, 0x00, 0x29, 0x01, 0x70, 0x80, 0x29, 0xae, 0xb7] },
  Frame { time: 640_000, bytes: [0xeb, 0x90, 0x01, 0x29, 0xf4, 0x70, 0x80, 0x29, 0xc8, 0x1f] },
  Frame { time: 1_280_000, bytes: [0xeb, 0x90, 0x02, 0x29, 0xc8, 0x70, 0x80, 0x29, 0x65, 0x24] },
  Frame { time: 1_920_000, bytes: [0xeb, 0x90, 0x03, 0x29, 0x00, 0x70, 0x80, 0x29, 0x16, 0xe3] },
]

// All that those frames carry.
const carried: List<Reading> = [
  reading(current, 192),
  reading(mode, 256),
  reading(power, 320),
  reading(current, 448),
  reading(current, 832),
  reading(temperature, 896),
  reading(power, 960),
  reading(current, 1088),
  reading(current, 1472),
  reading(fuel, 1536),
  reading(power, 1600),
  reading(current, 1728),
  reading(current, 2112),
  reading(power, 2240),
  reading(current, 2368),
]

// Returns the frame with one byte changed, and its old check word.
fn changed(take frame: Frame, index: Int, byte: u8) -> Frame {
  frame.bytes[index] = byte
  frame
}

const bad_copy = changed(sent[0], 3, 0x2a)

fn gap(channel: u32, ms: Int, reason: Reason = :missing_frame) -> Gap {
  Gap { time: at(ms), channel, reason }
}

fn damaged(frames: [Size]) -> List<Rejection> {
  frames.map(frame => Rejection { frame, defect: :damaged })
}

fn one_cycle(readings: [Reading], gaps: [Gap], rejections: [Rejection]) -> Decoded {
  Decoded { cycles: [Cycle { start: at(0), number: 0, readings, gaps }], outages: [], rejections }
}

fn new_feed() -> Feed { Feed.new(checked_layout(), 1_000_000) }

expect crc_of("123456789") == 0x29b1

test "a rehearsal's frames end in their check words, and decode whole" {
  expect rehearse(checked_layout()) == sent
  expect decode(checked_layout(), sent) == one_cycle(carried, [], [])
}

test "a check word may cover just one byte, but not none" {
  expect checked_layout(8) fails :bad_framing(:bad_check_word)
  expect rehearse(checked_layout(7)).map(frame => copy frame.bytes[7..])
    == List<List<u8>>.filled(4, [0x29, 0x54, 0xbb])
}

test "a check word says nothing of the bytes that it doesn't cover" {
  layout = checked_layout(7)
  decoded = decode(layout, [changed(rehearse(layout)[0], 3, 0x2a)])
  expect decoded.rejections.is_empty()
  expect decoded.cycles[0].readings[0] == Reading { time: 192_000, channel: current, value: 42 }
}

test "the CRC's known answer is accepted, but only with its high byte first" {
  framing = Framing {
    frame_size: 11,
    frames_per_cycle: 1,
    cycle_duration: 880_000,
    frame_counter: Field { offset: 0, width: 8 },
    first_count: 49,
    check_from: 0,
  }

  slot = Slot { channel: 0, pieces: [byte_of(0, 1)] }
  layout = Layout.new(framing, [Channel { width: 8 }], [slot])
  expect decode(layout, [Frame { time: 0, bytes: concat(["123456789", [0x29, 0xb1]]) }])
    == one_cycle([Reading { time: 80_000, channel: 0, value: 50 }], [], [])
  expect decode(layout, [Frame { time: 0, bytes: concat(["123456789", [0xb1, 0x29]]) }])
    == Decoded { cycles: [], outages: [], rejections: damaged([0]) }
}

test "a value with half in a damaged frame is missing" {
  readings = carried[..12].filter(each => each.channel != fuel)
  gaps = [gap(fuel, 1536), gap(current, 2112), gap(power, 2240), gap(current, 2368)]
  expect decode(checked_layout(), sent[..3] + [changed(sent[3], 4, 0x01)])
    == one_cycle(readings, gaps, damaged([3]))
}

test "a damaged counter opens no cycle" {
  miscounted = changed(sent[0], 2, 0x02)
  readings = carried[4..].filter(each => each.channel != power)
  var gaps: List<Gap> = [gap(current, 192), gap(mode, 256), gap(current, 448)]
  for ms in [320, 960, 1600, 2240] {
    gaps.extend([gap(power, ms, :unknown_mode), gap(thrust, ms, :unknown_mode)])
  }

  expect decode(checked_layout(), [miscounted] + sent[1..])
    == one_cycle(readings, gaps.sorted_by(each => each.time), damaged([0]))
  expect is_same_cycle(checked_layout(), miscounted, sent[1]) fails :damaged
  expect is_same_cycle(checked_layout(), sent[1], miscounted) fails :damaged
}

test "a damaged copy doesn't conflict with a good one" {
  var feed = new_feed()
  expect feed.receive([bad_copy], 640_000) == Update { ..nothing, rejections: damaged([0]) }
  expect feed.end_pass() == nothing

  update = feed.receive([bad_copy, sent[0], bad_copy], 640_000)
  expect update.rejections == damaged([0, 2])
  expect update.cycles.flat_map(cycle => cycle.readings) == carried[..4]

  expect decode(checked_layout(), [bad_copy] + sent) == one_cycle(carried, [], damaged([0]))
}

test "damage is looked for after a frame's size and markers, and before its time" {
  frames = [
    Frame { ..bad_copy, bytes: bad_copy.bytes[..9] },
    changed(bad_copy, 0, 0xea),
    Frame { ..bad_copy, time: 1_000_000 },
    Frame { ..bad_copy, time: Int.max_value() },
  ]

  var feed = new_feed()
  expect feed.receive(frames, 640_000).rejections.map(each => each.defect)
    == [:wrong_size, :wrong_marker, :damaged, :damaged]
}

test "a damaged frame is never called late" {
  var feed = new_feed()
  expect feed.receive(sent, 4_000_000).cycles[0].is_closed
  expect feed.receive([bad_copy, sent[0]], 4_000_000).rejections.map(each => each.defect)
    == [:damaged, :late]
}

test "any other value in a covered byte, or in the check word, is caught" {
  layout = checked_layout()
  index = each(2..10)
  for flips in 1..256 {
    frame = changed(sent[0], index, sent[0].bytes[index] ^ u8(flips))
    expect decode(layout, [frame]) == Decoded { cycles: [], outages: [], rejections: damaged([0]) }
  }
}

test "a check word covers all of a long frame" {
  framing = Framing {
    frame_size: 1024,
    frames_per_cycle: 1,
    cycle_duration: 1_024_000,
    frame_counter: Field { offset: 0, width: 8 },
    check_from: 0,
  }

  slot = Slot { channel: 0, pieces: [byte_of(0, 1021)] }
  layout = Layout.new(framing, [Channel { width: 8 }], [slot])
  frame = Frame { time: 0, bytes: concat([List.filled(1021, u8(0)), [0x07, 0xef, 0x12]]) }
  script = [Reading { time: 0, channel: 0, value: 7 }]
  expect encode(layout, Span { start: 0, cycle_count: 1 }, script) == [frame]
  expect decode(layout, [frame])
    == one_cycle([Reading { time: 1_021_000, channel: 0, value: 7 }], [], [])
  for index, byte in frame.bytes {
    expect decode(layout, [changed(frame, index, byte ^ 1)])
      == Decoded { cycles: [], outages: [], rejections: damaged([0]) }
  }
}

test "a stream is cut between cycles, and not at a damaged frame" {
  layout = checked_layout()
  var frames = encode(layout, Span { start: 0, cycle_count: 2 }, steady_script)
  frames[1].bytes[3] = 0x2a
  expect is_same_cycle(layout, frames[0], frames[1]) fails :damaged
  expect is_same_cycle(layout, frames[0], frames[2])
  expect not is_same_cycle(layout, frames[3], frames[4])

  whole = decode(layout, frames)
  expect whole.cycles.sum(cycle => cycle.readings.size) == 26
  expect whole.cycles.sum(cycle => cycle.gaps.size) == 4 and whole.rejections == damaged([1])

  first = decode(layout, frames[..4])
  second = decode(layout, frames[4..])
  expect first.cycles + second.cycles == whole.cycles
  expect first.rejections + second.rejections == whole.rejections
}
