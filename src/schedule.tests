// The order of readings and gaps on a link so fast that several share a microsecond.

import ./bits { Field }
import ./channels { Channel, Reading }
import ./decoder { decode }
import ./encoder { Span, encode }
import ./feeds { Feed }
import ./fixtures {
  current, example_framing, example_layout, mode, power, steady_script, temperature, thrust,
}
import ./framing { Frame, Marker }
import ./layouts { Layout }
import ./samples { Reason }

const words = 62

// A frame has a sync word, a counter and 62 words of one channel.
fn ramp_layout(cycle_duration: Int, is_backwards: Bool) -> Layout {
  framing = Framing {
    frame_size: 128,
    frames_per_cycle: 4,
    cycle_duration,
    frame_counter: Field { offset: 16, width: 16 },
    markers: [Marker { field: Field { offset: 0, width: 16 }, value: 0xeb90 }],
  }

  slots = List.filled_by(words, index => {
    word = if is_backwards { words - 1 - index } else { index }
    field = Field { offset: u32(32 + 16 * word), width: 16 }
    Slot { channel: 0, pieces: [Piece { frame: 0, field }] }
  })

  Layout.new(framing, [Channel { width: 16 }], slots)
}

// The words count up from 0 through the cycle.
fn ramp_frames(stamps: [Int]) -> List<Frame> {
  List.filled_by(stamps.size, place => {
    var bytes: List<u8> = [0xeb, 0x90, 0, u8(place)]
    for word in 0..words { bytes.put_be16(u16(place * words + word)) }
    Frame { time: stamps[place], bytes }
  })
}

fn is_ramp(readings: [Reading]) -> Bool {
  readings.map(reading => reading.value) == List.filled_by(4 * words, value => value)
}

test "a batch lists a ramp in order, however its slots are listed" {
  (duration, stamps) = each((58, [0, 14, 29, 43]), (21, [0, 5, 10, 15]))
  cycles = decode(ramp_layout(duration, each(false, true)), ramp_frames(stamps)).cycles
  expect cycles.size == 1 and is_ramp(cycles[0].readings) and cycles[0].gaps.is_empty()
  if duration == 58 {
    expect cycles[0].readings[60..63].all(reading => reading.time == 14)
  }
}

test "a feed lists a ramp in order, in one call or in four" {
  (duration, stamps) = each((58, [0, 14, 29, 43]), (21, [0, 5, 10, 15]))
  var feed = Feed.new(ramp_layout(duration, each(false, true)), 1_000_000)
  var readings = List<Reading>()
  for frames in ramp_frames(stamps).chunks(each(4, 1)) {
    readings.extend(feed.receive(frames, 43).cycles[0].readings)
  }

  expect is_ramp(readings) and feed.end_pass().cycles[0].gaps.is_empty()
}

// The example satellite, with a frame in each microsecond.
fn fast_layout() -> Layout {
  example_layout(Framing { ..example_framing, cycle_duration: 4 })
}

fn fast_frames() -> List<Frame> {
  encode(fast_layout(), Span { start: 0, cycle_count: 1 }, steady_script)
}

test "different channels in one microsecond are listed as they were sent" {
  readings = decode(fast_layout(), fast_frames()).cycles[0].readings
  expect readings.filter(reading => reading.time == 0).map(reading => reading.channel)
    == [current, mode, power, current]
  expect readings.filter(reading => reading.time == 1).map(reading => reading.channel)
    == [current, temperature, power, current]
}

test "so are gaps, and those that begin on one bit are listed as in the layout" {
  gaps = decode(fast_layout(), fast_frames()[1..]).cycles[0].gaps
  expected: List<(u32, Reason)> = [
    (current, :missing_frame),
    (mode, :missing_frame),
    (power, :unknown_mode),
    (thrust, :unknown_mode),
    (current, :missing_frame),
  ]

  expect gaps.filter(gap => gap.time.micros() == 0).map(gap => (gap.channel, gap.reason))
    == expected
}
