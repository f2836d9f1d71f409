import ./decoder { decode }
import ./fixtures {
  at, burning, current, fuel, mode, nth_frame, power, relaying, set, small_channels, small_framing,
  small_layout, small_slots, temperature, thrust,
}
import ./timeline { Unscripted }

// A reading that's added to these has the index 5.
const burn: List<Reading> = [
  set(0, mode, burning),
  set(0, current, 10),
  set(0, temperature, -5),
  set(0, fuel, 0x1234),
  set(0, thrust, 0x0102),
]

fn rehearse(changes: List<Reading>, cycle_count: u32 = 1) -> List<Frame> {
  encode(small_layout(), Span { start: 0, cycle_count }, burn + changes)
}

test "each slot has the latest reading as of its first bit" {
  expect rehearse([set(113, fuel, 0), set(105, current, 12), set(72, current, 11)]) == [
    nth_frame(0, [10, 2, 10, 0x01]),
    nth_frame(1, [10, 0xfb, 11, 0x02]),
    nth_frame(2, [11, 0x12, 12, 0x01]),
    nth_frame(3, [12, 0x34, 12, 0x02]),
  ]
}

test "a new mode takes effect when its own slot reports it" {
  frames = rehearse([set(17, mode, relaying), set(200, power, 99)], 2)
  expect frames.map(frame => frame.bytes[4]) == [1, 2, 1, 2, 99, 99, 99, 99]
}

test "the cycle counter wraps around" {
  expect rehearse([], 17)[64] == nth_frame(64, [10, 2, 10, 0x01])

  span = Span { start: 0, first_cycle: u64.max_value(), cycle_count: 2 }
  frames = encode(small_layout(), span, burn)
  expect frames[0].bytes[0] == 0xf0 and frames[4].bytes[0] == 0x00
}

test "a decoded cycle encodes to the same frames" {
  frames = rehearse([set(250, current, 11), set(300, thrust, 7)], 2)
  cycle = decode(small_layout(), frames).cycles[1]
  span = Span { start: cycle.start.micros(), first_cycle: cycle.number, cycle_count: 1 }
  expect encode(small_layout(), span, cycle.readings) == frames[4..]
}

test "a pass with jitter is only replayed faithfully a cycle at a time" {
  sent = rehearse([set(192, fuel, 0x5678)], 2)
  heard = sent[..4] + sent[4..].map(frame => Frame { ..frame, time: frame.time + 1 })
  cycles = decode(small_layout(), heard).cycles
  replayed = cycles.flat_map(cycle => {
    span = Span { start: cycle.start.micros(), first_cycle: cycle.number, cycle_count: 1 }
    encode(small_layout(), span, cycle.readings)
  })

  expect replayed == heard

  // In one span, the second cycle's readings come just after their slots.
  script = cycles.flat_map(cycle => cycle.readings)
  expect encode(small_layout(), Span { start: 0, cycle_count: 2 }, script) == rehearse([], 2)
}

test "a cycle that lost a frame can be replayed once each channel has a stand-in" {
  var heard = rehearse([set(100, current, 11), set(100, fuel, 0x5678), set(100, thrust, 7)])
  _ = heard.remove(each(0..4))
  recorded = decode(small_layout(), heard).cycles[0]
  span = Span { start: 0, cycle_count: 1 }
  expect encode(small_layout(), span, recorded.readings) fails :no_reading(_)

  stand_ins = burn.map(reading => Reading { ..reading, time: -1 })
  frames = encode(small_layout(), span, stand_ins + recorded.readings)
  replayed = decode(small_layout(), frames).cycles[0]
  expect recorded.readings.all(reading => replayed.readings.has(reading))
  expect replayed.gaps.is_empty()
}

test "a lost frame isn't refused if its channels had readings earlier in the cycle" {
  layout = Layout.new(small_framing, small_channels[..1], small_slots[..2])
  span = Span { start: 0, cycle_count: 1 }
  sent = encode(layout, span, [set(0, current, 10), set(144, current, 11)])
  recorded = decode(layout, sent[..3]).cycles[0]
  expect encode(layout, span, recorded.readings) == sent[..3] + [nth_frame(3, [10, 0, 10, 0])]
}

test "a reading that's replaced before its slot comes is never sent" {
  expect rehearse([set(1, fuel, 1), set(2, fuel, 0x1234)]) == rehearse([])
}

test "a reading that can't be sent is refused, even if it's after the last cycle" {
  ms = each(1, 9999)
  expect rehearse([set(ms, 6, 0)]) fails BadRehearsal.unknown_channel(5)
  expect rehearse([set(ms, current, each(-1, 256))]) fails :out_of_range(5)
  expect rehearse([set(ms, temperature, each(-129, 128))]) fails :out_of_range(5)
  expect rehearse([set(ms, mode, 3)]) fails :unlisted_mode(5)
}

test "a refusal names a reading by its place in the script, and not in time" {
  later = set(9999, current, 1)
  expect rehearse([later, set(1, 6, 0)]) fails BadRehearsal.unknown_channel(6)
  expect rehearse([later, set(1, current, 256)]) fails :out_of_range(6)
  expect rehearse([later, set(1, mode, 3)]) fails :unlisted_mode(6)
  expect rehearse([later, set(0, current, 11)]) fails :contradiction(6)
}

test "readings at the same time have to agree" {
  expect rehearse([set(0, current, 10)]) == rehearse([])
  expect rehearse([set(0, current, 11)]) fails :contradiction(5)
}

test "a value that the script doesn't give is never made up" {
  expect rehearse([set(1, mode, relaying), set(33, power, 1)]) fails :no_reading(Unscripted {
    channel: power,
    time: at(32),
  })

  expect encode(small_layout(), Span { start: 0, cycle_count: 0 }, []).is_empty()
}

test "a rehearsal can't run off either end of time" {
  start = each(576_460_752_303_423_000, Int.max_value(), -(1 << 59) - 1, Int.min_value())
  expect encode(small_layout(), Span { start, cycle_count: 1 }, burn) fails :too_late
}

test "a reading's time is refused just when it's outside a Moment's range" {
  sign = each(-1, 1)
  reading = Reading { time: sign * (1 << 59), channel: current, value: 1 }
  expect rehearse([reading]) == rehearse([])
  expect rehearse([Reading { ..reading, time: reading.time + sign }]) fails :bad_time(5)
}
