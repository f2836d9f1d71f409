import ./dependents { list_dependents }
import ./fixtures {
  at, current, fuel, mode, nth_frame, power, small_framing, small_layout, temperature, thrust,
}
import ./framing { Frame }

fn empty_cycle() -> OpenCycle { OpenCycle.new(small_layout(), at(0), 0) }

// The mode is relaying, and `last` is the last byte of the payload.
fn relayed(place: Int, last: u8 = 0) -> Frame { nth_frame(place, [0, 1, 0, last]) }

fn OpenCycle.offer(edit self, frame: Frame) -> Bool { @add(small_framing.locate(frame), frame) }

// Returns the channels of the readings that the frames add.
fn OpenCycle.hear(edit self, frames: [Frame]) -> List<u32> {
  for frame in frames { _ = @offer(frame) }
  layout = small_layout()
  @update(layout, list_dependents(layout)).readings.map(reading => reading.channel)
}

test "a reading comes once, when its pieces and its mode have" {
  var cycle = empty_cycle()
  expect cycle.hear([relayed(3)]) == [current, current]
  expect cycle.hear([relayed(2)]) == [current, fuel, current]
  expect cycle.hear([relayed(0)]) == [current, mode, current, power, power, power]
  expect cycle.hear([relayed(0), relayed(2)]).is_empty()
}

test "the readings of several frames are in the order that they were sent" {
  var cycle = empty_cycle()
  expect cycle.hear([relayed(1), relayed(0)])
    == [current, mode, current, power, current, temperature, current, power]
}

test "each copy is compared with the first, and none ends a dispute" {
  var cycle = empty_cycle()
  expect [0, 0, 9, 9, 0].map(last => cycle.offer(relayed(1, u8(last))))
    == [true, true, false, false, true]
  expect cycle.hear([]).is_empty()
}

test "the last update has the readings that weren't given, and the gaps" {
  var cycle = empty_cycle()
  _ = cycle.hear([relayed(0), relayed(1)])
  expect cycle.offer(relayed(2))

  last = cycle.last_update(small_layout())
  expect last.readings.map(reading => reading.channel) == [current, current, power]
  expect last.gaps.map(gap => gap.channel) == [fuel, current, current, power]
  expect last.gaps.all(gap => gap.reason is :missing_frame)
}

test "once a mode is disputed, only the readings that were given stand" {
  var cycle = empty_cycle()
  expect cycle.hear([relayed(0)]) == [current, mode, current, power]
  expect not cycle.hear([relayed(0, 9), relayed(1), relayed(2), relayed(3)]).has(power)

  gaps = cycle.last_update(small_layout()).gaps
  expect gaps.map(gap => (gap.time, gap.channel))
    == [(at(32), thrust), (at(80), power), (at(128), power), (at(128), thrust), (at(176), power)]
  expect gaps.all(gap => gap.reason is :unknown_mode)
}
