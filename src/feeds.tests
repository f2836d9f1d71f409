// These use the example satellite. Times are in milliseconds, unless they're passed straight to the
// feed.

import ./channels { Reading }
import ./decoder { Gap }
import ./encoder { Span, encode }
import ./fixtures {
  at, current, example_layout, fuel, mode, nothing, power, reading, steady_script, temperature,
  thrust,
}
import ./samples { Reason }

fn sent() -> List<Frame> {
  encode(example_layout(), Span { start: 0, cycle_count: 4 }, steady_script)
}

fn stamped(count: Int, micros: Int) -> Frame { Frame { ..sent()[count], time: micros } }

fn new_feed() -> Feed { Feed.new(example_layout(), 1_000_000) }

// Gives the feed the frames with these numbers.
fn Feed.hear(edit self, counts: [Int], now_ms: Int) -> Update {
  @receive(counts.map(count => sent()[count]), now_ms * 1000)
}

// What each of cycle 0's frames gives when they come in order.
const frame_0: List<Reading> = [
  reading(current, 240),
  reading(mode, 320),
  reading(power, 400),
  reading(current, 560),
]

const frame_1: List<Reading> = [
  reading(current, 880),
  reading(temperature, 960),
  reading(power, 1040),
  reading(current, 1200),
]

const frame_2: List<Reading> = [
  reading(current, 1520),
  reading(power, 1680),
  reading(current, 1840),
]

const frame_3: List<Reading> = [
  reading(fuel, 1600),
  reading(current, 2160),
  reading(power, 2320),
  reading(current, 2480),
]

fn shifted(readings: [Reading], ms: Int) -> List<Reading> {
  readings.map(each => Reading { ..each, time: each.time + ms * 1000 })
}

fn gaps_for(readings: [Reading], reason: Reason = :missing_frame) -> List<Gap> {
  readings.map(each => Gap { time: at(each.time / 1000), channel: each.channel, reason })
}

fn open(number: Int, readings: [Reading]) -> CycleUpdate {
  CycleUpdate {
    start: at(number * 2560),
    number: u64(number),
    is_closed: false,
    readings,
    gaps: [],
  }
}

fn closed(number: Int, readings: [Reading] = [], gaps: [Gap] = []) -> CycleUpdate {
  CycleUpdate { ..open(number, readings), is_closed: true, gaps }
}

fn only(cycle: CycleUpdate) -> Update { Update { ..nothing, cycles: [cycle] } }

fn rejected(frame: Size, defect: Defect) -> Update {
  Update { ..nothing, rejections: [Rejection { frame, defect }] }
}

test "frames in order give their readings at once, and their cycle closes after the wait" {
  var feed = new_feed()
  expect feed.hear([0], 640) == only(open(0, frame_0))
  expect feed.hear([1], 1280) == only(open(0, frame_1))
  expect feed.hear([2], 1920) == only(open(0, frame_2))
  expect feed.hear([3], 2560) == only(open(0, frame_3))
  expect feed.receive([], 3_559_999) == nothing
  expect feed.receive([], 3_560_000) == only(closed(0))
}

test "a value that comes before its mode waits for it" {
  var feed = new_feed()
  expect feed.hear([1], 1280)
    == only(open(0, [reading(current, 880), reading(temperature, 960), reading(current, 1200)]))
  expect feed.hear([0], 1500) == only(open(0, frame_0 + [reading(power, 1040)]))
}

test "a straggler is taken before its cycle closes" {
  var feed = new_feed()
  expect feed.hear([0, 1, 2], 1920) == only(open(0, frame_0 + frame_1 + frame_2))
  expect feed.hear([4], 3200) == only(open(1, shifted(frame_0, 2560)))
  expect feed.hear([3], 4000) == only(closed(0, frame_3))
  expect feed.hear([3], 4100) == rejected(0, :late)
}

test "a frame that's too late leaves gaps, and opens no cycle" {
  var feed = new_feed()
  expect feed.hear([0, 1, 2], 1920) == only(open(0, frame_0 + frame_1 + frame_2))
  expect feed.hear([], 3560) == only(closed(0, [], gaps_for(frame_3)))
  expect feed.receive([stamped(3, 2_020_000)], 3_600_000) == rejected(0, :late)
  expect feed.end_pass() == nothing
}

test "an outage is listed when the cycle after it closes" {
  var feed = new_feed()
  whole = (frame_0 + frame_1 + frame_2 + frame_3).sorted_by(each => each.time)
  expect feed.hear([0, 1, 2, 3], 4000) == only(closed(0, whole))
  expect feed.hear([13, 14, 15], 10_240) == only(open(3, [
    reading(current, 8560),
    reading(temperature, 8640),
    reading(current, 8880),
    reading(current, 9200),
    reading(fuel, 9280),
    reading(current, 9520),
    reading(current, 9840),
    reading(current, 10_160),
  ]))

  var gaps = gaps_for([reading(current, 7920), reading(mode, 8000), reading(current, 8240)])
  for ms in [8080, 8720, 9360, 10_000] {
    for channel in [power, thrust] {
      gaps.push(Gap { time: at(ms), channel, reason: :unknown_mode })
    }
  }

  expect feed.end_pass() == Update {
    ..only(closed(3, [], gaps.sorted_by(gap => gap.time))),
    outages: [Outage { start: at(2560), end: at(7680) }],
  }
}

test "an identical copy adds nothing, and one that differs costs what's still to come" {
  var feed = new_feed(), changed = sent()[2]
  changed.bytes[3] = 42
  expect feed.hear([0, 1, 2], 1920) == only(open(0, frame_0 + frame_1 + frame_2))
  expect feed.receive([sent()[2], changed, sent()[3]], 2_560_000)
    == Update { ..rejected(1, :conflicting), cycles: [open(0, frame_3[1..])] }
  expect feed.end_pass() == only(closed(0, [], gaps_for(frame_3[..1], :conflicting_frames)))
}

test "a cycle starts where its first frame says, and an early frame doesn't count" {
  var feed = new_feed()
  expect feed.receive([stamped(0, 100_000)], 50_000) == rejected(0, :early)
  expect feed.receive([stamped(0, 100_000)], 100_000)
    == only(CycleUpdate { ..open(0, shifted(frame_0, 100)), start: at(100) })
  expect feed.receive([stamped(1, 600_000)], 1_280_000)
    == only(CycleUpdate { ..open(0, shifted(frame_1, 100)), start: at(100) })
}

test "any wait from 0 up and any now are allowed" {
  expect Feed.new(example_layout(), each(-1, Int.min_value())) fails :negative_wait

  var feed = Feed.new(example_layout(), Int.max_value())
  expect feed.hear([0], 640) == only(open(0, frame_0))
  expect feed.receive([], Int.min_value()) == nothing
  expect feed.receive([], Int.max_value()) == nothing

  rest = (frame_1 + frame_2 + frame_3).sorted_by(each => each.time)
  expect feed.end_pass() == only(closed(0, [], gaps_for(rest)))
}

// The starts of the cycles that a call lists, in microseconds.
fn Update.starts(self) -> List<Int> { @cycles.map(cycle => cycle.start.micros()) }

test "a frame joins a cycle that starts within half a frame, on either side" {
  var feed = new_feed()
  error = each(-1, 1) * each(320_000, 320_001)
  update = feed.receive([sent()[0], stamped(1, 640_000 + error)], 1_000_000)
  expect update.starts() == if error.abs() == 320_000 { [0].list() } else { [0, error].sorted() }
}

test "a frame that could join two cycles joins the earlier, whichever opened first" {
  var feed = new_feed(), openers = [stamped(0, 0), stamped(0, 400_000)]
  if each(false, true) { openers.reverse() }
  expect feed.receive(openers, 400_000).starts() == [0, 400_000]
  expect feed.receive([stamped(1, 940_000)], 940_000) == only(open(0, frame_1))
}

test "cycles that start together are kept apart, and listed by number" {
  var feed = new_feed()
  update = feed.receive([stamped(7, 1_920_000), sent()[2], stamped(8, 0)], 1_920_000)
  expect update.cycles.map(cycle => cycle.number) == [0, 1, 2]
  expect update.cycles.all(cycle => cycle.readings.all(each => each.channel != fuel))
  expect feed.hear([], 3560).cycles.map(cycle => cycle.number) == [0, 1, 2]
}

test "a frame is late up to half a frame after the last cycle to close, whatever its number" {
  var feed = new_feed()
  _ = feed.hear([0], 3560)
  count = each(0, 4)
  expect feed.receive([stamped(count, each(-9_000_000, 0, 320_000))], 3_560_000)
    == rejected(0, :late)
  expect feed.receive([stamped(count, 320_001)], 3_560_000).starts() == [320_001]
}

test "a frame that joins an open cycle isn't late" {
  var feed = new_feed()
  _ = feed.receive([sent()[0], stamped(4, 100_000)], 3_560_000)
  expect feed.receive([stamped(5, 640_000)], 3_560_000).starts() == [100_000]
}

test "defects are checked first, then whether a frame is early, and then whether it's late" {
  var feed = new_feed()
  _ = feed.hear([0], 3560)
  expect feed.receive([Frame { time: 1, bytes: [] }], 0) == rejected(0, :wrong_size)
  expect feed.receive([stamped(1, Int.max_value())], 0) == rejected(0, :bad_time)
  expect feed.hear([1], 0) == rejected(0, :early)
  expect feed.hear([1], 640) == rejected(0, :late)
}

test "an early copy disputes nothing" {
  var feed = new_feed(), changed = stamped(0, 1)
  changed.bytes[3] = 42
  expect feed.receive([sent()[0], changed], 0)
    == Update { ..rejected(1, :early), cycles: [open(0, frame_0)] }
}

test "a frame that's disputed in the call that brings it gives no readings" {
  var feed = new_feed(), changed = sent()[0]
  changed.bytes[3] = 42
  expect feed.receive([sent()[0], changed, sent()[0]], 640_000) == rejected(1, :conflicting)
}

test "a call goes by its own now, and not by the latest so far" {
  var feed = new_feed()
  expect feed.receive([], Int.max_value()) == nothing
  expect feed.hear([0], 640) == only(open(0, frame_0))
}

test "a feed remembers the last cycle to close, even after its pass has ended" {
  var feed = new_feed()
  _ = feed.hear([0], 640)
  _ = feed.end_pass()
  expect feed.end_pass() == nothing
  expect feed.hear([1], 1280) == rejected(0, :late)
  expect feed.hear([8], 9000).outages == [Outage { start: at(2560), end: at(5120) }]
}

test "cycles at both ends of time are joined and closed" {
  var feed = new_feed()
  first = -(1 << 59)
  last = (1 << 59) - 2_560_000
  frames = [
    stamped(0, last),
    stamped(1, last + 640_000),
    stamped(0, first),
    stamped(1, first + 640_000),
  ]
  update = feed.receive(frames, 1 << 59)
  expect update.cycles.map(cycle => (cycle.start.micros(), cycle.is_closed, cycle.readings.size))
    == [(first, true, 8), (last, false, 8)]
  expect feed.receive([], Int.max_value()).outages.size == 1
}

// Counts the readings and the gaps.
fn tally(updates: [Update]) -> (Int, Int) {
  cycles = updates.flat_map(update => update.cycles)
  (cycles.sum(cycle => cycle.readings.size), cycles.sum(cycle => cycle.gaps.size))
}

test "a backlog is taken whole in one call" {
  var feed = new_feed()
  update = feed.receive(sent(), 12_000_000)
  expect tally([update]) == (60, 0) and update.rejections.is_empty()
}

test "most of a backlog is late if it comes one frame in each call" {
  var feed = new_feed()
  updates = sent().map(frame => feed.receive([frame], 12_000_000))
  expect tally(updates) == (16, 44)
  expect updates.flat_map(update => update.rejections)
    == List.filled(12, Rejection { frame: 0, defect: :late })
}

test "a link that stays silent gives no outage" {
  var feed = new_feed()
  expect tally([feed.hear([0, 1, 2, 3], 2560)]) == (15, 0)
  expect feed.hear([], 3_600_000) == only(closed(0))
  expect feed.end_pass() == nothing
}
