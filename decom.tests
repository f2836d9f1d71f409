// Compares the whole library with the model, on random layouts.

import random { Rng }
import ./src/bits { Field }
import ./src/channels { Condition, Piece, Slot }
import ./src/feed_model { Call, ModelFeed, schedule_calls }
import ./src/feeds { Feed, Update }
import ./src/link_model { Reception }
import ./src/satellite_model { Delivery, Measurement, Satellite }

const cycle_count = 5

fn layout_of(satellite: Satellite) -> Layout {
  Layout.new(satellite.framing, satellite.channels, satellite.slots)
}

// Places the two modes, and then proposes more slots, keeping those that there's room for. Half of
// the satellites first get many pages of one slot, which is usually enough for an index.
fn grow_satellite(edit rng: Rng, proposals: Int) -> Satellite {
  var satellite = Satellite.new(edit rng)
  while satellite.slots.size < 2 { try_slot(edit satellite, satellite.propose_slot(edit rng)) }
  if rng.chance(0.5) {
    first = satellite.propose_slot(edit rng)
    for _ in 0..2 * proposals {
      try_slot(edit satellite, satellite.propose_page(first, edit rng))
    }
  }

  for _ in 0..proposals { try_slot(edit satellite, satellite.propose_slot(edit rng)) }
  satellite
}

fn try_slot(edit satellite: Satellite, take slot: Slot) {
  satellite.slots.push(slot)
  if satellite.has_ambiguous_bit() { _ = satellite.slots.pop() }
}

// What a satellite measured over some cycles, and the frames that it sent.
data Pass { satellite: Satellite, measured: List<Measurement>, sent: List<Frame> }

// A faulty satellite also enters unlisted modes.
fn Pass.new(satellite: Satellite, is_faulty: Bool, edit rng: Rng) -> Pass {
  frame_count = cycle_count * Int(satellite.framing.frames_per_cycle)
  measured = satellite.measure(frame_count, is_faulty, edit rng)
  Pass { satellite, measured, sent: satellite.transmit(measured, frame_count) }
}

// Returns the measurements that have a reading if every frame comes.
fn Pass.sent_whole(self) -> List<Measurement> {
  intact = List.filled(@sent.size, Delivery.intact)
  @measured.filter(each => @satellite.fate(each, @measured, intact) is :reading)
}

fn Pass.over_bad_link(self, edit rng: Rng) -> Reception {
  Reception.new(@satellite, @sent, edit rng)
}

test "a layout is refused just when some bit would have two meanings" (seed: u32) {
  var rng = random.new(seed)
  var satellite = grow_satellite(edit rng, 0)
  for _ in 0..40 {
    satellite.slots.push(satellite.propose_slot(edit rng))
    if satellite.has_piece_on_check_word() {
      expect layout_of(satellite) fails :bad_piece(index) and index == satellite.slots.size - 1
      _ = satellite.slots.pop()
    } else if satellite.has_ambiguous_bit() {
      expect layout_of(satellite) fails :overlap(_)
      _ = satellite.slots.pop()
    } else {
      expect layout_of(satellite).slots == satellite.slots
    }
  }
}

test "rehearsal frames are the satellite's own, and decode to their script" (seed: u32) {
  var rng = random.new(seed)
  satellite = grow_satellite(edit rng, 40)
  compare_rehearsal(satellite, edit rng)
}

test "a channel's slots for two modes can begin on the same bit" (seed: u32) {
  var rng = random.new(seed)
  var satellite = Satellite.new(edit rng)
  satellite.slots = [
    plain_slot(satellite, 0, 0),
    plain_slot(satellite, 1, 2),
    Slot { ..plain_slot(satellite, 3, 4), conditions: [Condition { mode: 0, values: [0] }] },
    Slot { ..plain_slot(satellite, 3, 4), conditions: [Condition { mode: 0, values: [1] }] },
  ]

  compare_rehearsal(satellite, edit rng)
}

// Returns a slot that's sent whole in every frame, after `skipped` bits of the payload.
fn plain_slot(satellite: Satellite, channel: u32, skipped: Int) -> Slot {
  offset = u32(satellite.payload_offset + skipped)
  field = Field { offset, width: satellite.channels[channel].width }
  Slot { channel, pieces: [Piece { frame: 0, field }] }
}

fn compare_rehearsal(satellite: Satellite, edit rng: Rng) {
  pass = Pass.new(satellite, false, edit rng)
  var script = pass.measured.map(measurement => measurement.reading)
  rng.shuffle(edit script)

  layout = layout_of(satellite)
  start = satellite.start.micros()
  span = Span { start, first_cycle: satellite.first_cycle, cycle_count }
  frames = encode(layout, span, script)
  expect frames == pass.sent
  expect decode(layout, frames).cycles.flat_map(cycle => cycle.readings)
    == satellite.in_order_sent(pass.sent_whole()).map(measurement => measurement.reading)
}

test "a bad link gives true readings, gaps, outages and rejections" (seed: u32) {
  var rng = random.new(seed)
  satellite = grow_satellite(edit rng, 40)
  pass = Pass.new(satellite, rng.chance(0.5), edit rng)
  reception = pass.over_bad_link(edit rng)
  expect decode(layout_of(satellite), reception.batch()) == reception.report(pass.measured)
}

test "a stream that's cut where `is_same_cycle` says decodes as it does whole" (seed: u32) {
  var rng = random.new(seed)
  satellite = grow_satellite(edit rng, 10)
  pass = Pass.new(satellite, true, edit rng)
  layout = layout_of(satellite)
  stream = pass.over_bad_link(edit rng).usable_frames_in_order()

  var batches = List<List<Frame>>()
  for index, frame in stream {
    if index == 0 or not is_same_cycle(layout, stream[index - 1], frame) { batches.push([]) }
    batches[batches.size - 1].push(frame)
  }

  cycles = decode(layout, stream).cycles
  expect batches.size == cycles.size
  expect batches.flat_map(batch => decode(layout, batch).cycles) == cycles
}

// Most numbers aren't possible times, so those that are get a case of their own.
type Time = possible(Moment) | arbitrary(Int)

test "each frame of noise is rejected or put in a cycle" (seed: u32, times: List<Time>) {
  var rng = random.new(seed)
  satellite = grow_satellite(edit rng, 20)
  layout = layout_of(satellite)

  // Noise seldom has the right markers and a possible counter, so half of it is in the payload.
  blanks = satellite.transmit([], 12)
  noise = times.map(drawn => {
    time = match drawn {
      :possible(moment) => moment.micros()
      :arbitrary(number) => number
    }

    var bytes = rng.bytes(layout.framing.frame_size + (if rng.chance(0.9) { 0 } else { 1 }))
    if rng.chance(0.5) { return Frame { time, bytes } }

    var frame = Frame { ..blanks[rng.below(12)], time }
    for _ in 0..50 { satellite.garble_payload(edit frame, edit rng) }
    frame
  })

  decoded = decode(layout, noise)
  for index, frame in noise {
    is_rejected = decoded.rejections.any(rejection => rejection.frame == index)
    expect is_rejected or decoded.cycles.any(cycle => {
      cycle.start.micros() <= frame.time < cycle.start.micros() + layout.framing.cycle_duration
    })
  }
}

type Typo = channel(u32) | period(u32) | frame(u32) | offset(u32) | width(u8) | mode(u32)

test "a slot with a typo is refused, or else is safe to decode" (seed: u32, typo: Typo) {
  var rng = random.new(seed)
  var satellite = grow_satellite(edit rng, 0)
  frames = satellite.transmit(satellite.measure(12, true, edit rng), 12)
  var slot = satellite.propose_slot(edit rng)
  match typo {
    :channel(channel) => slot.channel = channel
    :period(period) => slot.period = period
    :frame(frame) => slot.pieces[0].frame = frame
    :offset(offset) => slot.pieces[0].field.offset = offset
    :width(width) => slot.pieces[0].field.width = width
    :mode(mode) => slot.conditions.push(Condition { mode, values: [0] })
  }

  satellite.slots.push(slot)
  layout = layout_of(satellite) catch _ { return }
  expect not satellite.has_ambiguous_bit()
  expect decode(layout, frames).rejections.is_empty()
}

test "a feed gives what the model does, even with bad stamps and a clock that jumps" (seed: u32) {
  var rng = random.new(seed)
  satellite = grow_satellite(edit rng, 20)
  duration = satellite.framing.cycle_duration
  half_frame = duration / (2 * satellite.framing.frames_per_cycle)
  errors = [1, half_frame, half_frame + 1, 2 * half_frame, duration]

  pass = Pass.new(satellite, rng.chance(0.5), edit rng)
  var echoes = copy pass.over_bad_link(edit rng).echoes
  roughness = [0.0, 0.1, 0.6][rng.below(3)]
  for edit echo in echoes {
    if rng.chance(roughness) {
      echo.frame.time += errors[rng.below(5)] * [-1, 1][rng.below(2)]
    }
  }

  wait = [0, rng.between(0, 2 * duration), Int.max_value()][rng.below(3)]
  var feed = Feed.new(layout_of(satellite), wait), model = ModelFeed { satellite, wait }
  var calls = schedule_calls(echoes, rng.between(0, 2 * duration), edit rng)
  for edit call in calls {
    if rng.chance(0.1) { call.now += rng.between(-duration, duration) }
    if rng.chance(0.01) { call.now = [Int.min_value(), Int.max_value()][rng.below(2)] }
    expect feed.receive(call.frames(), call.now) == model.receive(call)
    if rng.chance(0.01) { expect feed.end_pass() == model.end_pass() }
  }

  expect feed.end_pass() == model.end_pass()
}

// Returns all that a feed gives over a whole pass.
fn play(layout: Layout, wait: Int, calls: [Call]) -> List<Update> {
  var feed = Feed.new(layout, wait), updates = List<Update>()
  for call in calls { updates.push(feed.receive(call.frames(), call.now)) }
  updates.push(feed.end_pass())
  updates
}

test "with good stamps, a feed reports no slot twice, and only what was sent" (seed: u32) {
  var rng = random.new(seed)
  satellite = grow_satellite(edit rng, 20)
  duration = satellite.framing.cycle_duration
  pass = Pass.new(satellite, rng.chance(0.5), edit rng)

  // A garbled copy is believed if it comes first, so values are only checked without those.
  var echoes = copy pass.over_bad_link(edit rng).echoes
  is_faithful = rng.chance(0.5)
  if is_faithful {
    echoes.retain(echo => echo.frame.bytes == pass.sent[echo.count].bytes)
  }

  truths = pass.sent_whole()
  var unreported = Map<(Int, u32), Int>()
  for each in pass.measured {
    unreported.increment((each.reading.time, each.reading.channel))
  }

  calls = schedule_calls(echoes, rng.between(0, 3 * duration), edit rng)
  for update in play(layout_of(satellite), rng.between(0, duration), calls) {
    for cycle in update.cycles {
      offset = (cycle.start - satellite.start).micros()
      error = offset - (offset + duration / 2).floor_div(duration) * duration
      for gap in cycle.gaps { unreported[(gap.time.micros() - error, gap.channel)] -= 1 }
      for reading in cycle.readings {
        corrected = Reading { ..reading, time: reading.time - error }
        unreported[(corrected.time, corrected.channel)] -= 1
        expect not is_faithful or truths.any(each => each.reading == corrected)
      }
    }
  }

  expect unreported.all((_, count) => count >= 0)
}

test "with exact stamps and no frame early, late or conflicting, a feed is a batch" (seed: u32) {
  var rng = random.new(seed)
  satellite = grow_satellite(edit rng, 20)
  pass = Pass.new(satellite, true, edit rng)
  var echoes = copy pass.over_bad_link(edit rng).echoes
  for edit echo in echoes {
    if echo.defect is none { echo.frame = pass.sent[echo.count] }
  }

  layout = layout_of(satellite)
  wait = rng.between(0, 3 * satellite.framing.cycle_duration)
  updates = play(layout, wait, schedule_calls(echoes, wait, edit rng))
  batch = decode(layout, echoes.map(echo => echo.frame))
  expect updates.flat_map(update => update.outages) == batch.outages
  expect updates.sum(update => update.rejections.size) == batch.rejections.size

  news = updates.flat_map(update => update.cycles)
  expect news.filter(each => each.is_closed).map(each => (each.start, each.number, each.gaps))
    == batch.cycles.map(cycle => (cycle.start, cycle.number, cycle.gaps))
  expect in_order(news.flat_map(each => each.readings))
    == in_order(batch.cycles.flat_map(cycle => cycle.readings))
}

fn in_order(readings: [Reading]) -> List<Reading> {
  readings.sorted_by(reading => (reading.time, reading.channel, reading.value))
}
