// A model of a bad radio link, and of all that the ground should report of a pass through it. It
// calls none of the library's code.

import random { Rng }
import ./decoder { Cycle, Decoded, Gap, Outage, Rejection }
import ./framing { Defect, Frame }
import ./satellite_model { Delivery, Measurement, Satellite, flip_bit }

// A frame as it reached the ground. `count` is how many frames were sent before it.
pub data Echo { frame: Frame, count: Int, stamp_error: Duration, defect: Defect? = none }

pub type Reception { satellite: Satellite, sent_count: Int, pub echoes: List<Echo> }

// Loses, repeats, damages and reorders frames, and stamps them less than a quarter of a frame off.
pub fn Reception.new(satellite: Satellite, sent: [Frame], edit rng: Rng) -> Reception {
  per_cycle = Int(satellite.framing.frames_per_cycle)
  worst_error = (satellite.framing.cycle_duration - 1) / (4 * per_cycle)
  is_blacked_out = List.filled_by(sent.size / per_cycle, _ => rng.chance(0.2))
  loss = rng.float() * 0.6

  var echoes = List<Echo>()
  for count, original in sent {
    is_lost = is_blacked_out[count / per_cycle] or rng.chance(loss)
    for repeat in 0..(if is_lost { 0 } else { 1 + rng.below(3) }) {
      errors = [-worst_error, rng.between(-worst_error, worst_error), worst_error]
      stamp_error = errors[rng.below(3)] * 1us
      var frame = Frame { ..original, time: original.time + stamp_error.micros() }
      if repeat > 0 and rng.chance(0.1) { satellite.garble_payload(edit frame, edit rng) }
      echoes.push(Echo { frame, count, stamp_error })
    }

    if rng.chance(0.2) {
      var frame = copy original
      defect = damage(satellite, edit frame, edit rng)
      echoes.push(Echo { frame, count, stamp_error: 0s, defect })
    }
  }

  rng.shuffle(edit echoes)
  Reception { satellite, sent_count: sent.size, echoes }
}

// Damages a frame in a way that the ground can see.
fn damage(satellite: Satellite, edit frame: Frame, edit rng: Rng) -> Defect {
  framing = satellite.framing
  if rng.chance(0.5) and rng.choice(framing.markers) is some(marker) {
    flip_bit(edit frame, marker.field.offset + rng.below(marker.field.width))
    return :wrong_marker
  }

  // A count has at most 32 bits, so a wider counter's other bits are 0.
  if rng.chance(0.5) and framing.frame_counter.width > 32 {
    flip_bit(edit frame, framing.frame_counter.offset + rng.below(framing.frame_counter.width - 32))
    if rng.chance(0.5) { satellite.seal(edit frame) }
    return if satellite.is_sealed(frame) { :bad_counter } else { :damaged }
  }

  // A check word shows any one flipped bit, whether it's one that it covers or one of its own.
  if rng.chance(0.7) and framing.check_from is some(first) {
    bit = rng.between(Int(first) * 8, Int(framing.frame_size) * 8 - 1)
    flip_bit(edit frame, bit)
    is_marker = framing.markers.any(marker => 0 <= bit - marker.field.offset < marker.field.width)
    return if is_marker { :wrong_marker } else { :damaged }
  }

  if rng.chance(0.5) { frame.bytes.push(0) } else { _ = frame.bytes.pop() }
  :wrong_size
}

pub fn Reception.batch(self) -> List<Frame> { @echoes.map(echo => echo.frame) }

pub fn Reception.usable_frames_in_order(self) -> List<Frame> {
  @echoes.filter(echo => echo.defect is none).sorted_by(echo => echo.count).map(echo => echo.frame)
}

pub fn Reception.report(self, measured: [Measurement]) -> Decoded {
  var report = Decoded { cycles: [], outages: [], rejections: [] }
  for index, echo in @echoes {
    if echo.defect is some(defect) { report.rejections.push(Rejection { frame: index, defect }) }
  }

  var is_after_silence = false
  for index in 0..@sent_count / @satellite.framing.frames_per_cycle {
    cycle = @report_cycle(index, measured) else {
      is_after_silence = true
      continue
    }

    if is_after_silence and report.cycles.last() is some(last) {
      start = last.start + @satellite.framing.cycle_duration * 1us
      report.outages.push(Outage { start, end: cycle.start })
    }

    report.cycles.push(cycle)
    is_after_silence = false
  }

  report
}

// Returns none if no usable frame of the cycle came.
fn Reception.report_cycle(self, index: Int, measured: [Measurement]) -> Cycle? {
  framing = @satellite.framing
  heard =
    @echoes.filter(echo => echo.defect is none and echo.count / framing.frames_per_cycle == index)
  shift = try heard.map(echo => echo.stamp_error).min()
  var cycle = Cycle {
    start: @satellite.start + framing.cycle_duration * index * 1us + shift,
    number: @satellite.cycle_number(index),
    readings: [],
    gaps: [],
  }

  deliveries = List.filled_by(@sent_count, count => @delivery(count))
  due = measured.filter(measurement => measurement.first_frame / framing.frames_per_cycle == index)
  for measurement in @satellite.in_order_sent(due) {
    var reading = measurement.reading
    reading.time += shift.micros()
    time = Moment.epoch() + reading.time * 1us
    match @satellite.fate(measurement, measured, deliveries) {
      :reading => cycle.readings.push(reading)
      :gap(reason) => cycle.gaps.push(Gap { time, channel: reading.channel, reason })
      :silence => {}
    }
  }

  cycle
}

fn Reception.delivery(self, count: Int) -> Delivery {
  copies = @echoes.filter(echo => echo.defect is none and echo.count == count)
  first = copies.first() else return :lost
  if copies.all(echo => echo.frame.bytes == first.frame.bytes) { :intact } else { :disputed }
}
