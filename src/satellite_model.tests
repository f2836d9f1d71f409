// A slow model of a satellite, which works a bit at a time and calls none of the library's code.
// Channels 0 and 1 are modes, in slots 0 and 1.

import random { Rng }
import ./bits { Field }
import ./channels { Channel, Condition, Piece, Reading, Slot }
import ./framing { Frame, Framing, Marker }
import ./samples { Reason }

// How many bits a frame has for slots, at least. The counters and markers are around them.
const payload_bits = 88
const known_modes: List<Int> = [2, 0, 1]

pub data Satellite {
  framing: Framing,
  channels: List<Channel>,
  slots: List<Slot>,
  payload_offset: Int,
  // When the pass begins.
  start: Moment,
  // The number of the pass's first cycle, before the counter cuts it down.
  first_cycle: u64,
}

// What the satellite measured for one period of a slot. Frames count from the start of the pass.
pub data Measurement { slot: Int, first_frame: Int, digits: List<Bool>, reading: Reading }

// What became of a frame. It's disputed if it came twice, and the copies differ.
pub type Delivery = intact | lost | disputed

pub type Fate = reading | gap(Reason) | silence

pub fn Satellite.new(edit rng: Rng) -> Satellite {
  frame_count = [1, 2, 4, 6, 12][rng.below(5)]
  var kinds = List.filled(2, Channel { kind: :mode(known_modes), width: 2 })
  kinds.push(Channel { kind: :signed, width: 64 })
  for _ in 0..4 {
    width = u8(1 + rng.below(14))
    kinds.push(Channel { kind: if rng.chance(0.5) { :signed } else { :unsigned }, width })
  }

  // The frame counter, the cycle counter, the payload and up to three markers, in any order.
  var widths: List<Int> = [pick_width(4, edit rng), pick_width(1, edit rng), payload_bits]
  for _ in 0..rng.below(4) { widths.push(pick_width(1, edit rng)) }
  var order = List.filled_by(widths.size, index => index)
  rng.shuffle(edit order)
  var fields = widths.map(width => Field { offset: 0, width: u8(width) }), offset = 0
  for index in order {
    fields[index].offset = u32(offset)
    offset += widths[index]
  }

  // In microseconds. A bit may last much less than one, and seldom lasts a whole number of them.
  longest_frame = [2, 100, 1_000_000, 1 << 50][rng.below(4)]
  highest_count = (1 << min(widths[0], 32)) - frame_count

  // Half of the satellites add a check word, which covers anything from one byte to all of them.
  size = widths.sum().ceil_div(8)
  has_check_word = rng.chance(0.5)
  check_from = u32([0, rng.below(size), size - 1][rng.below(3)])
  Satellite {
    framing: Framing {
      frame_size: u32(if has_check_word { size + 2 } else { size }),
      frames_per_cycle: u32(frame_count),
      cycle_duration: rng.between(frame_count, frame_count * longest_frame),
      frame_counter: fields[0],
      first_count: u32([0, 1, rng.between(0, highest_count), highest_count][rng.below(4)]),
      cycle_counter: if rng.chance(0.7) { fields[1] } else { none },
      markers: fields[3..].map(field => Marker { field, value: rng.next() >> (64 - field.width) }),
      check_from: if has_check_word { check_from } else { none },
    },
    channels: kinds,
    slots: [],
    payload_offset: fields[2].offset,
    start: Moment.epoch() + rng.between(-(1 << 58), 1 << 58) * 1us,
    // Half of the passes begin just before the counter wraps around.
    first_cycle: if rng.chance(0.5) { rng.next() } else { u64.max_value() - u64(rng.below(3)) },
  }
}

// Half of the widths are narrow, so that counters repeat within a pass.
fn pick_width(least: Int, edit rng: Rng) -> Int {
  [least, least + 1, rng.between(least, 64), 64][rng.below(4)]
}

fn Satellite.frame_bits(self) -> Int { Int(@framing.frame_size) * 8 }

// Returns when the bit that's sent after `count` others begins, rounded down to a microsecond.
fn Satellite.time_of_bit(self, count: Int) -> Int {
  bits_per_cycle = @frame_bits() * @framing.frames_per_cycle
  @start.micros() + Int(i128(count) * @framing.cycle_duration / bits_per_cycle)
}

// Returns the number that the ground sees for the cycle that's sent after `count` others.
pub fn Satellite.cycle_number(self, count: Int) -> u64 {
  field = @framing.cycle_counter else return 0
  spare_bits = 64 - Int(field.width)
  ((@first_cycle +% u64(count)) <<% spare_bits) >> spare_bits
}

// Returns the counters and markers of the frame that's sent after `count` others.
fn Satellite.header(self, count: Int) -> List<(Field, u64)> {
  per_cycle = Int(@framing.frames_per_cycle)
  var header = @framing.markers.map(marker => (marker.field, marker.value))
  header.push((@framing.frame_counter, u64(count % per_cycle + @framing.first_count)))
  if @framing.cycle_counter is some(field) {
    header.push((field, @first_cycle +% u64(count / per_cycle)))
  }

  header
}

pub fn flip_bit(edit frame: Frame, bit: Int) { frame.bytes[bit / 8] ^= u8(128 >> (bit % 8)) }

// Puts the right check word in the frame, if the satellite sends one.
pub fn Satellite.seal(self, edit frame: Frame) {
  first = @framing.check_from else return
  end = @frame_bits() - 16

  // The register's highest bit is first, and its taps are those of x^12 + x^5 + 1.
  var register = List.filled(16, true)
  for bit in Int(first) * 8..end {
    feedback = register.remove(0) != is_set(frame, bit)
    register.push(false)
    for power in [12, 5, 0] { register[15 - power] = register[15 - power] != feedback }
  }

  for place, digit in register {
    if is_set(frame, end + place) != digit { flip_bit(edit frame, end + place) }
  }
}

pub fn Satellite.is_sealed(self, frame: Frame) -> Bool {
  var sealed = copy frame
  @seal(edit sealed)
  sealed == frame
}

pub fn Satellite.has_piece_on_check_word(self) -> Bool {
  @framing.check_from is not none and @slots.any(slot => {
    slot.pieces.any(piece => Int(piece.field.offset) + piece.field.width > @frame_bits() - 16)
  })
}

// Returns a well-formed slot, which may be on top of something else.
pub fn Satellite.propose_slot(self, edit rng: Rng) -> Slot {
  is_mode = @slots.size < 2
  channel = if is_mode { @slots.size } else { 2 + rng.below(@channels.size - 2) }
  periods = [1, 2, 3, 4, 6, 12].filter(each => @framing.frames_per_cycle % each == 0)
  period = periods[rng.below(periods.size)]

  var pieces = List<Piece>(), left = Int(@channels[channel].width)
  while left > 0 {
    width = if rng.chance(0.4) { left } else { 1 + rng.below(left) }
    anywhere = rng.between(0, @frame_bits() - width)
    in_payload = @payload_offset + rng.between(0, payload_bits - width)
    field = Field {
      offset: u32(if rng.chance(0.1) { anywhere } else { in_payload }),
      width: u8(width),
    }

    pieces.push(Piece { frame: u32(rng.below(period)), field })
    left -= width
  }

  var conditions = List<Condition>()
  for mode in 0..2 {
    values = known_modes.filter(_ => rng.chance(0.4))
    if not is_mode and not values.is_empty() {
      conditions.push(Condition { mode: u32(mode), values: jumble(values, edit rng) })
    }
  }

  Slot { channel: u32(channel), period: u32(period), pieces, conditions }
}

// Lists the values in any order, and sometimes so many times over that the list is a long one.
fn jumble(values: [Int], edit rng: Rng) -> List<Int> {
  count = if rng.chance(0.1) { 200 } else { values.size }
  var jumbled = List.filled_by(count, index => values[index % values.size])
  rng.shuffle(edit jumbled)
  jumbled
}

// Returns a slot that's in the same frames as this one, and depends on the same modes. Its bits and
// its modes' values are its own, and it may be on top of something else.
pub fn Satellite.propose_page(self, slot: Slot, edit rng: Rng) -> Slot {
  var page = copy slot
  for edit piece in page.pieces {
    piece.field.offset = u32(@payload_offset + rng.between(0, payload_bits - piece.field.width))
  }

  for edit condition in page.conditions {
    condition.values = List.filled_by(1 + rng.below(2), _ => known_modes[rng.below(3)])
  }

  rng.shuffle(edit page.conditions)
  page
}

// Counts the meanings of every bit of every frame, in every pair of modes.
pub fn Satellite.has_ambiguous_bit(self) -> Bool {
  var header_meanings = List.filled(@frame_bits(), 0)
  for (field, _) in @header(0) {
    for bit in 0..Int(field.width) { header_meanings[field.offset + bit] += 1 }
  }

  if @framing.check_from is not none {
    for bit in @frame_bits() - 16..@frame_bits() { header_meanings[bit] += 1 }
  }

  for frame in 0..@framing.frames_per_cycle {
    for pair in 0..9 {
      modes = [pair / 3, pair % 3]
      var meanings = copy header_meanings
      for slot in @slots {
        if not slot.conditions.all(each => each.values.has(modes[each.mode])) { continue }
        for piece in slot.pieces.filter(each => each.frame == frame % slot.period) {
          for bit in 0..Int(piece.field.width) { meanings[piece.field.offset + bit] += 1 }
        }
      }

      if meanings.any(count => count > 1) { return true }
    }
  }

  false
}

// Makes up a value for every period of every slot. A faulty satellite also enters unlisted modes.
pub fn Satellite.measure(
  self,
  frame_count: Int,
  is_faulty: Bool,
  edit rng: Rng,
) -> List<Measurement> {
  var measured = List<Measurement>()
  for index, slot in @slots {
    channel = @channels[slot.channel]
    first_bits = slot.pieces.map(piece => Int(piece.frame) * @frame_bits() + piece.field.offset)
    for first_frame in 0..frame_count {
      if first_frame % slot.period != 0 { continue }
      var digits = List.filled_by(channel.width, _ => rng.chance(0.5))
      if index < 2 and not is_faulty and digits[0] { digits[1] = false }

      // Two slots can begin in the same microsecond, and a channel has one value at a time.
      time = @time_of_bit(first_frame * @frame_bits() + first_bits.sorted()[0])
      twin = measured.find_where(
        each => each.reading.channel == slot.channel and each.reading.time == time
      )
      if twin is some(other) { digits = measured[other].digits }

      reading = Reading { time, channel: slot.channel, value: number_of(channel, digits) }
      measured.push(Measurement { slot: index, first_frame, digits, reading })
    }
  }

  measured
}

fn number_of(channel: Channel, digits: [Bool]) -> Int {
  var value = if channel.kind is :signed and digits[0] { -1 } else { 0 }
  for digit in digits {
    value = value * 2 + (if digit { 1 } else { 0 })
  }

  value
}

// Returns what each period of each slot holds in the pass's first cycle, if these are its frames.
// The bits of a frame that isn't there count as 0.
pub fn Satellite.read_back(self, frames: [Frame?]) -> List<Measurement> {
  var measured = List<Measurement>()
  for index, slot in @slots {
    first_bits = slot.pieces.map(piece => Int(piece.frame) * @frame_bits() + piece.field.offset)
    for first_frame in 0..frames.size {
      if first_frame % slot.period != 0 { continue }
      var digits = List<Bool>()
      for piece in slot.pieces {
        for bit in Int(piece.field.offset)..Int(piece.field.offset) + piece.field.width {
          digits.push(frames[first_frame + piece.frame] is some(frame) and is_set(frame, bit))
        }
      }

      time = @time_of_bit(first_frame * @frame_bits() + first_bits.sorted()[0])
      value = number_of(@channels[slot.channel], digits)
      reading = Reading { time, channel: slot.channel, value }
      measured.push(Measurement { slot: index, first_frame, digits, reading })
    }
  }

  measured
}

// Sorts by how many bits were sent before each one's first, and then by slot.
pub fn Satellite.in_order_sent(self, measured: [Measurement]) -> List<Measurement> {
  measured.sorted_by(each => {
    counts = @slots[each.slot].pieces.map(
      piece => (each.first_frame + piece.frame) * @frame_bits() + piece.field.offset
    )

    (counts.sorted()[0], each.slot)
  })
}

fn is_set(frame: Frame, bit: Int) -> Bool { (frame.bytes[bit / 8] >> (7 - bit % 8)) % 2 == 1 }

fn Satellite.mode_during(self, measured: [Measurement], mode: Int, frame: Int) -> Measurement {
  measured.last_where(each => each.slot == mode and each.first_frame <= frame)
    else panic("each mode is measured from the first frame")
}

pub fn Satellite.transmit(self, measured: [Measurement], frame_count: Int) -> List<Frame> {
  var frames = List.filled_by(frame_count, count => {
    time = @time_of_bit(count * @frame_bits())
    var frame = Frame { time, bytes: List.filled(@framing.frame_size, u8(0)) }
    for (field, value) in @header(count) {
      for place in 0..Int(field.width) {
        if (value >> place) % 2 == 1 {
          flip_bit(edit frame, field.offset + (field.width - 1 - place))
        }
      }
    }

    frame
  })

  for measurement in measured {
    slot = @slots[measurement.slot]
    var next_digit = 0
    for piece in slot.pieces {
      frame = measurement.first_frame + piece.frame
      is_sent = slot.conditions.all(condition => {
        condition.values.has(@mode_during(measured, condition.mode, frame).reading.value)
      })

      for bit in Int(piece.field.offset)..Int(piece.field.offset) + piece.field.width {
        if is_sent and measurement.digits[next_digit] { flip_bit(edit frames[frame], bit) }
        next_digit += 1
      }
    }
  }

  for edit frame in frames { @seal(edit frame) }

  frames
}

// Flips one bit that's neither a counter's nor a marker's, in a way that no check word shows.
pub fn Satellite.garble_payload(self, edit frame: Frame, edit rng: Rng) {
  flip_bit(edit frame, @payload_offset + rng.below(payload_bits))
  @seal(edit frame)
}

// Returns what the ground should report of a measurement, given what became of each frame.
pub fn Satellite.fate(
  self,
  measurement: Measurement,
  measured: [Measurement],
  deliveries: [Delivery],
) -> Fate {
  slot = @slots[measurement.slot]
  var confirmed = 0, ruled_out = 0
  for piece in slot.pieces {
    verdicts: List<Bool?> = slot.conditions.map(condition => {
      mode = @mode_during(measured, condition.mode, measurement.first_frame + piece.frame)
      if @flaw(mode, deliveries) is none { condition.values.has(mode.reading.value) } else { none }
    })

    if verdicts.all(verdict => verdict == true) { confirmed += 1 }
    if verdicts.any(verdict => verdict == false) { ruled_out += 1 }
  }

  if ruled_out == slot.pieces.size { return :silence }
  if confirmed + ruled_out < slot.pieces.size { return :gap(:unknown_mode) }
  if ruled_out > 0 { return :gap(:mode_changed) }
  if @flaw(measurement, deliveries) is some(reason) { :gap(reason) } else { :reading }
}

// Returns why a measurement's own bits can't be used, if they can't.
fn Satellite.flaw(self, measurement: Measurement, deliveries: [Delivery]) -> Reason? {
  for piece in @slots[measurement.slot].pieces {
    match deliveries[measurement.first_frame + piece.frame] {
      :intact => {}
      :lost => return :missing_frame
      :disputed => return :conflicting_frames
    }
  }

  value = measurement.reading.value
  if measurement.slot < 2 and not known_modes.has(value) { :unlisted_mode(value) } else { none }
}
