// What the satellite measures, and the slots that carry each measurement.

import ./bits { Field }

pub type Kind =
  | unsigned
  // In two's complement.
  | signed
  // An unsigned number that decides what other slots carry. These are all of its known values.
  | mode(List<Int>)

// One thing that the satellite reports. Its index in the layout's list identifies it.
pub data Channel {
  kind: Kind = :unsigned,
  // From 1 to 63 bits, or to 64 if it's signed, so that every value is a signed 64-bit number.
  width: u8,
}

// Some or all of a value's bits. `frame` counts from 0 within the slot's period.
pub data Piece { frame: u32, field: Field }

// Holds while the channel `mode` has one of these values.
pub data Condition { mode: u32, values: List<Int> }

// Carries one sample of a channel in every `period` frames. A channel that's sent several times in
// a frame has several slots.
pub data Slot {
  channel: u32,
  // This has to divide the number of frames in a cycle.
  period: u32 = 1,
  // The most significant piece is first, whichever is sent first.
  pieces: List<Piece>,
  // The slot is only sent while all of these hold.
  conditions: List<Condition> = [],
}

// A channel's value, and the time when the first of its bits was sent, in microseconds since 1970.
pub data Reading { time: Int, channel: u32, value: Int }

pub fn Channel.is_valid(self) -> Bool {
  match @kind {
    :signed => 1 <= @width <= 64
    :unsigned => 1 <= @width <= 63
    :mode(values) =>
      1 <= @width <= 63 and not values.is_empty() and values.all(value => @has_room_for(value))
  }
}

pub fn Channel.has_room_for(self, value: Int) -> Bool {
  claim result == @can_carry(value)

  @to_value(@to_bits(value)) == value
}

// The value is in the range of the channel's bits.
pub spec fn Channel.can_carry(self, value: Int) -> Bool {
  if @kind is :signed {
    -(1 << @width) <= 2 * value < 1 << @width
  } else {
    0 <= value < 1 << @width
  }
}

pub fn Channel.to_value(self, raw: u64) -> Int {
  spare = 64 - Int(@width)
  if @kind is :signed { Int.wrap(raw <<% spare) >> spare } else { Int(raw) }
}

// Returns the value's lowest `width` bits.
pub fn Channel.to_bits(self, value: Int) -> u64 {
  u64.wrap(value) & (u64.max_value() >> (64 - @width))
}

// Returns the first frame of the slot's period that includes `frame`.
pub fn Slot.period_start(self, frame: Size) -> Size { frame - frame % @period }
