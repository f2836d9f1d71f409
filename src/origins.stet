// The terms that claims use for where a frame says that it's from. None of this is built. Times are
// in microseconds.

import ./bits { Field }
import ./check_words { crc_of }
import ./framing { Defect, Frame, Framing, Position }

// Where a frame belongs, going by its own time and counters.
pub spec data Origin { cycle_start: Int, cycle_number: u64, place: Int }

pub spec fn origin_of(framing: Framing, frame: Frame) -> Origin {
  opaque
  place = number_in(framing.frame_counter, frame.bytes) - framing.first_count
  Origin {
    cycle_start: frame.time - frame_delay(framing, place),
    cycle_number: if framing.cycle_counter is some(field) {
      number_in(field, frame.bytes)
    } else {
      0
    },
    place,
  }
}

// Why a frame can't be used, or none if it can.
pub spec fn defect_of(framing: Framing, frame: Frame) -> Defect? {
  opaque
  if frame.bytes.size != framing.frame_size { return :wrong_size }
  if any marker in framing.markers { number_in(marker.field, frame.bytes) != marker.value } {
    return :wrong_marker
  }

  if not passes_check(framing, frame.bytes) { return :damaged }

  origin = origin_of(framing, frame)
  if not 0 <= origin.place < framing.frames_per_cycle { return :bad_counter }

  end = origin.cycle_start + framing.cycle_duration
  if is_in_time(origin.cycle_start) and is_in_time(end) { none } else { :bad_time }
}

// The frame's check word is right, if the framing has one.
pub spec fn passes_check(framing: Framing, bytes: [u8]) -> Bool {
  if framing.check_from is some(first) { ends_in_crc(bytes, first) }
}

// The last two bytes, high byte first, are the CRC of those from `first` up to them.
pub spec fn ends_in_crc(bytes: [u8], first: Int) -> Bool {
  opaque
  end = bytes.size - 2
  0 <= first < end <= u32.max_value()
    and bytes[end] * 256 + bytes[end + 1] == crc_of(bytes[first..end])
}

// The time is within about 18,000 years of 1970.
pub spec fn is_in_time(micros: Int) -> Bool { -(1 << 59) <= micros <= 1 << 59 }

// How long after its cycle's start a frame begins, rounded down.
pub spec fn frame_delay(framing: Framing, place: Int) -> Int {
  if framing.frames_per_cycle == 0 { return 0 }
  place * framing.cycle_duration / framing.frames_per_cycle
}

// How long after its cycle's start a bit of a frame begins, rounded down.
pub spec fn bit_delay(framing: Framing, place: Int, bit: Int) -> Int {
  bits_per_cycle = framing.frames_per_cycle * framing.frame_size * 8
  if bits_per_cycle == 0 { return 0 }
  (place * framing.frame_size * 8 + bit) * framing.cycle_duration / bits_per_cycle
}

pub spec fn is_at_most_half_frame(framing: Framing, micros: Int) -> Bool {
  2 * micros * framing.frames_per_cycle <= framing.cycle_duration
}

// The two frames have one cycle number, and put the cycle's start within half a frame of each
// other.
pub spec fn are_of_one_cycle(framing: Framing, a: Frame, b: Frame) -> Bool {
  first = origin_of(framing, a)
  second = origin_of(framing, b)
  first.cycle_number == second.cycle_number
    and is_at_most_half_frame(framing, first.cycle_start - second.cycle_start)
    and is_at_most_half_frame(framing, second.cycle_start - first.cycle_start)
}

// The frame is usable, and this is where it belongs.
pub spec fn is_position_of(framing: Framing, frame: Frame, position: Position) -> Bool {
  origin = origin_of(framing, frame)
  defect_of(framing, frame) is none
    and position.cycle_start.micros() == origin.cycle_start
    and position.cycle_number == origin.cycle_number
    and position.frame == origin.place
}

pub spec fn number_in(field: Field, bytes: [u8]) -> u64 {
  if field.fits_in(bytes.size) { field.read(bytes) } else { 0 }
}

pub proof fn held_number_is_read(field: Field, bytes: [u8], value: u64) {
  require field.fits_in(bytes.size), field.holds(bytes, value), bytes.size <= u32.max_value()

  claim number_in(field, bytes) == value
}
