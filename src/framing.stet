// What every frame has in common, and how a frame says where it belongs.

import ./bits { Field }
import ./check_words { has_right_check_word }
import ./origins {
  bit_delay, defect_of, frame_delay, is_at_most_half_frame, is_in_time, is_position_of,
}

// A frame as the radio link delivers it. `time` is when its first bit began, in microseconds since
// 1970.
pub data Frame { time: Int, bytes: List<u8> }

// Bits that are the same in every frame, such as a sync word or a spacecraft's id.
pub data Marker { field: Field, value: u64 }

pub data Framing {
  // In bytes.
  frame_size: u32,
  frames_per_cycle: u32,
  // In microseconds.
  cycle_duration: Int,
  // Counts up from `first_count` in each cycle.
  frame_counter: Field,
  first_count: u32 = 0,
  // Counts the cycles, and may wrap around.
  cycle_counter: Field? = none,
  markers: List<Marker> = [],
  // If each frame's last two bytes are a check word, this is the first byte that it covers, from 0.
  // They count in `frame_size`, and no counter, marker or piece may use them.
  check_from: u32? = none,
}

// Why a framing was refused. A field that's on the check word counts as outside the frame.
pub type BadFraming =
  | no_frames
  // A frame has to last at least a microsecond, which is the unit of time.
  | too_fast
  // The counter isn't 1 to 64 bits inside the frame, or is too narrow to count a cycle's frames.
  | bad_frame_counter
  // The counter isn't 1 to 64 bits inside the frame.
  | bad_cycle_counter
  // The marker at this index isn't 1 to 64 bits inside the frame, or is too narrow for its value.
  | bad_marker(Size)
  // No cycle that long could begin and end within 18,000 years of 1970.
  | too_slow
  // The check word would cover no bytes.
  | bad_check_word

// Why a frame can't be used.
pub type Defect =
  | wrong_size
  | wrong_marker
  // No frame of a cycle has that count.
  | bad_counter
  // Its cycle would begin or end more than 18,000 years from 1970.
  | bad_time
  // Only a feed finds this and the next two. The frame is stamped later than the call's `now`.
  | early
  // It joins no open cycle, and puts its own cycle's start before that of the last one to close, or
  // at most half a frame after.
  | late
  // It differs from the first copy of that frame in its open cycle.
  | conflicting
  // Its check word is wrong. That's checked after its size and markers, and before all else.
  | damaged

// Where a frame belongs, going by its own time and counters.
pub data Position {
  cycle_start: Moment,
  // This is 0 if there's no cycle counter.
  cycle_number: u64,
  // The frame's place in its cycle, from 0.
  frame: u32,
}

pub spec fn Framing.is_well_formed(self) -> Bool {
  1 <= @frames_per_cycle <= @cycle_duration <= 1 << 60
    and (if @check_from is some(first) { first + 2 < @frame_size })
    and @has_room_for(@frame_counter)
    and @first_count + @frames_per_cycle <= 1 << @frame_counter.width
    and (if @cycle_counter is some(field) { @has_room_for(field) })
    and every marker in @markers {
      @has_room_for(marker.field) and marker.value < 1 << marker.field.width
    }
}

pub spec fn Framing.has_problem(self, problem: BadFraming) -> Bool {
  match problem {
    :no_frames => @frames_per_cycle == 0
    :too_fast => @cycle_duration < @frames_per_cycle
    :too_slow => @cycle_duration > 1 << 60
    :bad_check_word => @check_from is some(first) and first + 2 >= @frame_size
    :bad_frame_counter => not @has_room_for(@frame_counter)
      or @first_count + @frames_per_cycle > 1 << @frame_counter.width
    :bad_cycle_counter => @cycle_counter is some(field) and not @has_room_for(field)
    :bad_marker(index) => @markers.get(index) is some(marker)
      and (not @has_room_for(marker.field) or marker.value >= 1 << marker.field.width)
  }
}

pub fn Framing.problem(self) -> BadFraming? {
  claim (result is none) == @is_well_formed()
  claim if result is some(problem) { @has_problem(problem) }

  if @frames_per_cycle == 0 { return :no_frames }
  if @cycle_duration < @frames_per_cycle { return :too_fast }
  if Duration.checked_from_micros(@cycle_duration) is none { return :too_slow }
  if @check_from is some(first) and first >= @check_word_at() { return :bad_check_word }

  last_count = u64(@first_count) + @frames_per_cycle - 1
  if not @can_hold(@frame_counter, last_count) { return :bad_frame_counter }
  if @cycle_counter is some(field) and not @has_room_for(field) { return :bad_cycle_counter }
  :bad_marker(try @markers.find_where(marker => not @can_hold(marker.field, marker.value)))
}

fn Framing.can_hold(self, field: Field, value: u64) -> Bool {
  @has_room_for(field) and value <= field.max_value()
}

// Returns whether the field is inside the frame, and clear of any check word.
pub fn Framing.has_room_for(self, field: Field) -> Bool {
  // Other claims use this function, so its answer is spelled out.
  claim result
    == (field.fits_in(@frame_size)
      and (@check_from is none or field.offset + field.width + 16 <= @frame_size * 8))

  field.fits_in(@frame_size) and (@check_from is none or field.end() <= @check_word_at() * 8)
}

// Returns the index of the check word's first byte, if the frames have one.
fn Framing.check_word_at(self) -> Int { Int(@frame_size) - 2 }

// Returns how long after its cycle's start a bit of a frame begins, rounded down.
pub fn Framing.time_until(self, frame: Int, bit: Int = 0) -> Duration {
  proved require @is_well_formed()
  proved require 0 <= frame < @frames_per_cycle and 0 <= bit < @frame_size * 8

  claim never panics
  claim result.micros() == bit_delay(self, frame, bit)
  claim if bit == 0 { result.micros() == frame_delay(self, frame) }

  frame_bits = i128(@frame_size) * 8
  bits_before = frame * frame_bits + bit
  Int(bits_before * @cycle_duration / (frame_bits * @frames_per_cycle)) * 1us
}

// Returns whether cycles that begin at `start`, in microseconds, stay inside a Moment's range.
// Outside it, arithmetic on times would be silently clamped.
pub fn Framing.can_time(self, start: Int, cycle_count: u32) -> Bool {
  end = i128(start) + i128(cycle_count) * @cycle_duration
  is_moment(start) and Int.of(end) is some(micros) and is_moment(micros)
}

fn is_moment(micros: Int) -> Bool { Moment.checked_from_micros(micros) is not none }

pub fn Framing.locate(self, frame: Frame) -> Position fails Defect {
  proved require @is_well_formed()

  claim never panics
  claim if succeeds { is_position_of(self, frame, result) }
  claim if fails defect { defect_of(self, frame) == defect }
  claim if fails :damaged { @check_from is not none }

  bytes = frame.bytes
  if bytes.size != @frame_size { fail :wrong_size }
  if @markers.any(marker => marker.field.read(bytes) != marker.value) { fail :wrong_marker }
  if @check_from is some(first) and not has_right_check_word(bytes, first) { fail :damaged }

  count = @frame_counter.read(bytes)
  if count < @first_count or count - @first_count >= @frames_per_cycle { fail :bad_counter }

  index = u32(count - @first_count)
  time = Moment.checked_from_micros(frame.time) else fail :bad_time
  elapsed = @time_until(index)
  if not @can_time(frame.time - elapsed.micros(), 1) { fail :bad_time }

  cycle_number = if @cycle_counter is some(field) { field.read(bytes) } else { 0 }
  Position { cycle_start: time - elapsed, cycle_number, frame: index }
}

// No two of the counters and markers share a bit.
pub spec fn Framing.has_separate_fields(self) -> Bool {
  (if @cycle_counter is some(field) { field.is_apart_from(@frame_counter) })
    and (every marker in @markers { @is_clear_of_counters(marker.field) })
    and every i, a in @markers, j, b in @markers { i == j or a.field.is_apart_from(b.field) }
}

pub spec fn Framing.is_clear_of_counters(self, field: Field) -> Bool {
  field.is_apart_from(@frame_counter)
    and if @cycle_counter is some(other) { field.is_apart_from(other) }
}

// The frame has the time, size, counters and markers for its place in a cycle.
pub spec fn Framing.is_framed(self, frame: Frame, start: Int, number: u64, place: Int) -> Bool {
  frame.time == start + frame_delay(self, place)
    and frame.bytes.size == @frame_size
    and @frame_counter.holds(frame.bytes, u64.wrap(@first_count + place))
    and @has_fixed_fields(frame.bytes, number)
}

// These are the fields that are the same throughout a cycle.
pub spec fn Framing.has_fixed_fields(self, bytes: [u8], number: u64) -> Bool {
  (every marker in @markers { marker.field.holds(bytes, marker.value) })
    and if @cycle_counter is some(field) { field.holds(bytes, field.low_bits_of(number)) }
}

// Returns a cycle's frames with their counters and markers, and 0 in every other bit.
pub fn Framing.blank_cycle(self, start: Moment, number: u64) -> List<Frame> {
  proved require @is_well_formed() and @has_separate_fields()
  proved require is_in_time(start.micros() + @cycle_duration)

  claim never panics
  claim result.size == @frames_per_cycle
  claim every place, frame in result { @is_framed(frame, start.micros(), number, place) }

  var bytes = List.filled(@frame_size, u8(0))
  for count, marker in @markers {
    invariant every done in 0..count { @markers[done].field.holds(bytes, @markers[done].value) }

    marker.field.write(edit bytes, marker.value)
  }

  if @cycle_counter is some(field) { field.write(edit bytes, number & field.max_value()) }

  var frames = List<Frame>()
  for index in 0..@frames_per_cycle {
    invariant @has_fixed_fields(bytes, number)

    @frame_counter.write(edit bytes, u64(@first_count) + index)
    prove 0 <= frame_delay(self, index) <= @cycle_duration
    frames.push(Frame { time: (start + @time_until(index)).micros(), bytes })
  }

  frames
}

// Returns how far apart two times may be and still count as the same, which is half a frame. A
// counter that restarts in the middle of a cycle moves the cycle's start by a whole frame or more.
pub fn Framing.tolerance(self) -> Duration {
  claim if @is_well_formed() {
    every time: Duration {
      (time <= result) == is_at_most_half_frame(self, time.micros())
    }
  }

  @cycle_duration / (2 * Int(@frames_per_cycle)) * 1us
}

// Counters repeat after an outage, so the times have to agree too.
pub fn Position.shares_cycle_with(self, other: Position, tolerance: Duration) -> Bool {
  @cycle_number == other.cycle_number and (@cycle_start - other.cycle_start).abs() <= tolerance
}
