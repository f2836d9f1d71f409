// Reads and writes runs of bits, which needn't line up with bytes.

part proofs/bits

// A run of bits in a frame. Bit 0 is the highest bit of the first byte, and a number's highest bit
// comes first.
pub data Field { offset: u32, width: u8 }

pub const max_width = 64

pub fn Field.end(self) -> Int { Int(@offset) + @width }

// Returns whether the field can be read as one number from a frame of `frame_size` bytes.
pub fn Field.fits_in(self, frame_size: Size) -> Bool {
  // Many other claims use this function, so its own limits are spelled out.
  claim result == (1 <= @width <= 64 and @offset + @width <= frame_size * 8)

  1 <= @width <= max_width and @end() <= frame_size * 8
}

pub fn Field.max_value(self) -> u64 {
  require 1 <= @width <= max_width

  u64.max_value() >> (max_width - @width)
}

pub spec fn Field.is_apart_from(self, other: Field) -> Bool {
  @offset + @width <= other.offset or other.offset + other.width <= @offset
}

pub spec fn Field.low_bits_of(self, word: u64) -> u64 {
  if 1 <= @width <= 64 { word & (u64.max_value() >> (64 - @width)) } else { 0 }
}

pub spec fn bit_at(bytes: [u8], index: Int) -> Bool {
  0 <= index < bytes.size * 8 and has_bit(bytes[index / 8], 7 - index % 8)
}

// The field's bits are the binary digits of `value`.
pub spec fn Field.holds(self, bytes: [u8], value: u64) -> Bool {
  opaque
  every place in 0..64 {
    has_bit(value, place) == (place < @width and bit_at(bytes, @offset + @width - 1 - place))
  }
}

pub fn Field.read(self, bytes: [u8]) -> u64 {
  require @fits_in(bytes.size)

  claim never panics
  claim @holds(bytes, result)

  first = Int(@offset) / 8
  skipped = Int(@offset) % 8
  if skipped + @width <= 64 and bytes.be64(first) is some(word) {
    proof word_has_the_bits_of_its_bytes(bytes, first, word)
    proof shift_right_moves_bits(word <<% skipped, 64 - @width)
    return (word <<% skipped) >> (64 - @width)
  }

  // The field is near the frame's end, or touches nine bytes.
  last = (@end() - 1) / 8
  used_of_last = @end() - last * 8
  var value: u64 = 0
  for count, byte in bytes[first..last] {
    invariant every place in 0..min(count * 8, 64) {
      has_bit(value, place) == bit_at(bytes, (first + count) * 8 - 1 - place)
    }

    value = (value <<% 8) | u64(byte)
  }

  ((value <<% used_of_last) | (u64(bytes[last]) >> (8 - used_of_last))) & @max_value()
}

// Stores `value` in the field, and leaves every other bit alone.
pub fn Field.write(self, edit bytes: [u8], value: u64) {
  require @fits_in(bytes.size) and value <= @max_value()

  claim never panics
  claim @holds(bytes, value)
  claim every bit in 0..bytes.size * 8 {
    @offset <= bit < @offset + @width or bit_at(bytes, bit) == bit_at(old bytes, bit)
  }

  claim every other: Field, kept: u64 {
    if @is_apart_from(other) and other.holds(old bytes, kept) { other.holds(bytes, kept) }
  }

  proof high_bits_are_clear(value, @width)
  var rest = value, end = @end()
  while end > @offset {
    invariant every place in 0..64 { has_bit(rest, place) == has_bit(value, place + @end() - end) }
    invariant every bit in 0..bytes.size * 8 {
      bit_at(bytes, bit)
        == if end <= bit < @end() {
          has_bit(value, @end() - 1 - bit)
        } else {
          bit_at(old bytes, bit)
        }
    }

    at = (end - 1) / 8
    count = end - max(at * 8, Int(@offset))
    shift = (at + 1) * 8 - end
    mask = (u8(0xff) >> (8 - count)) << shift
    bytes[at] = (bytes[at] & ~mask) | ((u8.wrap(rest) <<% shift) & mask)
    rest >>= count
    end -= count
  }
}

// A field reads back what was written to it, and a field beside it reads what it did before.
pub proof fn write_reads_back(field: Field, other: Field, bytes: [u8], value: u64) {
  require field.fits_in(bytes.size), other.fits_in(bytes.size), value <= field.max_value()

  spec after = field.written(bytes, value)
  claim field.read(after) == value
  claim if field.is_apart_from(other) { other.read(after) == other.read(bytes) }
}

fn Field.written(self, bytes: [u8], value: u64) -> List<u8> {
  require @fits_in(bytes.size) and value <= @max_value()

  var after = copy bytes
  @write(edit after, value)
  after
}
