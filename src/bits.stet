// Reads and writes runs of bits, which needn't line up with bytes.

// A run of bits in a frame. Bit 0 is the highest bit of the first byte, and a number's highest bit
// comes first.
pub data Field { offset: u32, width: u8 }

pub const max_width = 64

pub fn Field.end(self) -> Int { Int(@offset) + @width }

// Returns whether the field can be read as one number from a frame of `frame_size` bytes.
pub fn Field.fits_in(self, frame_size: Size) -> Bool {
  1 <= @width <= max_width and @end() <= frame_size * 8
}

pub fn Field.max_value(self) -> u64 {
  require 1 <= @width <= max_width

  u64.max_value() >> (max_width - @width)
}

pub fn Field.read(self, bytes: [u8]) -> u64 {
  require @fits_in(bytes.size)

  claim never panics

  first = Int(@offset) / 8
  skipped = Int(@offset) % 8
  if skipped + @width <= 64 and bytes.be64(first) is some(word) {
    return (word <<% skipped) >> (64 - @width)
  }

  // The field is near the frame's end, or touches nine bytes.
  last = (@end() - 1) / 8
  used_of_last = @end() - last * 8
  var value: u64 = 0
  for byte in bytes[first..last] { value = (value <<% 8) | u64(byte) }
  ((value <<% used_of_last) | (u64(bytes[last]) >> (8 - used_of_last))) & @max_value()
}

// Stores `value` in the field, and leaves every other bit alone.
pub fn Field.write(self, edit bytes: [u8], value: u64) {
  require @fits_in(bytes.size) and value <= @max_value()

  var rest = value, end = @end()
  while end > @offset {
    at = (end - 1) / 8
    count = end - max(at * 8, Int(@offset))
    shift = (at + 1) * 8 - end
    mask = (u8(0xff) >> (8 - count)) << shift
    bytes[at] = (bytes[at] & ~mask) | ((u8.wrap(rest) <<% shift) & mask)
    rest >>= count
    end -= count
  }
}
