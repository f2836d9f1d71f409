import random

fn binary(bytes: [u8]) -> Text { bytes.map(byte => Int(byte).to_radix(2, 8)).join("") }

fn number(digits: Str) -> u64 {
  var total: u64 = 0
  for digit in digits.bytes { total = total * 2 + u64(digit - '0') }
  total
}

expect Field { offset: 4, width: 8 }.read([0xab, 0xcd]) == 0xbc

test "every field of an 11-byte frame reads and writes just its own binary digits" {
  var rng = random.new(1)
  for width in 1..=64 {
    for offset in 0..=88 - width {
      field = Field { offset: u32(offset), width: u8(width) }
      var bytes = rng.bytes(11)
      before = binary(bytes)
      expect field.read(bytes) == number(before[offset..offset + width])

      value = rng.next() >> (64 - width)
      field.write(edit bytes, value)
      after = binary(bytes)
      expect number(after[offset..offset + width]) == value
      expect after[..offset] == before[..offset]
      expect after[offset + width..] == before[offset + width..]
    }
  }
}

test "a field has 1 to 64 bits, all inside the frame" {
  expect Field { offset: 8, width: 64 }.fits_in(9)
  expect not Field { offset: 9, width: 64 }.fits_in(9)
  expect not Field { offset: 0, width: each(0, 65) }.fits_in(9)
  expect not Field { offset: u32.max_value(), width: 1 }.fits_in(9)
}
