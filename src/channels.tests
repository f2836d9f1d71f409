test "a signed channel holds just the range of two's complement" {
  width = each(1..=64)
  channel = Channel { kind: :signed, width: u8(width) }
  highest = Int.max_value() >> (64 - width)
  expect channel.to_value(u64(highest)) == highest
  expect channel.to_value(u64(highest) + 1) == -highest - 1
  expect channel.has_room_for(highest) and channel.has_room_for(-highest - 1)
  if width < 64 {
    expect not channel.has_room_for(highest + 1) and not channel.has_room_for(-highest - 2)
  }
}

test "an unsigned channel holds just the numbers that its bits can count to" {
  width = each(1..=63)
  channel = Channel { width: u8(width) }
  highest = Int.max_value() >> (63 - width)
  expect channel.has_room_for(0) and channel.has_room_for(highest)
  expect not channel.has_room_for(-1)
  if width < 63 { expect not channel.has_room_for(highest + 1) }
}
