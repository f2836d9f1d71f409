import ./channels { Piece }
import ./fixtures { burning, byte_of, in_mode, mode, relaying, small_framing, small_slots }

fn slot_at(offset: u32, width: u8) -> Slot {
  Slot { channel: 0, pieces: [Piece { frame: 0, field: Field { offset, width } }] }
}

fn clash(a: Slot, b: Slot) -> Bool { find_overlap(small_framing, [a, b]) is not none }

fn clash_when(these: List<Condition>, those: List<Condition>) -> Bool {
  clash(Slot { ..slot_at(8, 8), conditions: these }, Slot { ..slot_at(8, 8), conditions: those })
}

expect find_overlap(small_framing, small_slots) is none

test "neighbors may touch, but not share a bit" {
  expect not clash(slot_at(16, 8), slot_at(8, 8))
  expect find_overlap(small_framing, [slot_at(15, 8), slot_at(8, 8)]) == Overlap {
    first: :piece(PieceId { slot: 1, piece: 0 }),
    second: :piece(PieceId { slot: 0, piece: 0 }),
    bit: 15,
  }
}

test "counters and markers keep their bits to themselves" {
  expect find_overlap(small_framing, [slot_at(0, 1)])?.first == :cycle_counter
  expect find_overlap(small_framing, [slot_at(7, 1)])?.first == :frame_counter
  expect find_overlap(small_framing, [slot_at(47, 1)])?.first == :marker(0)

  one_counter = Framing { ..small_framing, cycle_counter: small_framing.frame_counter }
  expect find_overlap(one_counter, [])?.bit == 4
}

test "a slot's own pieces can't share a bit" {
  doubled = Slot { channel: 0, pieces: [byte_of(0, 1), byte_of(0, 1)] }
  expect find_overlap(small_framing, [doubled])?.bit == 8
}

test "rotating slots clash just when some frame has both" {
  a = u32(each(1..=6))
  b = u32(each(1..=6))
  for a_frame in 0..a {
    for b_frame in 0..b {
      meet = List.filled_by(60, i => i).any(frame => frame % a == a_frame and frame % b == b_frame)
      first = Slot { channel: 0, period: a, pieces: [byte_of(a_frame, 1)] }
      second = Slot { channel: 0, period: b, pieces: [byte_of(b_frame, 1)] }
      expect clash(first, second) == meet
    }
  }
}

test "slots may share bits only if they need different values of one mode" {
  other_mode = Condition { mode: 9, values: [burning] }
  expect not clash_when([in_mode(relaying)], [in_mode(burning)])
  expect not clash_when([other_mode, in_mode(relaying)], [in_mode(burning), other_mode])
  expect clash_when([in_mode(relaying)], [])
  expect clash_when([in_mode(relaying)], [other_mode])
  expect clash_when([in_mode(relaying)], [Condition { mode, values: [burning, relaying] }])
}
