// Why an overlap that's found is real. This builds a frame and modes in which both parts are sent.

part of overlap

// The occupant says just where and when its part is sent.
spec fn Occupant.is_from(self, framing: Framing, slots: [Slot]) -> Bool {
  is_always_sent = @period == 1 and @frame == 0 and @conditions.is_empty()
  match @part {
    :frame_counter => is_always_sent and framing.frame_counter == @field
    :cycle_counter => is_always_sent and framing.cycle_counter == @field
    :marker(index) => is_always_sent and framing.markers.get(index)?.field == @field
    :piece(id) => slots.get(id.slot) is some(slot)
      and slot.pieces.get(id.piece) is some(piece)
      and piece.field == @field
      and piece.frame == @frame
      and slot.period == @period
      and slot.conditions == @conditions
  }
}

spec fn have_same_values(a: Condition, b: Condition) -> Bool {
  (every value in a.values { b.values.has(value) })
    and every value in b.values { a.values.has(value) }
}

spec fn Occupant.has_value_sets(self) -> Bool {
  @value_sets.size == @conditions.size
    and every index, condition in @conditions { @value_sets[index].is_of(condition.values) }
}

spec fn has_no_part_twice(occupants: [Occupant]) -> Bool {
  every i in 0..occupants.size, j in 0..occupants.size {
    i == j or occupants[i].part != occupants[j].part
  }
}

// This is what `sweep` finds.
spec fn clash_at(a: Occupant, b: Occupant, found: Overlap) -> Bool {
  found == Overlap { first: a.part, second: b.part, bit: b.field.offset }
    and a.field.offset <= b.field.offset < a.field.offset + a.field.width
    and a.period > 0
    and b.period > 0
    and share_a_frame(a, b)
    and have_common_values(a.conditions, b.conditions)
}

spec fn have_common_values(these: [Condition], those: [Condition]) -> Bool {
  every a in these, b in those {
    a.mode != b.mode or any value in a.values { b.values.has(value) }
  }
}

proof fn clash_is_real(framing: Framing, slots: [Slot], occupants: [Occupant], overlap: Overlap?) {
  require has_no_part_twice(occupants)
  require every occupant in occupants { occupant.is_from(framing, slots) }
  require if overlap is some(found) {
    any i in 0..occupants.size, j in i + 1..occupants.size {
      clash_at(occupants[i], occupants[j], found)
    }
  }

  claim if overlap is some(found) and are_all_sent(framing, slots) { found.is_real(framing, slots) }

  if overlap is some(found) and are_all_sent(framing, slots) {
    prove every i in 0..occupants.size, j in i + 1..occupants.size {
      if clash_at(occupants[i], occupants[j], found) { found.is_real(framing, slots) }
    } by {
      pair_meets(framing, slots, occupants[i], occupants[j], found)
    }
  }
}

proof fn pair_meets(framing: Framing, slots: [Slot], a: Occupant, b: Occupant, found: Overlap) {
  require are_all_sent(framing, slots), a.is_from(framing, slots), b.is_from(framing, slots)
  require a.part != b.part, clash_at(a, b, found)

  claim found.is_real(framing, slots)

  spec frame = common_frame(a.frame, a.period, b.frame, b.period, framing.frames_per_cycle)
  frames_meet(
    a.frame,
    a.period,
    b.frame,
    b.period,
    Int(a.period).gcd(b.period),
    framing.frames_per_cycle,
  )
  spec modes = range_list(0, 1 << 32).map(mode => common_value(a.conditions, b.conditions, mode))
  spec situation = Situation { frame: u32(frame), bit: found.bit, modes }
  values_meet(a.conditions, b.conditions)
  prove a.occupies(situation) and b.occupies(situation)
}

// A value for the mode that suits both lists, if there is one.
spec fn common_value(these: [Condition], those: [Condition], mode: Int) -> Int {
  opaque
  ours = these.first_where(each => each.mode == mode)
  theirs = those.first_where(each => each.mode == mode)
  if ours is some(a) and theirs is some(b) {
    return a.values.first_where(value => b.values.has(value)) else 0
  }

  only = (ours else theirs) else return 0
  only.values.first() else 0
}

proof fn values_meet(these: [Condition], those: [Condition]) {
  require can_be_met(these), can_be_met(those), have_common_values(these, those)

  claim every a in these { a.values.has(common_value(these, those, a.mode)) }
  claim every b in those { b.values.has(common_value(these, those, b.mode)) }
}

// A common divisor of p and q that's `x * p + y * q`.
spec data Bezout { divisor: Int, x: Int, y: Int }

spec fn bezout(p: Int, q: Int) -> Bezout {
  decreases max(q, 0)

  claim if p > 0 and q >= 0 {
    result.divisor > 0
      and result.divisor == result.x * p + result.y * q
      and p % result.divisor == 0
      and q % result.divisor == 0
  }

  if p <= 0 or q <= 0 { return Bezout { divisor: p, x: 1, y: 0 } }
  inner = bezout(q, p % q)
  Bezout { divisor: inner.divisor, x: inner.y, y: inner.x - p / q * inner.y }
}

// A frame of the cycle that's frame `a` of a period of `p`, and frame `b` of a period of `q`.
spec fn common_frame(a: Int, p: Int, b: Int, q: Int, cycle: Int) -> Int {
  opaque
  euclid = bezout(p, q)
  if euclid.divisor <= 0 or cycle <= 0 { return 0 }
  (a + (b - a) / euclid.divisor * euclid.x * p).floor_mod(cycle)
}

proof fn frames_meet(a: Int, p: Int, b: Int, q: Int, step: Int, cycle: Int) {
  require 0 <= a < p, 0 <= b < q, cycle > 0, cycle % p == 0, cycle % q == 0
  require step > 0, step % bezout(p, q).divisor == 0, a % step == b % step

  spec frame = common_frame(a, p, b, q, cycle)
  claim 0 <= frame < cycle and frame % p == a and frame % q == b

  spec euclid = bezout(p, q)
  spec times = (b - a) / euclid.divisor
  prove b - a == (b / step - a / step) * (step / euclid.divisor) * euclid.divisor
  prove b - a == times * euclid.divisor

  // So whole periods of p from `a` lead to the same frame as whole periods of q from `b`.
  prove a + times * euclid.x * p == b - times * euclid.y * q
}
