import ./fixtures {
  byte_of, fuel, power, small_channels, small_framing, small_slots, temperature, thrust,
}

// Returns the places that list each of a channel's turns, once for each time that they do.
fn places_for(channel: u32, slots: [Slot] = small_slots) -> List<List<Int>> {
  layout = Layout.new(small_framing, small_channels, slots)
  dependents = list_dependents(layout)
  var found = List<List<Int>>()
  for index, turn in layout.turns {
    if slots[turn.slot].channel != channel { continue }
    var places = List<Int>()
    for place, turns in dependents { places.grow_by(turns.count(each => each == index), place) }
    found.push(places)
  }

  found
}

test "a turn needs the frames with its pieces" {
  expect places_for(temperature) == [[1]]
  expect places_for(fuel) == [[2, 3]]
}

test "a turn needs the frame with its mode, and is listed there once" {
  expect places_for(power) == [[0], [0, 1], [0, 2], [0, 3]]
  expect places_for(thrust) == [[0, 1], [0, 2, 3]]
}

test "a turn needs only the mode for its own period" {
  mode_slot = Slot { ..small_slots[2], period: 2, pieces: [byte_of(1, 2)] }
  expect places_for(power, [mode_slot, small_slots[5]]) == [[0, 1], [1], [2, 3], [3]]
}
