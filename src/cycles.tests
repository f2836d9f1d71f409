import ./fixtures { nth_frame, small_framing }
import ./framing { Frame }

// Draws each cycle as a word, with # for a frame, . for a missing one and ! for a conflict.
fn draw(frames: [Frame], framing: Framing = small_framing) -> Text {
  var located = List<LocatedFrame>()
  for frame in frames {
    located.push(LocatedFrame { position: framing.locate(frame), bytes: frame.bytes })
  }

  gather_cycles(framing, located).map(cycle => cycle.arrivals.map(symbol).join("")).join(" ")
}

table symbol(arrival: Arrival) -> Text {
  :missing     => "."
  :received(_) => "#"
  :conflicting => "!"
}

fn late_frame(count: Int, delay: Duration) -> Frame {
  frame = nth_frame(count)
  Frame { ..frame, time: frame.time + delay.micros() }
}

expect draw([]) == ""

test "frames may come in any order, even across the cycle counter's wrap" {
  expect draw([65, 60, 63, 64, 61, 62].map(count => nth_frame(count))) == "#### ##.."
}

test "an outage that the counters can't show still separates cycles" {
  expect draw([0, 1, 66, 67].map(count => nth_frame(count))) == "##.. ..##"

  uncounted = Framing { ..small_framing, cycle_counter: none }
  expect draw([0, 1, 6, 7].map(count => nth_frame(count)), uncounted) == "##.. ..##"
}

test "cycle counters that differ separate frames whose times agree" {
  expect draw([nth_frame(0), late_frame(5, -192ms), nth_frame(2)]) == "#.#. .#.."
}

test "a counter that restarts begins a new cycle" {
  expect draw([nth_frame(0), late_frame(1, 48ms), late_frame(2, 48ms)]) == "#... .##."
}

test "jitter is tolerated, but doesn't add up" {
  expect draw([late_frame(0, 24ms), nth_frame(1), late_frame(2, 5ms)]) == "###."
  expect draw([nth_frame(0), late_frame(1, 20ms), late_frame(2, 40ms)]) == "##.. ..#."
}

test "a repeated frame is harmless, unless the copies differ" {
  expect draw([nth_frame(1), late_frame(1, 3ms)]) == ".#.."
  expect draw([nth_frame(1), nth_frame(1, [9, 0, 0, 0]), nth_frame(1)]) == ".!.."
}
