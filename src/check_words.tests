// These use the example satellite, with its frames lengthened for a check word. Times are in
// milliseconds, unless they're passed straight to the library.

import ./encoder { Span, encode }
import ./example { example_channels, example_framing, example_slots, steady_script }
import ./framing { Frame, Framing }
import ./layouts { Layout }

fn checked_layout(check_from: u32 = 2) -> Layout {
  framing = Framing { ..example_framing, frame_size: 10, check_from }
  Layout.new(framing, example_channels, example_slots)
}

fn rehearse(layout: Layout) -> List<Frame> {
  encode(layout, Span { start: 0, cycle_count: 1 }, steady_script)
}

const sent: List<Frame> = [
  Frame { time: 0, bytes: [0xeb, 0x90, 0x00, 0x29, 0x01, 0x70, 0x80, 0x29, 0xae, 0xb7] },
  Frame { time: 640_000, bytes: [0xeb, 0x90, 0x01, 0x29, 0xf4, 0x70, 0x80, 0x29, 0xc8, 0x1f] },
  Frame { time: 1_280_000, bytes: [0xeb, 0x90, 0x02, 0x29, 0xc8, 0x70, 0x80, 0x29, 0x65, 0x24] },
  Frame { time: 1_920_000, bytes: [0xeb, 0x90, 0x03, 0x29, 0x00, 0x70, 0x80, 0x29, 0x16, 0xe3] },
]

expect crc_of("123456789") == 0x29b1

test "a rehearsal's frames end in their check words" { expect rehearse(checked_layout()) == sent }

test "a check word may cover just one byte, but not none" {
  expect checked_layout(8) fails :bad_framing(:bad_check_word)
  expect rehearse(checked_layout(7)).map(frame => copy frame.bytes[7..])
    == List<List<u8>>.filled(4, [0x29, 0x54, 0xbb])
}
