# Reviews

## 2027-01-09, at b96c980
All of this went through the C library, built as README.md says. I found no wrong answer, and one case that's far too slow.

**Tried.** 21,000 random layouts matched a model of my own, in `Layout_new`, `encode`, `decode`, `is_same_cycle` and feeds. They had split values, up to three modes, 64-bit fields and times at both limits, and their frames were lost, repeated, damaged, cut short, reordered and badly stamped. Each input ended at a guard page and was unmapped after its call, and nothing crashed or leaked. Check words matched Python's `binascii.crc_hqx` for frames of 3 to 699 bytes, and some up to 300,001. I also tried the ticket's seven cases, clock drift, tied stamps, heap limits, and the times of large layouts.

### Bug: a pass takes minutes when a mode chooses among many pages
- **Input.** A frame has 132 bytes: a 16-bit frame counter, a 16-bit page number, and 64 words of 16 bits. A cycle has 256 frames in 10.24 s. The page number is a mode with period 1 that lists 0 to 255. Each word has a channel for each page, in a slot with period 1 and the condition that the mode is that page. That makes 16,385 slots, fewer than load.c has. The pass is two hours long (704 cycles, 23 MiB), frame `i` has page `i % 256`, and nothing is lost.
- **Right answer.** 11,714,560 readings, in seconds. SPEC.md has mode fields identify rotating slots, and README.md gives 2 to 5 s for 100 MiB with a layout of this size. The very same frames give as many readings in 0.5 s, and are encoded in 0.6 s, if the words have period 256 and no conditions.
- **What it did.** It gave that many readings and no gaps, but `decode` took 123 s, and `encode` 182 s. With 16, 64 and 256 pages, 1,024 frames decode in 0.03, 0.13 and 0.67 s, and a feed takes three times as long. With 510 words (1 KiB frames) and 256 pages, one cycle of 256 KiB took 1.2 s in a batch and 6.8 s in a feed, and that run peaked at 1.9 GiB.

### For the owner to decide
1. **Exact stamps can split a long cycle, if the satellite's clock is slightly off.** Take 8,192 frames of 10 ms from a satellite that's 100 ppm slow, each stamped at its first bit, with a byte in every frame and a value split between the first and the last. All of them come, but `decode` gives two cycles, 8,194 missing-frame gaps and no split value, and rejects nothing. With 256 frames, 100 ppm is harmless. README.md promised no split here, and I've corrected it. Should a cycle follow the drift?
2. **Freeing a result outside its heap aborts the process.** Call `decom_decode` inside `decom_TRY` with a `decom_Heap`, as README.md advises, and then plain `decom_drop_Decoded`: "double free or corruption". tests.c frees inside `decom_TRY`, and decom_rt.h has the rule, but README.md doesn't.
3. **Gaps that README.md or NOTES.md names,** each with the example satellite, and none with a rejection to warn of it:
   - If the check word covers from byte 3, frame 0 with its counter changed to 1 opens a false cycle, and shows the mode as a temperature of 1. A framing may leave its counters uncovered.
   - If it covers from byte 4, a second copy of frame 0 with byte 3 changed costs a batch its good copy: 8 readings and 11 gaps, in place of 15 readings.
   - With no cycle counter, a frame 3 that's stamped one cycle early joins fuel's halves from 0x1200 and 0x11FF as 0x12FF.
4. **One jump of the clock can spoil a feed's next pass.** Give a feed one frame whose stamp and `now` are a year ahead. It carries on as usual once the clock is right, but after `end_pass` it rejects every frame as late. README.md says to open a new feed if the clock is set back.
5. **Two more slow cases, on less likely input.** `Layout_new` takes 16 s for one word that rotates through 65,536 frames, and 104 s for eight. A feed takes 16 s over 100,000 cycles that have different numbers and one stamp, where a batch takes 0.02 s.
