# Reviews

## 2027-01-09, at b96c980
All of this went through the C library, built as README.md says. I found no wrong answer, and one case that's far too slow.

**Tried.** 21,000 random layouts matched a model of my own, in `Layout_new`, `encode`, `decode`, `is_same_cycle` and feeds. They had split values, up to three modes, 64-bit fields and times at both limits, and their frames were lost, repeated, damaged, cut short, reordered and badly stamped. Each input ended at a guard page and was unmapped after its call, and nothing crashed or leaked. Check words matched Python's `binascii.crc_hqx` for frames of 3 to 699 bytes, and some up to 300,001. I also tried the ticket's seven cases, clock drift, tied stamps, heap limits, and the times of large layouts.

### Bug: a pass takes minutes when a mode chooses among many pages
- **Input.** A frame has 132 bytes: a 16-bit frame counter, a 16-bit page number, and 64 words of 16 bits. A cycle has 256 frames in 10.24 s. The page number is a mode with period 1 that lists 0 to 255. Each word has a channel for each page, in a slot with period 1 and the condition that the mode is that page. That makes 16,385 slots, fewer than load.c has. The pass is two hours long (704 cycles, 23 MiB), frame `i` has page `i % 256`, and nothing is lost.
- **Right answer.** 11,714,560 readings, in seconds. SPEC.md has mode fields identify rotating slots, and README.md gives 2 to 5 s for 100 MiB with a layout of this size. The very same frames give as many readings in 0.5 s, and are encoded in 0.6 s, if the words have period 256 and no conditions.
- **What it did.** It gave that many readings and no gaps, but `decode` took 123 s, and `encode` 182 s. With 16, 64 and 256 pages, 1,024 frames decode in 0.03, 0.13 and 0.67 s, and a feed takes three times as long. With 510 words (1 KiB frames) and 256 pages, one cycle of 256 KiB took 1.2 s in a batch and 6.8 s in a feed, and that run peaked at 1.9 GiB.

### For the owner to decide
1. **Exact stamps can split a long cycle, if the satellite's clock is slightly off.** Take 8,192 frames of 10 ms from a satellite that's 100 ppm slow, each stamped at its first bit, with a byte in every frame and a value split between the first and the last. All of them come, but `decode` gives two cycles, 8,194 missing-frame gaps and no split value, and rejects nothing. With 256 frames, 100 ppm is harmless. README.md promised no split here, and I've corrected it. Should a cycle follow the drift?
2. **Freeing a result outside its heap aborts the process.** Call `decom_decode` inside `decom_TRY` with a `decom_Heap`, as README.md advises, and then plain `decom_drop_Decoded`: "double free or corruption". tests.c frees inside `decom_TRY`, and decom_rt.h has the rule, but README.md doesn't.
3. **Gaps that README.md or NOTES.md names,** each with the example satellite, and none with a rejection to warn of it:
   - If the check word covers from byte 3, frame 0 with its counter changed to 1 opens a false cycle, and shows the mode as a temperature of 1. A framing may leave its counters uncovered.
   - If it covers from byte 4, a second copy of frame 0 with byte 3 changed costs a batch its good copy: 8 readings and 11 gaps, in place of 15 readings.
   - With no cycle counter, a frame 3 that's stamped one cycle early joins fuel's halves from 0x1200 and 0x11FF as 0x12FF.
4. **One jump of the clock can spoil a feed's next pass.** Give a feed one frame whose stamp and `now` are a year ahead. It carries on as usual once the clock is right, but after `end_pass` it rejects every frame as late. README.md says to open a new feed if the clock is set back.
5. **Two more slow cases, on less likely input.** `Layout_new` takes 16 s for one word that rotates through 65,536 frames, and 104 s for eight. A feed takes 16 s over 100,000 cycles that have different numbers and one stamp, where a batch takes 0.02 s.

## 2027-01-09, a second review, at 386fbc7
The code hasn't changed since the review above, so its findings are still open. I looked where it didn't, again through the C library. I found no wrong value, but one case of readings in the wrong order, and another slow case.

**Tried.** Feeds with up to 8,345 cycles open matched a model of my own over 2.9 million frames. Shuffled scripts and batches of up to a million cycles, with jitter and 64-bit cycle numbers that wrap, decoded to their known values. I failed each of a heap's allocations in turn, on four threads with 96 KiB stacks, and each call stopped cleanly with nothing leaked. A feed's memory leveled off over 17 million frames, with and without a heap. Valgrind found nothing, and check words were right under it too. The library from `stet release` passed tests.c and a shorter run of the model, allocation and check word trials. The header compiles as C99, C11, C17 and C++. I also tried links of up to 200 Mbit/s, values sent a bit in each frame, 16,384 modes, and 4 million cycles in a batch.

### Bug 1: on a fast link, a channel's samples come out of order
- **Input.** A frame has 128 bytes: a 16-bit sync word, a 16-bit frame counter, and 62 words of 16 bits. All 62 carry one channel, in slots with period 1 that are listed in the order that they're sent. A cycle has 4 frames in 58 microseconds (about 70 Mbit/s). The words count from 0 to 247 through the cycle, and the frames are stamped 0, 14, 29 and 43.
- **Right answer.** The readings 0 to 247, in that order. SPEC.md has readings sent several times in a frame, and the header says that they're listed in order of time. Several share a microsecond, and a reading doesn't name its slot, so the list's order is all that says which came first. A feed that's given one frame in each call does list them in order.
- **What it did.** `decode` listed `59, 62, 60, 61, 63` and `183, 186, 184, 185, 187`, with no gap or rejection. A frame's first sample came before the last two of the frame before. Each reading's own time is right, but the caller can't put the waveform back in order. At about 190 Mbit/s (a cycle of 21 microseconds), 33 of the 248 were out of place. None were at the speeds that I tried up to 60 Mbit/s.

### Bug 2: a pass takes minutes when a mode lists many values
- **Input.** A frame has 132 bytes: a 16-bit frame counter, a 16-bit address, and 64 words of 16 bits. A cycle has 256 frames in 10.24 s. The words are a memory dump, unless the address is 0xFFFF, when they're housekeeping. So the address is a mode with period 1 that lists 0 to 65,535, and each word has two slots with period 1, one for 0 to 65,534 and one for 65,535. A condition has no shorter way to say that. The pass is two hours long (704 cycles, 23 MiB), frame `i` has address `64 * i % 65535`, and nothing is lost.
- **Right answer.** 11,714,560 readings, in seconds. README.md gives 2 to 5 s for 100 MiB and 17,277 slots, and this has 129 slots. With a mode that lists just two values, the same slots give as many readings in 0.5 s. Unlike the first review's bug, each word has only two meanings, so try both inputs after a fix.
- **What it did.** It gave that many readings and no gaps, but `decode` took 101 s, a feed 154 s, `encode` 51 s and `Layout_new` 8 s. With 4,096 values, `decode` is about 12 times as slow as with two.

### For the owner to decide
1. **A heap that's sized from README.md's figures for a feed loses the feed at the first deep fade.** It gives 10 MiB for load.c's layout, and 0.5 MiB for each open cycle. With a wait of 1 s, a limit of 11 MiB does carry a clean pass. But if only a cycle's first frame comes, the call that closes it runs out of memory at any limit up to 18 MiB, since the update counts too. README.md gives a result's size elsewhere, and doesn't say to add it.
2. **In a heap, a feed keeps most of the memory of its largest call.** After one call with 100,000 cycles of the example satellite, and `end_pass`, the heap still held 91 MiB with no cycle open. With no heap it was 45 KiB. NOTES.md's rule 11 says that memory depends on the open cycles.
3. **Gaps that README.md or NOTES.md names,** each with the example satellite, and a wait of 1 s for a feed:
   - A backlog's fate depends on how it's divided. Four whole cycles from time 0, given at now 12 s, yield all 60 readings in one call. One frame in each call yields 16 readings, 44 gaps and 12 late frames.
   - A link that goes silent for good is never reported. After one cycle, a call an hour later and then `end_pass` give no outage or gap, so the ground program needs its own alarm.
   - With no check word, a frame 0 whose mode is damaged to burning makes a feed show power's 1800 as thrust four times. A good copy is then rejected as conflicting, and the four readings stand, though the feed now knows that their mode is in doubt.
   - A rehearsal silently drops a two-second burn. A script that's burning from 3 s to 5 s is accepted, and gives the same frames as one with no burn, since the mode is only sent at 2.88 s and 5.44 s.
4. **A feed is slow when a mode is sent a bit in each frame.** Take bug 2's frames and pass, with a two-valued mode that's sent once a cycle in 32 one-bit pieces. One frame in each call takes 35 s, and a batch 1.8 s. That still keeps up with a live link.
