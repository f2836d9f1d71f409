# Notes

## Open questions
None.

## Rules that must always hold
1. Neither a batch nor a feed ever joins pieces from different cycles, or guesses a mode. A slot that depends on an unknown mode gets its gap, however many pages there are.
2. A value with a missing piece is reported as a gap, and never as a number.
3. A layout that gives one bit two meanings at once is refused.
4. A value that arrived whole, in a known mode, is reported once, with its own channel and time. A damaged frame hasn't arrived, and for a feed, nor has one that's early or late.
5. A cycle's readings and gaps are listed in the order that they were sent, however fast the link is.
6. A rehearsal's frames pass their check, and decode to the values that their script gives at each slot's time.
7. A bad frame, script, time or wait is refused, and doesn't abort the call.
8. With good stamps, a feed never reports a slot twice, or as both a reading and a gap, however frames are repeated, delayed or divided among calls.
9. With exact stamps and no frame early, late or conflicting, an ended pass has given just the readings, gaps and outages of one batch of its frames.
10. A frame whose check word is wrong gives no reading, opens no cycle, and never conflicts with a good copy.
11. A feed's memory depends on its open cycles, and not on the pass's length, though in a heap it keeps most of the memory of its largest call. Fed one frame per call, load.c's layout takes at most three times as long as in batches.
12. A feed whose heap has the limit from README.md's rule doesn't run out of memory, whichever frames are lost.
13. A pass whose mode chooses among 256 pages takes at most ten times as long to encode, decode or feed as one whose words rotate by the frame counter.
14. A pass whose mode lists 65,536 values, in any order, takes at most five times as long as one with two. Its layout is checked in a second or two.

## Other rules
### Layouts
- Bit 0 is the highest bit of a frame's first byte. A little-endian value is written as one piece for each byte, and an unsigned 64-bit one is declared as signed.
- A mode that depends on another, or that's sent in several slots, is refused. A mode or a condition may list its values in any order.
- A check word counts in the frame's size, and one that would cover no bytes is refused. So is a counter, a marker or a piece that's on the check word, with the same reason as one that's outside the frame.

### Decoding
- A frame is rejected for the first of these that it has: the wrong size, a wrong marker, a wrong check word, an impossible counter and an impossible time. Nothing is repaired, and the rest of its batch is decoded.
- A frame that comes twice counts once. Copies that both pass their check still conflict if they differ, even in a byte that it doesn't cover.
- In a batch, a cycle starts at the earliest time that any of its frames implies, and has the frames with its number that imply a start at most half a frame later. A cycle with no usable frames has no gaps of its own.
- A reading's or a gap's time is its cycle's start plus the nominal time of the slot's first bit, rounded down to a microsecond. Slots that begin on the same bit are listed in the layout's order.
- A mode governs all of the period that it's sent in, even the frames before it, and is never carried into a later one.
- A mode value that the layout doesn't list is a gap, which carries the number, and makes the mode unknown.
- Under an unknown mode, two slots get a gap each, even if they're for the same channel and time.
- The decoder reads no value from unused bits, but a check word covers them like any others.

### Feeds
- A negative wait is refused. Any `now` is allowed, and each call goes by its own, so an earlier one reopens nothing.
- A call takes all of its frames, in order, and then closes the cycles that are due. So a frame that's contradicted in the call that brought it gives no reading. Cycles close, and are listed, by start and then number.
- A frame joins the open cycle that has its number and a start within half a frame of the one that it implies, or the earlier if two do. Otherwise it opens a cycle, whose start never moves, so times may differ slightly from a batch's.
- After a batch's defects, a frame is checked for being early (stamped after `now`), late (it joins no open cycle, and implies a start at most half a frame after that of the last to close) and conflicting (it differs from the first copy in its open cycle). An early or late frame changes nothing.
- After a conflict, readings from earlier calls stand, and all else that needs the frame is a gap. So if the frame had a mode, a slot that it had ruled out gets an unknown-mode gap, even beside another slot's reading for the same channel and time.
- A copy that's the same as the first is never rejected as conflicting, and doesn't undo a conflict.
- A feed can still be used after its pass has ended, and remembers the last cycle to close.

### Rehearsals
- If the modes allow only some of a value's pieces, the encoder sends those, and the decoder reports a gap. The modes of frames between the pieces don't count.
- The encoder silently leaves out a reading that's replaced before its channel's next slot, or whose channel isn't sent again in the span.
- The encoder refuses a script that lacks a value that it has to send, or has an unlisted mode, or two values for a channel in the same microsecond. So a rehearsal can't vary a channel faster than that.
