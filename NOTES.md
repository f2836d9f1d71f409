# Notes

## Open questions
- **What makes two frames part of the same cycle?** Counters can't say alone, since they repeat after an outage. So the caller stamps each frame with a time, and frames share a cycle only if their cycle counters match and their times put the cycle's start within half a frame of each other. Rougher stamps break a cycle into several, with gaps. Without a cycle counter, a stamp that's about a cycle off joins halves of two values into a wrong number, and nothing can tell. Is the ground station's clock that good, or should a layout with split values have to have a cycle counter?
- **When does a mode take effect?** Here a mode field that's sent every n frames governs just the n frames that it's sent in, even those before it. It's never carried into later frames, since that would be a guess.
- **Who detects damaged frames?** That's taken to be the radio link's job, so a layout has no checksum. A frame with the right size and markers and a possible counter is believed.
- **Should a batch's result have a limit?** Each stray frame brings a whole cycle of gaps, so stamps in the wrong unit can use up memory, which aborts the ground program unless it sets a heap limit. The alternative is one gap for each run of missing frames, which wouldn't name the channels.
- **Who reports cycles that are lost between batches?** Here the ground program has to, by comparing their cycles' starts. The alternative is to pass `decode` the last cycle's start.
- **Should a rehearsal send a reading that's slightly late?** Here a slot has its channel's latest reading, so a recorded pass has to be replayed a cycle at a time. The alternative is to take the nearest reading, which would send some values early.
- **Can a mode depend on another, or be sent in several slots?** Both are refused here, since two slots could disagree and a mode could depend on itself.

## Rules that must always hold
1. A split value is never put together from frames of different cycles.
2. A value with a missing piece is reported as a gap, and never as a number.
3. A slot that depends on an unknown mode is never guessed.
4. A layout that gives one bit two meanings at once is refused.
5. A value that arrived whole, in a known mode, is reported once, with its own channel and time.
6. Rehearsal frames decode to the values that their script gives at each slot's time.
7. A bad frame, script or time is refused, and doesn't abort the call.

## Other rules
- Bit 0 is the highest bit of a frame's first byte. A little-endian value is written as one piece for each byte.
- A cycle starts at the earliest time that any of its frames implies. A reading's or a gap's time is that start plus the nominal time of the slot's first bit, rounded down to a microsecond.
- A frame that comes twice counts once. If the copies differ, neither is used.
- A frame of the wrong size, or with a wrong marker or an impossible counter or time, is rejected, and the rest of its batch is decoded.
- A cycle with no usable frames has no gaps of its own. More than half a frame between two of a batch's cycles is an outage.
- A mode value that the layout doesn't list is a gap, which carries the number, and makes the mode unknown.
- Under an unknown mode, each slot that might have been sent gets a gap, even if two are for the same channel and time.
- A slot that a known mode rules out gives neither a reading nor a gap.
- If the modes allow only some of a value's pieces, the encoder sends those, and the decoder reports a gap. The modes of frames between the pieces don't count.
- The encoder silently leaves out a reading that's replaced before its channel's next slot, or whose channel isn't sent again in the span.
- The encoder refuses a script that lacks a value that it has to send, or has one that doesn't fit, an unlisted mode, or two values for a channel in the same microsecond. So a rehearsal can't vary a channel faster than that.
- The encoder leaves unused bits at 0, and the decoder reads nothing from them.
