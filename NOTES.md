# Notes

## Open questions
- **What makes two frames part of the same cycle?** Counters can't say alone, since they repeat after an outage. So the caller stamps each frame with a time, and frames share a cycle only if their cycle counters match and their times put the cycle's start within half a frame of each other. Rougher stamps break a cycle into several, with gaps. Is the ground station's clock that good?
- **When does a mode take effect?** Here a mode field that's sent every n frames governs just the n frames that it's sent in, even those before it. It's never carried into later frames, since that would be a guess.
- **Who detects damaged frames?** That's taken to be the radio link's job, so a layout has no checksum. A frame with the right size and markers and a possible counter is believed.

## Rules that must always hold
1. A split value is never put together from frames of different cycles.
2. A value with a missing piece is reported as a gap, and never as a number.
3. A slot that depends on an unknown mode is never guessed.
4. A layout that gives one bit two meanings at once is refused.
5. A value that arrived whole, in a known mode, is reported once, with its own channel and time.
6. Rehearsal frames decode to the readings that they were built from.
7. A bad frame, script or time never stops the ground program.

## Other rules
- Bit 0 is the highest bit of a frame's first byte. A little-endian value is written as one piece for each byte.
- A cycle starts at the earliest time that any of its frames implies. A reading's or a gap's time is that start plus the nominal time of the slot's first bit, rounded down to a microsecond.
- A frame that comes twice counts once. If the copies differ, neither is used.
- A frame of the wrong size, or with a wrong marker or an impossible counter or time, is rejected, and the rest of its batch is decoded.
- A cycle with no usable frames has no gaps of its own. More than half a frame between two of a batch's cycles is an outage.
- A mode value that the layout doesn't list is a gap, which carries the number, and makes the mode unknown.
- Under an unknown mode, each slot that might have been sent gets a gap, even if two are for the same channel and time.
- A slot that a known mode rules out gives neither a reading nor a gap.
- If a mode changes between a value's pieces, the encoder sends those that the mode allows, and the decoder reports a gap.
- The encoder refuses a script that lacks a value that it has to send, or has one that doesn't fit, an unlisted mode, or two values for a channel in the same microsecond. So a rehearsal can't vary a channel faster than that.
- The encoder leaves unused bits at 0, and the decoder reads nothing from them.
