# Notes

## Open questions
- **What makes two frames part of the same cycle?** Counters can't say alone, since they repeat after an outage. So the caller stamps each frame with a time, and frames share a cycle only if their cycle counters match and their times put the cycle's start within half a frame of each other. Rougher stamps break a cycle into several, with gaps. Is the ground station's clock that good?
- **When does a mode take effect?** Here a mode field that's sent every n frames governs just the n frames that it's sent in, even those before it. It's never carried into later frames, since that would be a guess.
- **Who detects damaged frames?** That's taken to be the radio link's job, so a layout has no checksum. A frame with the right size and markers and a possible counter is believed.

## Rules that must always hold
1. A split value is never put together from frames of different cycles.
2. A value with a missing piece is reported as a gap, and never as a number.
3. A slot that depends on an unknown mode is never guessed.
4. A layout that gives one bit two meanings at once is refused.
5. A value that arrived whole, in a known mode, is reported once, with its own channel and time.
6. Rehearsal frames decode to the readings that they were built from.
