# decom
Decodes cycles of satellite telemetry whose slots carry different readings on different frames, and encodes matching cycles for rehearsals. It's a Stet library for a ground program in C, which keeps the radio link and the displays.

## Try it
```sh
stet build --lib c decom.stet -o dist/c
cc -O2 -iquote dist/c hosts/c/ground.c dist/c/libdecom.a -pthread -o dist/ground
dist/ground
```
That rehearses a thruster burn over a link that loses some frames, and prints lines such as these:
```text
  1.60 s  fuel         51200
  4.16 s  fuel         gap: missing frame
  8.72 s  thrust       gap: unknown mode
outage from 5.12 s to 7.68 s
```
Start your own program from [ground.c](hosts/c/ground.c) and its layout, [satellite.h](hosts/c/satellite.h). The header, dist/c/decom.h, documents every type and failure.

## A layout
- The **framing** gives a frame's size, a cycle's length in frames and in time, the frame counter, and any cycle counter and fixed markers, such as a sync word.
- A **channel** is something that the satellite reports: an unsigned number of up to 63 bits, a signed one of up to 64, or a *mode* with a list of known values. Values are raw counts. Declare any other 64-bit word as signed, and reinterpret it in C.
- A **slot** carries a channel once in every `period` frames, in one or more **pieces**, which may be in different frames. Its **conditions** say which modes it's sent in. To send a channel several times in a frame, give it several slots.

Slots may share bits if they're never in the same frame, or need different values of one mode. A mode governs the period that it's sent in, so one that's in every frame governs that frame, and one that's sent once a cycle governs the whole cycle.

## The calls
| Call | What it does | Free its result with |
|-|-|-|
| `decom_Layout_new` | Checks a layout, and says which part is wrong if it's refused. | `decom_drop_Layout` |
| `decom_decode` | Turns frames, in any order, into each cycle's timed readings and gaps. It also lists outages between cycles, and rejected frames. | `decom_drop_Decoded` |
| `decom_encode` | Builds whole cycles from a script of readings. A channel keeps its value until its next reading. | `decom_drop_FrameList` |
| `decom_is_same_cycle` | Says whether two frames share a cycle. | |

- **Stamp each frame with the time of its first bit,** in microseconds, to within a quarter of a frame. Counters repeat, so times are what keep cycles apart.
- **Drop damaged frames first.** The library has no checksum, and believes a possible counter.
- **Cut a stream into batches between cycles,** using `decom_is_same_cycle`. Nothing is remembered between calls, so a cycle that's cut in two gets gaps, and an outage is only listed if the batch has frames on both sides of it.
- **A result takes about 32 bytes for each reading or gap,** and even one stray frame brings a whole cycle of them, so size your batches to suit.
- Running out of memory, an invalid `kind` or a time over 18,000 years from 1970 aborts the process, unless the call is inside `decom_TRY`.

With 17,277 slots, [load.c](hosts/c/load.c) decodes 100 MiB of frames in about 2 seconds on one core, and encodes them in about the same.

## What's proved
- **No accepted layout gives a bit two meanings** in any frame and any combination of modes, counting its counters and markers.
- **Each reading comes from the frames of one cycle.** They have the same cycle number, and put the cycle's start within half a frame of each other. With time stamps as good as those above, frames of cycles that really began a frame or more apart never pass that test, even if their counters match.
- **A slot gives a value just when** all of its pieces came, all of the modes that it depends on are known and match, and it isn't itself an unlisted mode. A mode is known only if its own bits came, for that period of that cycle, and hold a listed value. Otherwise the slot is unavailable, unless known modes rule out all of it.

## What's only tested
The proofs take the reading of counters and bits as given. So these are tested, mostly against a separate bit-by-bit model on random layouts:
- The numbers and times themselves, and the reasons for gaps, outages and rejections.
- That every usable frame is used, and that each value and gap is in the result once.
- That sound layouts are accepted, and malformed ones are refused.
- All of the encoder, including that its frames decode to their script.

Indexes and arithmetic that rely on a layout having been checked are checked again at run time. test/hosts.sh builds and runs the C programs.
