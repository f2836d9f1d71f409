# decom
Decodes cycles of satellite telemetry whose slots carry different readings on different frames, in batches or live, and encodes matching cycles for rehearsals. It's a Stet library for a ground program in C, which keeps the radio link and the displays.

## Try it
```sh
stet build --lib c decom.stet -o dist/c
cc -O2 -iquote dist/c hosts/c/ground.c dist/c/libdecom.a -pthread -o dist/ground
dist/ground
```
That rehearses a thruster burn over a link that loses some frames, and prints lines such as these:
```text
  1.60 s  fuel         51200
  4.16 s  fuel         gap: missing frame
  8.72 s  thrust       gap: unknown mode
outage from 5.12 s to 7.68 s
```
Start your own program from [ground.c](hosts/c/ground.c), which decodes a batch, or [live.c](hosts/c/live.c), which shows a pass as its frames arrive and is built the same way. Their layout is in [satellite.h](hosts/c/satellite.h). The header, dist/c/decom.h, documents every type and failure.

## A layout
- The **framing** gives a frame's size, a cycle's length in frames and in time, the frame counter, and any cycle counter and fixed markers, such as a sync word.
- A framing may also ask for a **check word**, which is each frame's last two bytes, high byte first, and counts in its size. `check_from` is the first byte that it covers, so `.check_from = {.is_some = true, .value = 2}` leaves out a two-byte sync word. It covers the rest up to itself, which has to be at least one byte. It's the usual 16-bit CRC: polynomial 0x1021, starting from 0xFFFF, highest bit first, with no final inversion. A zeroed `check_from`, as any C initializer that leaves it out gives, means that there's none.
- A **channel** is something that the satellite reports: an unsigned number of up to 63 bits, a signed one of up to 64, or a *mode* with a list of known values. Values are raw counts. Declare any other 64-bit word as signed, and reinterpret it in C.
- A **slot** carries a channel once in every `period` frames, in one or more **pieces**, which may be in different frames. Its **conditions** say which modes it's sent in. To send a channel several times in a frame, give it several slots.

Slots may share bits if they're never in the same frame, or need different values of one mode. A mode governs the period that it's sent in, so one that's in every frame governs that frame, and one that's sent once a cycle governs the whole cycle.

## The calls
| Call | What it does | Free its result with |
|-|-|-|
| `decom_Layout_new` | Checks a layout, and says which part is wrong if it's refused. | `decom_drop_Layout` |
| `decom_decode` | Turns frames, in any order, into each cycle's timed readings and gaps. It also lists outages between cycles, and rejected frames. | `decom_drop_Decoded` |
| `decom_encode` | Builds whole cycles from a script of readings. A channel keeps its value until its next reading. | `decom_drop_FrameList` |
| `decom_is_same_cycle` | Says whether two frames share a cycle. | |
| `decom_Feed_new` | Opens a feed, with its own copy of a layout, and a wait. A negative wait is refused. | `decom_drop_Feed` |
| `decom_Feed_receive` | Gives a feed any number of frames and the time now, and returns what's new. | `decom_drop_Update` |
| `decom_Feed_end_pass` | Closes all of a feed's open cycles. | `decom_drop_Update` |

If a result was made in a heap, free it inside `decom_TRY` with that heap, as [Capping memory](#capping-memory) shows.

- **A cycle's readings are listed in the order that their first bits were sent,** even if they share a microsecond, and so are its gaps. Slots that begin on the same bit are in the layout's order. A feed lists each call's readings and gaps that way too.
- **Stamp each frame with the time of its first bit,** in microseconds, to within a quarter of a frame less a microsecond. Counters repeat, so times are what keep cycles apart. **Drift counts as an error in the stamps,** since the library expects frames at just the framing's rate. A satellite that's 100 ppm slow drifts by a quarter of a frame in 2,500 frames.
- **If the satellite sends a check word, say so in the framing.** A frame whose check word is wrong is then rejected as `damaged`, unless its size or a marker is wrong too, and what it carried counts as missing. Nothing is repaired. Rehearsals put the right check word in every frame. Without a check word, drop damaged frames first, since the library believes any value and any possible counter.
- **A check word misses about one badly garbled frame in 65,536, and says nothing of the bytes that it doesn't cover,** or of the frame's time stamp. Damage that it misses is believed.
- **Cut a stream into batches between cycles,** using `decom_is_same_cycle` on frames in the order that they were sent. `decom_decode` remembers nothing between calls, so a cycle that's cut in two gets gaps, and an outage is only listed if the batch has frames on both sides of it. A feed needs no cutting, and lists those outages too.
- **To replay a recorded pass with its gaps, keep its frames,** and decode them again.
- **To rebuild a pass from its readings, encode each cycle by itself,** with its own start and number. In a longer span, a reading that jitter made even a microsecond late misses its slot, which repeats the value before. **A cycle's own readings are usually refused once it has lost a frame** (`no_reading`), since the encoder never makes a value up. So add a stand-in for each channel, such as its last known value, a microsecond before the cycle's start. Each gap is then sent as its channel's latest value, which looks like a real reading.
- **A result takes about 32 bytes for each reading or gap,** and even one stray frame brings a whole cycle of them. Bad stamps can make every frame a stray: with load.c's layout and stamps in milliseconds, 256 KiB of frames take 1.9 GiB. To cap that, see [Capping memory](#capping-memory).
- Running out of memory, or a channel's `kind` that isn't one of the three, aborts the process, unless the call is inside `decom_TRY`.

With 17,277 slots, [load.c](test/c/load.c) decodes 100 MiB of frames in 2 to 5 seconds on one core, depending on the machine, and encodes them in about the same. A feed that's given one frame in each call takes about 1.1 times as long. A check word adds under 1% to that work.

Pages that a known mode rules out cost little time. In [modes.c](test/c/modes.c), a two-hour pass of 23 MiB whose mode chooses among 256 pages takes about a second to encode, decode or feed. A layout still takes memory for every period of every slot, which is about 130 MiB for that one, and a frame whose page is unknown gives a gap for each slot of every page. A mode or a condition may list its values in any order, and with 65,536 of them, a pass takes two or three times as long as with two.

## A live pass
A **feed** remembers its open cycles between calls. It returns each reading as soon as it has all of its pieces and modes. A cycle **closes** once `now` is at least its start plus its duration plus the feed's **wait**, and only then come its gaps, and any outage before it. `now` and the wait are in microseconds, on the clock that stamps the frames.

- **Call it on a timer too, with no frames,** or nothing closes while the link is silent.
- **Choose a wait that covers the link's longest delay,** plus the error in its stamps. A longer one only holds up gaps and outages.
- **A feed rejects three more kinds of frame:** an `early` one is stamped after `now`, a `late` one is for a cycle that's too old to open, and a `conflicting` one differs from the first copy of that frame. After a conflict, readings from earlier calls stand, and all else that needs the frame becomes a gap.
- **A cycle starts where its first frame to arrive says,** and not its earliest, so times may differ slightly from a batch's.
- **If the clock is set back, open a new feed.** The old one goes on rejecting as late whatever is from before the last cycle that it closed, even after its pass has ended.
- **Memory depends on the open cycles,** and not on the pass's length. Each stray frame opens a cycle, and a huge wait never closes one. To cap it, see [Capping memory](#capping-memory).
- Only one thread may use a feed at a time.

## Capping memory
A call that's made inside `decom_TRY` with a `decom_Heap` takes its memory from that heap, and stops with `decom_OUT_OF_MEMORY` if it would pass the heap's `limit`.

- **Whatever was made in a heap has to be freed in that heap,** as in `decom_TRY(&heap, decom_drop_Update(&update))`. That goes for every result in the table of calls, including a feed. A plain `decom_drop_…` of it aborts the process or corrupts its memory. What was made outside the heap is freed outside it.
- **When you've finished with a heap, call `decom_free_heap`.** That also frees anything that's still in it.
- **If a call stops, all that was made in its heap is already gone,** so don't use or free any of it. Start again with a zeroed heap.

**To cap a batch,** decode it in a heap that has a limit. Save this in hosts/c, and build it as ground.c is. It prints `60 readings`.
```c
#include <stdio.h>

#include "satellite.h"

int main(void) {
  decom_LayoutOrBadLayout layout = satellite_layout();
  if (layout.kind != decom_LayoutOrBadLayout_ok) return 1;
  decom_FrameListOrBadRehearsal sent = decom_encode(
    &layout.ok, &(decom_Span){.cycle_count = 4}, (decom_ReadingSlice){burn, COUNT(burn)});
  if (sent.kind != decom_FrameListOrBadRehearsal_ok) return 1;

  decom_Heap heap = {.limit = 1 << 20};
  decom_FrameSlice frames = {sent.ok.data, sent.ok.size};
  decom_Decoded decoded;
  if (decom_TRY(&heap, decoded = decom_decode(&layout.ok, frames)) == decom_RETURNED) {
    size_t count = 0;
    for (size_t i = 0; i < decoded.cycles.size; i++) count += decoded.cycles.data[i].readings.size;
    printf("%zu readings\n", count);
    decom_TRY(&heap, decom_drop_Decoded(&decoded));  // It was made in the heap.
  } else {
    puts(decom_stopped());  // All that was in the heap has been freed.
  }

  decom_free_heap(&heap);
  decom_drop_FrameList(&sent.ok);  // These two weren't made in a heap.
  decom_drop_Layout(&layout.ok);
}
```

**To cap a feed,** make all of its calls in one heap, and free its updates and the feed itself there too. Reaching the heap's limit loses the feed, and a fade takes the most memory, since the call that closes a cycle returns all of its gaps. So open the feed with no limit, and then set this one, in bytes:
```text
cycles = 3 + wait / cycle_duration, rounded down
limit  = heap.size + 1 MiB + cycles * (frames_per_cycle * (frame_size + 512) + pieces * 128)
```
`pieces` is how many a cycle could have in all modes together, so each slot adds its number of pieces times `frames_per_cycle / period`. load.c's layout of 17,277 slots has 244,992, and its feed opens at 11 MiB. **With a wait of 1 s, its limit is 103 MiB.**

That's enough whichever frames are lost, and whenever the pass ends. It assumes that:
- Stamps are good and the clock isn't set back, so that no stray frame opens a cycle.
- A call brings at most one frame. One that brings a backlog holds all of its cycles at once.
- Each update is freed before the next call, and the heap holds nothing else.

## What's proved
These are claims about the calls that C makes, down to the bits of the caller's frames. They're in [decom.stet](decom.stet), [layouts.stet](src/layouts.stet) and [feeds.stet](src/feeds.stet), and those that take several calls are in [proved.stet](proved.stet).

**Layouts**
- No accepted layout gives a bit two meanings in any frame and any combination of modes, counting its counters, markers and check word.
- A layout is refused only if it's malformed or gives a bit two meanings, and a malformed one always is. A refusal's reason is true of the part that it names.

**Decoding**
- Each frame of a batch is either rejected, with its own defect, or belongs to just one cycle. A cycle's frames have the same cycle number, and put its start within half a frame of the earliest.
- A cycle's readings come only from the batch's frames of that cycle. Copies of a frame count once, and aren't used if they differ.
- Each period of each slot gives one reading, with its own channel and time, just when all of its pieces came, all of the modes that it depends on are known and match, and it isn't itself an unlisted mode. Otherwise it gives one gap, with a true reason, unless known modes rule out all of it.
- A cycle's readings and gaps are each in the order that they were sent: by frame, then by bit, and then by slot.
- A mode is known only if its own bits came, for that period of that cycle, and hold a listed value.
- An outage is listed just where more than half a frame passes between two of a batch's cycles.
- `is_same_cycle` is true of two usable frames just when they'd decode as one cycle in a batch of their own. It never parts two frames that `decode` puts together in any batch.

**Feeds,** in each call, whatever calls came before
- A feed is refused just when its wait is negative.
- Each frame, in its turn, is rejected for the first defect that it has, or else joins the earliest open cycle that it can, or opens one. A rejected frame changes nothing, unless it's a conflicting one.
- A cycle holds only frames that the caller gave, which have its number and put its start within half a frame of its own. Its readings and gaps come from those alone, by the rules for a batch, so no mode is guessed, and a call lists them in the order that they were sent.
- Each period of each slot gives its reading in the first call that ends with all that it needs, and then gives no other reading or gap in that cycle. The rest get a batch's gaps when the cycle closes, and no sooner.
- A cycle closes just when it's due or the pass ends. Those that close or have new readings are listed, in order, with an outage just where more than half a frame passes after the one that closed before.
- No two open cycles have one number and start within half a frame of each other, and once a cycle has closed, no such cycle is listed again.

**Check words,** taking the CRC's own arithmetic as right
- A frame is rejected as damaged just when the framing has a check word, the frame's size and markers are right, and its last two bytes aren't the CRC of those that are covered. That goes for batches, feeds and `is_same_cycle`.
- A frame whose check word is wrong gives no reading, opens no cycle and never conflicts with a good copy. A batch's cycles, readings and gaps come from its other frames alone, and a feed is left as it was by that frame.
- Each of a rehearsal's frames passes its check.

**Real cycles,** as long as they began a frame or more apart, no usable frame has a damaged counter, and the stamps are good. A stamp is good if it's less than a quarter of a frame from when its frame was due, going by the cycle's real start and the framing's rate, rounded down to a microsecond.
- `decode` and `is_same_cycle` never split a real cycle, and never mix two, even if their counters match.
- A feed's cycle can be joined by just the frames of the real cycle that opened it, and those can't open a second one. So no slot is reported twice.
- In a batch, jitter is never an outage, and a frame's time or more between two cycles always is.

Nothing checks that stamps are good, and even exact ones aren't if the satellite's clock drifts too far within a cycle. With bad stamps a cycle may be split, a repeated frame may be reported twice, and `is_same_cycle` may pair frames that a larger batch puts in different cycles. **If two cycles' counters match, or there's no cycle counter, bad stamps can also mix them,** and a split value then has halves from both.

**Rehearsals**
- However `encode`'s frames are lost, repeated or reordered, `decode` rejects none of them, and each reading has the script's value for its channel and time. That's with the stamps that `encode` gave them. A feed may still reject one as early or late.
- If a batch has them all, every cycle decodes at its own time, every value that was sent whole has a reading, and the only gaps are where a mode changed between a value's pieces.
- A script is refused if a reading doesn't fit its channel or contradicts another, or if a reading or a cycle is over 18,000 years from 1970. Otherwise it's accepted, as long as each channel with a slot has a value when the rehearsal starts. A refusal's reason is true of the reading or the time that it names.

**No call panics,** whatever its layout, frames, script, wait or times, apart from the run-time checks below. The proofs assume that memory doesn't run out, and that Stet's standard library works as it says.

## What's only tested
Most of these are compared with a separate bit-by-bit model, on random layouts with pages, markers, counters of up to 64 bits and any speed, with and without a check word. Its radio link loses, repeats, damages and reorders frames, and stamps them roughly.
- Which reason is given for a gap or a refusal, when several are true.
- That a script may leave out a channel until it has to be sent.
- That the encoder leaves unused bits at 0.
- That the CRC, which comes from Stet's standard library, is the one described above, and that it catches a flipped bit or a changed byte.
- That a well-stamped stream, in order, which is cut where `is_same_cycle` says decodes to the same cycles as it does whole.
- That with exact stamps and no frame early, late or conflicting, an ended pass has given just the readings, gaps and outages of one batch.
- Passing data to and from C, sharing a layout between threads, speed, a feed's memory, the rule for its heap's limit, and the example of freeing in a heap. The scripts in test/ build and run the C programs.

## What's checked at run time
Each channel's `kind` is checked as it comes in from C, and a bad one aborts the process outside `decom_TRY`. test/hosts.sh sees that no other argument has such a check. A feed also aborts if it would have over 2^48 open cycles, which no memory could hold. Pointers and sizes are taken on trust.
