# decom
decom turns a satellite's telemetry frames into timed readings. It's for a satellite that sends some readings in every frame and rotates slower ones through shared slots, so that what a byte means depends on the frame's counter and on the satellite's modes. If a value can't be known, it reports a gap, and never a guess. It can decode a batch of frames, follow a pass live, and build frames for rehearsals.

The library is written in Stet, and is called from a ground program in C, which keeps the radio link and the displays.

## Decoding frames
First describe the satellite in a layout, which has three parts.
- The *framing* gives a frame's size, a cycle's length in frames and in time, and the frame counter. It may also give a cycle counter, fixed markers such as a sync word, and a check word.
- A *channel* is something that the satellite reports. It's an unsigned number of up to 63 bits, a signed one of up to 64, or a *mode* with a list of known values. Values are raw counts.
- A *slot* carries a channel once in every `period` frames, in one or more *pieces*, which may be in different frames. Its *conditions* say which modes it's sent in. To send a channel several times in a frame, give it several slots.

Then pass `decom_decode` the frames, in any order. Stamp each with the time of its first bit, in microseconds. In this program, a frame has a counter, a temperature and half of the fuel level, and the second cycle has lost its last frame.
```c
#include <inttypes.h>
#include <stdio.h>

#include "decom.h"

enum { TEMPERATURE, FUEL };
static const char *const names[] = {"temperature", "fuel"};

int main(void) {
  decom_Framing framing = {
    .frame_size = 3,
    .frames_per_cycle = 2,
    .cycle_duration = 6000,
    .frame_counter = {.offset = 0, .width = 8},
  };
  decom_Channel channels[] = {
    [TEMPERATURE] = {.width = 8, .kind = {.kind = decom_Kind_signed}},
    [FUEL] = {.width = 16},
  };

  // Offsets count bits from the start of the frame. A value's most significant piece is first.
  decom_Piece whole[] = {{.frame = 0, .field = {.offset = 8, .width = 8}}};
  decom_Piece halves[] = {
    {.frame = 0, .field = {.offset = 16, .width = 8}},
    {.frame = 1, .field = {.offset = 16, .width = 8}},
  };
  decom_Slot slots[] = {
    {.channel = TEMPERATURE, .period = 1, .pieces = {.data = whole, .size = 1}},
    {.channel = FUEL, .period = 2, .pieces = {.data = halves, .size = 2}},
  };
  decom_LayoutOrBadLayout layout =
    decom_Layout_new(&framing, (decom_ChannelSlice){channels, 2}, (decom_SlotSlice){slots, 2});
  if (layout.kind != decom_LayoutOrBadLayout_ok) return 1;

  decom_Frame frames[] = {
    {.time = 0, .bytes = {.data = (uint8_t[]){0, 0xf4, 0xc8}, .size = 3}},
    {.time = 3000, .bytes = {.data = (uint8_t[]){1, 0xf5, 0x00}, .size = 3}},
    {.time = 6000, .bytes = {.data = (uint8_t[]){0, 0xf6, 0xc7}, .size = 3}},
  };
  decom_Decoded decoded = decom_decode(&layout.ok, (decom_FrameSlice){frames, 3});
  for (size_t i = 0; i < decoded.cycles.size; i++) {
    decom_Cycle cycle = decoded.cycles.data[i];
    for (size_t j = 0; j < cycle.readings.size; j++) {
      decom_Reading each = cycle.readings.data[j];
      printf("%s is %" PRId64 " at %" PRId64 "\n", names[each.channel], each.value, each.time);
    }
    for (size_t j = 0; j < cycle.gaps.size; j++) {
      decom_Gap each = cycle.gaps.data[j];
      printf("%s has a gap at %" PRId64 "\n", names[each.channel], each.time);
    }
  }

  decom_drop_Decoded(&decoded);
  decom_drop_Layout(&layout.ok);
}
```
Save that as first.c in this folder, and build and run it.
```sh
stet build --lib c decom.stet -o dist/c
cc -O2 -iquote dist/c first.c dist/c/libdecom.a -pthread -o dist/first
dist/first
```
```output
temperature is -12 at 1000
fuel is 51200 at 2000
temperature is -11 at 4000
temperature is -10 at 7000
fuel has a gap at 8000
temperature has a gap at 10000
```
Start your own program from [ground.c](hosts/c/ground.c), which decodes a batch, or [live.c](hosts/c/live.c), which shows a pass as its frames arrive. They're built the same way. Their layout, in [satellite.h](hosts/c/satellite.h), adds a sync word and a mode.

Slots may share bits if they're never in the same frame, or need different values of one mode. If the satellite ends each frame with a check word, set the framing's `check_from` to the first byte that it covers, as in `{.is_some = true, .value = 2}`, and damaged frames will be rejected. It has to be the usual 16-bit CRC, high byte first, with polynomial 0x1021, starting from 0xFFFF, with no reflection or final inversion.

## The calls
The header, dist/c/decom.h, documents every type and failure, and [NOTES.md](NOTES.md) has the finer rules.

| Call | What it does | Free its result with |
|-|-|-|
| `decom_Layout_new` | Checks a layout, and says which part is wrong if it's refused. | `decom_drop_Layout` |
| `decom_decode` | Gives each cycle's readings and gaps, the outages between cycles, and the rejected frames. | `decom_drop_Decoded` |
| `decom_is_same_cycle` | Says whether two frames share a cycle, so that a stream can be cut into batches between cycles. | |
| `decom_encode` | Builds whole cycles from a script of readings. A channel keeps its value until its next reading. | `decom_drop_FrameList` |
| `decom_Feed_new` | Opens a feed, with its own copy of a layout, and a wait. | `decom_drop_Feed` |
| `decom_Feed_receive` | Gives a feed any number of frames and the time now, and returns what's new. | `decom_drop_Update` |
| `decom_Feed_end_pass` | Closes all of a feed's open cycles. | `decom_drop_Update` |

A *feed* follows a pass live, and returns each reading as soon as it has all of its pieces and modes. A cycle closes once `now` is at least its start plus its duration plus the feed's wait, and only then come its gaps and any outage before it. So choose a wait that covers the link's longest delay and the error in its stamps, and call the feed on a timer too, with no frames. Threads may share a layout, but only one may use a feed at a time.

## Capping memory
Running out of memory aborts the process. But a call inside `decom_TRY` with a `decom_Heap` takes its memory from that heap, and stops with `decom_OUT_OF_MEMORY` if it would pass the heap's `limit`. All that was made in the heap is then gone, so don't use or free any of it, and start again with a zeroed heap.

Whatever was made in a heap has to be freed in that heap, since a plain `decom_drop_…` of it aborts the process or corrupts its memory. Finish with `decom_free_heap`, which also frees anything that's left. This program caps a batch. Save it in hosts/c, and build it as above.
```c
#include <stdio.h>

#include "satellite.h"

int main(void) {
  decom_LayoutOrBadLayout layout = satellite_layout();
  if (layout.kind != decom_LayoutOrBadLayout_ok) return 1;
  decom_FrameListOrBadRehearsal sent = decom_encode(
    &layout.ok, &(decom_Span){.cycle_count = 4}, (decom_ReadingSlice){burn, COUNT(burn)});
  if (sent.kind != decom_FrameListOrBadRehearsal_ok) return 1;

  decom_Heap heap = {.limit = 1 << 20};
  decom_FrameSlice frames = {sent.ok.data, sent.ok.size};
  decom_Decoded decoded;
  if (decom_TRY(&heap, decoded = decom_decode(&layout.ok, frames)) == decom_RETURNED) {
    size_t count = 0;
    for (size_t i = 0; i < decoded.cycles.size; i++) count += decoded.cycles.data[i].readings.size;
    printf("%zu readings\n", count);
    decom_TRY(&heap, decom_drop_Decoded(&decoded));  // It was made in the heap.
  } else {
    puts(decom_stopped());  // All that was in the heap has been freed.
  }

  decom_free_heap(&heap);
  decom_drop_FrameList(&sent.ok);  // These two weren't made in a heap.
  decom_drop_Layout(&layout.ok);
}
```
```output
60 readings
```
To cap a feed, make all of its calls in one heap, and free its updates and the feed itself there too. Reaching the limit loses the feed. So open it with no limit, and then set this one, in bytes:
```text
cycles = 3 + wait / cycle_duration, rounded down
limit  = heap.size + 1 MiB + cycles * (frames_per_cycle * (frame_size + 512) + pieces * 128)
```
`pieces` is how many a cycle could have in all modes together, so each slot adds its number of pieces times `frames_per_cycle / period`. The 17,277 slots that [load.c](test/c/load.c) uses have 244,992. Their feed opens at 11 MiB, and with a wait of 1 s, its limit is 103 MiB.

That's enough whichever frames are lost, and whenever the pass ends. It assumes that stamps are good, the clock isn't set back, a call brings at most one frame, each update is freed before the next call, and the heap holds nothing else.

## Limits
### Stamps and damage
- Counters repeat, so stamps are what keep cycles apart. A stamp is *good* if it's less than a quarter of a frame from when its frame was due, going by the cycle's real start and the framing's rate, rounded down to a microsecond. Nothing checks that, and drift counts too, so a satellite that's 100 ppm slow uses it all up in 2,500 frames.
- With bad stamps, a cycle may be split, a repeated frame may be reported twice, and `is_same_cycle` may pair frames that a larger batch parts. If two cycles' counters match, or there's no cycle counter, a split value may even get halves from both.
- Without a check word, the library believes any value and any possible counter, so drop damaged frames first. A check word misses about one badly garbled frame in 65,536, and says nothing of the stamp or of the bytes that it doesn't cover.

### Batches and rehearsals
- `decom_decode` remembers nothing between calls. A cycle that's cut in two gets gaps, and an outage is only listed if the batch has frames on both sides of it.
- To cut a stream, compare its frames in the order that they were sent. Pass over a frame that `is_same_cycle` fails on, and don't cut there.
- Readings can't replay a pass with its gaps, so keep its frames for that. To rebuild frames from readings, encode each cycle by itself, since in a longer span jitter can make a reading miss its slot. A cycle that lost a frame usually needs a stand-in for each channel too, a microsecond before its start, and each gap then looks like a real reading.

### Feeds
- A link that stays silent gives no outage, so the ground program needs its own alarm.
- If cycles are already due to close, feeding their frames one in each call loses most of them as late. Give such a backlog in one call.
- If the clock is set back, open a new feed. The old one goes on rejecting as late whatever is from before the last cycle that it closed.

### Memory and time
- A result takes about 32 bytes for each reading or gap. One stray frame brings a whole cycle of them, and a frame whose page is unknown gives a gap for each slot of every page. With load.c's layout and stamps that are wrongly in milliseconds, 256 KiB of frames take 1.9 GiB.
- A feed's memory depends on its open cycles. Each stray frame opens one, and a huge wait never closes any. In a heap, a feed keeps most of the memory of its largest call.
- A layout takes memory for every period of every slot, which is about 130 MiB for 64 words of 256 pages in a cycle of 256 frames.
- With load.c's layout, 100 MiB of frames take 2 to 5 s on one core to encode, decode or feed. In [modes.c](test/c/modes.c), a pass of 23 MiB takes a second or two, whether its mode chooses among 256 pages or lists 65,536 values.
- Checking one word that rotates through 65,536 slots takes about 15 s. So does feeding 100,000 differently numbered cycles with one stamp.

### The header
- Built as shown above, the header calls the claims "not proved", because `stet build` doesn't run the prover. `stet prove` proves them, and `stet release --lib c decom.stet -o dist/c` proves them and writes a header that says so.

## What's proved
The claims are about the calls that C makes, down to the bits of the caller's frames. They're in [decom.stet](decom.stet), [layouts.stet](src/layouts.stet), [feeds.stet](src/feeds.stet) and [proved.stet](proved.stet). The proofs assume that memory doesn't run out, and that Stet's standard library works as it says.
- A layout is refused just when it's malformed or could give a bit two meanings at once, and the reason is true of the part that it names.
- Each frame of a batch is either rejected for its own defect, or belongs to just one cycle. A cycle's readings come only from its own frames, and copies that differ aren't used.
- Each period of each slot gives one reading, with its own channel and time, just when all of its pieces came, its modes are known and match, and it isn't itself an unlisted mode. Otherwise it gives one gap with a true reason, unless known modes rule out all of it. A mode is known only if its own bits came for that period, and hold a listed value.
- A cycle's readings are listed in the order that their first bits were sent, and so are its gaps. An outage is listed just where more than half a frame passes between two cycles.
- `is_same_cycle` is true of two usable frames just when they'd decode as one cycle by themselves, and it never parts two that `decode` puts together.
- A feed takes or rejects each frame by the rules in NOTES.md. It gives each reading in the first call that has all that it needs, and never again in that cycle. A cycle closes just when it's due or the pass ends, its other slots then get a batch's gaps, and it's never listed again.
- A frame with the right size and markers is rejected as damaged just when its check word is wrong. It then gives no reading, opens no cycle and never conflicts with a good copy.
- If stamps are good, real cycles began a frame or more apart, and no usable frame has a damaged counter, then neither a batch nor a feed splits a real cycle or mixes two. In a batch, jitter is then never an outage, and a frame's time or more between two cycles always is.
- However a rehearsal's frames are lost, repeated or reordered, `decode` rejects none of them, and each reading has the script's value. If they all come, every value that was sent whole has a reading, and the only gaps are where a mode changed between a value's pieces.
- A script is refused if a reading doesn't fit its channel or contradicts another, or if a time is over 18,000 years from 1970. Otherwise it's accepted, as long as each channel with a slot has a value at the start. A refusal's reason is true.
- No call panics, apart from two checks at run time. A channel's `kind` that isn't one of the three aborts the process outside `decom_TRY`, and so would a feed with over 2^48 open cycles. Pointers and sizes are taken on trust.

## What's only tested
`stet test --scripts` runs the tests, including the C programs here and in test/c. Most of these are compared with a separate bit-by-bit model, on random layouts and over a link that loses, repeats, damages and reorders frames. Only tests check:
- which reason is given for a gap or a refusal, when several are true
- that a script may leave out a channel until it has to be sent, and that the encoder leaves unused bits at 0
- that the CRC, which comes from Stet's standard library, is the one described above, and catches a flipped bit or a changed byte
- that a well-stamped stream which is cut where `is_same_cycle` says decodes to the same cycles as it does whole
- that with exact stamps and no frame early, late or conflicting, an ended pass has given just what one batch would
- passing data to and from C, sharing a layout between threads, speed, a feed's memory and the rule for its heap's limit
