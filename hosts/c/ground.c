// A small ground program. It rehearses a thruster burn, loses some of the frames as a radio link
// might, and shows what a controller would see.
#include <inttypes.h>
#include <stdio.h>

#include "satellite.h"

enum { CYCLE_COUNT = 4, FRAME_COUNT = CYCLE_COUNT * 4 };

static const char *const channel_names[] = {
  [CURRENT] = "current", [MODE] = "mode",   [TEMPERATURE] = "temperature",
  [FUEL] = "fuel",       [POWER] = "power", [THRUST] = "thrust",
};

static const char *const reason_names[] = {
  [decom_Reason_missing_frame] = "missing frame",
  [decom_Reason_conflicting_frames] = "conflicting frames",
  [decom_Reason_unknown_mode] = "unknown mode",
  [decom_Reason_mode_changed] = "mode changed",
  [decom_Reason_unlisted_mode] = "unlisted mode",
};

// Times are in microseconds, and a channel keeps its value until its next reading.
static const decom_Reading script[] = {
  {.time = 0, .channel = MODE, .value = RELAYING},
  {.time = 0, .channel = CURRENT, .value = 41},
  {.time = 0, .channel = TEMPERATURE, .value = -12},
  {.time = 0, .channel = FUEL, .value = 51200},
  {.time = 0, .channel = POWER, .value = 1800},
  {.time = 2500000, .channel = MODE, .value = BURNING},
  {.time = 2500000, .channel = THRUST, .value = 220},
  {.time = 3500000, .channel = CURRENT, .value = 58},
  {.time = 6000000, .channel = TEMPERATURE, .value = 7},
  {.time = 6000000, .channel = FUEL, .value = 51150},
};

// The link loses half of the second cycle's fuel, all of the third cycle, and the last one's mode.
static bool is_lost(size_t frame) { return frame >= 7 && frame <= 12; }

static double seconds(decom_Moment time) { return (double)time / 1e6; }

static void show_cycle(const decom_Cycle *cycle) {
  printf("cycle %" PRIu64 "\n", cycle->number);
  for (size_t i = 0; i < cycle->readings.size; i++) {
    decom_Reading reading = cycle->readings.data[i];
    printf("%6.2f s  %-12s %" PRId64 "\n", seconds(reading.time), channel_names[reading.channel],
           reading.value);
  }

  for (size_t i = 0; i < cycle->gaps.size; i++) {
    decom_Gap gap = cycle->gaps.data[i];
    printf("%6.2f s  %-12s gap: %s\n", seconds(gap.time), channel_names[gap.channel],
           reason_names[gap.reason.kind]);
  }
}

static void receive(const decom_Layout *layout, decom_FrameList sent) {
  decom_Frame received[FRAME_COUNT];
  size_t count = 0;
  for (size_t i = 0; i < sent.size; i++) {
    if (!is_lost(i)) received[count++] = sent.data[i];
  }

  decom_Decoded decoded = decom_decode(layout, (decom_FrameSlice){received, count});
  for (size_t i = 0; i < decoded.cycles.size; i++) show_cycle(&decoded.cycles.data[i]);
  for (size_t i = 0; i < decoded.outages.size; i++) {
    decom_Outage outage = decoded.outages.data[i];
    printf("outage from %.2f s to %.2f s\n", seconds(outage.start), seconds(outage.end));
  }

  printf("%zu frames rejected\n", decoded.rejections.size);
  decom_drop_Decoded(&decoded);
}

int main(void) {
  decom_LayoutOrBadLayout layout = satellite_layout();
  if (layout.kind != decom_LayoutOrBadLayout_ok) {
    fprintf(stderr, "the layout was refused (decom_BadLayout %d)\n", layout.failed.kind);
    return 1;
  }

  decom_Span span = {.start = 0, .first_cycle = 0, .cycle_count = CYCLE_COUNT};
  decom_FrameListOrBadRehearsal frames =
    decom_encode(&layout.ok, &span, (decom_ReadingSlice){script, COUNT(script)});
  if (frames.kind != decom_FrameListOrBadRehearsal_ok) {
    fprintf(stderr, "the script was refused (decom_BadRehearsal %d)\n", frames.failed.kind);
    decom_drop_Layout(&layout.ok);
    return 1;
  }

  receive(&layout.ok, frames.ok);
  decom_drop_FrameList(&frames.ok);
  decom_drop_Layout(&layout.ok);
}
