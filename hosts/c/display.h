// Prints the example satellite's telemetry, in place of a controller's display.
#ifndef DISPLAY_H
#define DISPLAY_H

#include <inttypes.h>
#include <stdio.h>

#include "satellite.h"

static const char *const channel_names[] = {
  [CURRENT] = "current", [MODE] = "mode",   [TEMPERATURE] = "temperature",
  [FUEL] = "fuel",       [POWER] = "power", [THRUST] = "thrust",
};

static const char *const reason_names[] = {
  [decom_Reason_missing_frame] = "missing frame",
  [decom_Reason_conflicting_frames] = "conflicting frames",
  [decom_Reason_unknown_mode] = "unknown mode",
  [decom_Reason_mode_changed] = "mode changed",
  [decom_Reason_unlisted_mode] = "unlisted mode",
};

static inline double seconds(decom_Moment time) { return (double)time / 1e6; }

static inline void show_readings(decom_ReadingList readings) {
  for (size_t i = 0; i < readings.size; i++) {
    decom_Reading reading = readings.data[i];
    printf("%6.2f s  %-12s %" PRId64 "\n", seconds(reading.time), channel_names[reading.channel],
           reading.value);
  }
}

static inline void show_gaps(decom_GapList gaps) {
  for (size_t i = 0; i < gaps.size; i++) {
    decom_Gap gap = gaps.data[i];
    printf("%6.2f s  %-12s gap: %s\n", seconds(gap.time), channel_names[gap.channel],
           reason_names[gap.reason.kind]);
  }
}

static inline void show_outages(decom_OutageList outages) {
  for (size_t i = 0; i < outages.size; i++) {
    decom_Outage outage = outages.data[i];
    printf("outage from %.2f s to %.2f s\n", seconds(outage.start), seconds(outage.end));
  }
}

#endif
