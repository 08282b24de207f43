// Sends a long voyage through the library in several awkward ways, and checks and times each.
#include <stdio.h>
#include <stdlib.h>
#include <time.h>
#include "coldhold.h"

enum { START = 1800000000, MINUTE = 60, DAY = 86400 };
enum { PROBES = 8, OPTIONS = 3, DAYS = 40, MINUTES = DAYS * 24 * 60 + 1, READINGS = PROBES * MINUTES };

static coldhold_Reading readings[READINGS];

static int forward(int step) { return step; }
static int backward(int step) { return MINUTES - 1 - step; }
static int shuffled(int step) { return (int)(step * 7919LL % MINUTES); }

// Passes the posts around at even intervals. The last probe is the first spare.
static coldhold_Handover rotation(int i, int handovers) {
  int64_t at = START + (i + 1LL) * DAYS * DAY / (handovers + 1);
  return (coldhold_Handover){.old_probe = i % PROBES, .new_probe = (i + PROBES - 1) % PROBES, .at = at};
}

static void rotate(coldhold_Tracker *tracker, int handovers) {
  for (int i = 0; i < handovers; i++) {
    coldhold_Handover next = rotation(i, handovers);
    coldhold_EventListOrBadHandover recorded =
      coldhold_Tracker_hand_over(tracker, next.old_probe, next.new_probe, next.at);
    if (recorded.kind != coldhold_EventListOrBadHandover_ok) exit(1);
    coldhold_drop_EventList(&recorded.ok);
  }
}

// Cancels them all, latest first. Every probe has all its readings, so no hold changes.
static void unwind(coldhold_Tracker *tracker, int handovers) {
  for (int i = handovers - 1; i >= 0; i--) {
    coldhold_Handover last = rotation(i, handovers);
    coldhold_EventListOrBadCancellation cancelled =
      coldhold_Tracker_cancel_handover(tracker, last.old_probe, last.new_probe, last.at);
    if (cancelled.kind != coldhold_EventListOrBadCancellation_ok || cancelled.ok.size > 0) exit(1);
    coldhold_drop_EventList(&cancelled.ok);
  }
}

// When it hovers, every other minute is over the first option's limit. Any handovers are recorded
// before the readings, and repeated after them. They're cancelled once the holds have been checked.
static void run(const char *name, int (*minute_at)(int), size_t batch_size, bool hovers, int max_gap,
                int handovers, size_t expected_holds) {
  coldhold_Probe probes[PROBES];
  coldhold_Option options[OPTIONS];
  for (int i = 0; i < PROBES; i++) probes[i] = (coldhold_Probe){.id = i, .offset = 0, .is_required = true};
  probes[PROBES - 1].is_required = handovers == 0;
  for (int i = 0; i < OPTIONS; i++) {
    options[i] = (coldhold_Option){.id = i, .limit = 1000 * (i + 1), .duration = (14 + 2 * i) * DAY, .max_gap = max_gap};
  }
  for (int i = 0; i < READINGS; i++) {
    int minute = minute_at(i / PROBES);
    int32_t temperature = hovers && minute % 2 ? 1001 : 999;
    readings[i] = (coldhold_Reading){.probe = i % PROBES, .at = START + minute * MINUTE, .temperature = temperature};
  }

  clock_t began = clock();
  coldhold_TrackerOrBadPlan made =
    coldhold_Tracker_new(START, (coldhold_ProbeSlice){probes, PROBES}, (coldhold_OptionSlice){options, OPTIONS});
  if (made.kind != coldhold_TrackerOrBadPlan_ok) exit(1);
  rotate(&made.ok, handovers);
  for (size_t sent = 0; sent < READINGS; sent += batch_size) {
    coldhold_Update update = coldhold_Tracker_add(&made.ok, (coldhold_ReadingSlice){readings + sent, batch_size});
    if (update.refused.size > 0) exit(1);
    coldhold_drop_Update(&update);
  }
  rotate(&made.ok, handovers);

  size_t whole_voyage_holds = 0;
  for (int i = 0; i < OPTIONS; i++) {
    coldhold_HoldListOrNone holds = coldhold_Tracker_holds(&made.ok, i);
    for (size_t j = 0; j < holds.value.size; j++) {
      if (holds.value.data[j].start != START || holds.value.data[j].end != START + DAYS * DAY) exit(1);
      whole_voyage_holds++;
    }
    coldhold_drop_HoldListOrNone(&holds);
  }
  unwind(&made.ok, handovers);
  coldhold_drop_Tracker(&made.ok);

  printf("%s: %d readings in %.2f s\n", name, READINGS, (double)(clock() - began) / CLOCKS_PER_SEC);
  fflush(stdout);
  if (whole_voyage_holds != expected_holds) exit(1);
}

int main(void) {
  run("live, singly", forward, 1, false, 3600, 0, 3);
  run("one batch, newest first", backward, READINGS, false, 3600, 0, 3);
  run("live, hovering at a limit", forward, PROBES, true, 3600, 0, 2);
  run("by the minute, newest first", backward, PROBES, false, 3600, 0, 3);
  run("by the minute, shuffled", shuffled, PROBES, false, 3600, 0, 3);
  run("live, with a gap after every reading", forward, PROBES, false, MINUTE - 1, 0, 0);
  run("live, with a handover every day", forward, PROBES, false, 3600, DAYS, 3);
  run("a restart, with a handover every day", shuffled, READINGS, false, 3600, DAYS, 3);
}
