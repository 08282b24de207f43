// Sends a long voyage through the library in several awkward ways, and checks and times each.
#include <time.h>
#include "coldhold.h"
#include "expect.h"

enum { START = 1800000000, MINUTE = 60, HOUR = 3600, DAY = 86400 };
enum { PROBES = 8, OPTIONS = 3, DAYS = 40, MINUTES = DAYS * 24 * 60 + 1, READINGS = PROBES * MINUTES };

static coldhold_Reading readings[READINGS];

static int forward(int step) { return step; }
static int backward(int step) { return MINUTES - 1 - step; }
static int shuffled(int step) { return (int)(step * 7919LL % MINUTES); }

// Passes the posts around at even intervals. The last probe is the first spare.
static coldhold_Handover rotation(int i, int handovers) {
  int64_t at = START + (i + 1LL) * DAYS * DAY / (handovers + 1);
  return (coldhold_Handover){.old_probe = i % PROBES, .new_probe = (i + PROBES - 1) % PROBES, .at = at};
}

static void rotate(coldhold_Tracker *tracker, int handovers) {
  for (int i = 0; i < handovers; i++) {
    coldhold_Handover next = rotation(i, handovers);
    coldhold_EventListOrBadHandover recorded =
      coldhold_Tracker_hand_over(tracker, next.old_probe, next.new_probe, next.at);
    EXPECT(recorded.kind == coldhold_EventListOrBadHandover_ok);
    coldhold_drop_EventList(&recorded.ok);
  }
}

// Cancels them all, latest first. Every probe has all its readings, so no hold changes.
static void unwind(coldhold_Tracker *tracker, int handovers) {
  for (int i = handovers - 1; i >= 0; i--) {
    coldhold_Handover last = rotation(i, handovers);
    coldhold_EventListOrBadCancellation cancelled =
      coldhold_Tracker_cancel_handover(tracker, last.old_probe, last.new_probe, last.at);
    EXPECT(cancelled.kind == coldhold_EventListOrBadCancellation_ok);
    EXPECT(cancelled.ok.size == 0);
    coldhold_drop_EventList(&cancelled.ok);
  }
}

// One way to send the voyage.
typedef struct {
  const char *name;
  // Which minute's readings are sent at each step.
  int (*minute_at)(int step);
  size_t batch_size;
  int max_gap;
  // Whether every other minute is over the first option's limit.
  bool hovers;
  // They're recorded before the readings, repeated after them, and cancelled once the holds have
  // been checked.
  int handovers;
  // How many of the options are met. Each such hold has to last for the whole voyage.
  size_t holds;
} Load;

static const Load loads[] = {
  {.name = "live, singly",
   .minute_at = forward, .batch_size = 1, .max_gap = HOUR, .holds = 3},
  {.name = "one batch, newest first",
   .minute_at = backward, .batch_size = READINGS, .max_gap = HOUR, .holds = 3},
  {.name = "live, hovering at a limit",
   .minute_at = forward, .batch_size = PROBES, .max_gap = HOUR, .hovers = true, .holds = 2},
  {.name = "by the minute, newest first",
   .minute_at = backward, .batch_size = PROBES, .max_gap = HOUR, .holds = 3},
  {.name = "by the minute, shuffled",
   .minute_at = shuffled, .batch_size = PROBES, .max_gap = HOUR, .holds = 3},
  {.name = "live, with a gap after every reading",
   .minute_at = forward, .batch_size = PROBES, .max_gap = MINUTE - 1, .holds = 0},
  {.name = "live, with a handover every day",
   .minute_at = forward, .batch_size = PROBES, .max_gap = HOUR, .handovers = DAYS, .holds = 3},
  {.name = "a restart, with a handover every day",
   .minute_at = shuffled, .batch_size = READINGS, .max_gap = HOUR, .handovers = DAYS, .holds = 3},
};

static coldhold_Tracker new_tracker(const Load *load) {
  coldhold_Probe probes[PROBES];
  for (int i = 0; i < PROBES; i++) probes[i] = (coldhold_Probe){.id = i, .offset = 0, .is_required = true};
  probes[PROBES - 1].is_required = load->handovers == 0;

  coldhold_Option options[OPTIONS];
  for (int i = 0; i < OPTIONS; i++) {
    options[i] =
      (coldhold_Option){.id = i, .limit = 1000 * (i + 1), .duration = (14 + 2 * i) * DAY, .max_gap = load->max_gap};
  }

  coldhold_TrackerOrBadPlan made =
    coldhold_Tracker_new(START, (coldhold_ProbeSlice){probes, PROBES}, (coldhold_OptionSlice){options, OPTIONS});
  EXPECT(made.kind == coldhold_TrackerOrBadPlan_ok);
  return made.ok;
}

static void expect_holds(const coldhold_Tracker *tracker, size_t expected) {
  size_t found = 0;
  for (int i = 0; i < OPTIONS; i++) {
    coldhold_HoldListOrNone holds = coldhold_Tracker_holds(tracker, i);
    for (size_t j = 0; j < holds.value.size; j++) {
      EXPECT(holds.value.data[j].start == START && holds.value.data[j].end == START + DAYS * DAY);
    }
    found += holds.value.size;
    coldhold_drop_HoldListOrNone(&holds);
  }
  EXPECT(found == expected);
}

static void run(const Load *load) {
  // The name comes first, so that a failure is printed beside it.
  printf("%s: ", load->name);
  fflush(stdout);

  for (int i = 0; i < READINGS; i++) {
    int minute = load->minute_at(i / PROBES);
    int32_t temperature = load->hovers && minute % 2 ? 1001 : 999;
    readings[i] = (coldhold_Reading){.probe = i % PROBES, .at = START + minute * MINUTE, .temperature = temperature};
  }

  clock_t began = clock();
  coldhold_Tracker tracker = new_tracker(load);
  rotate(&tracker, load->handovers);
  for (size_t sent = 0; sent < READINGS; sent += load->batch_size) {
    coldhold_Update update = coldhold_Tracker_add(&tracker, (coldhold_ReadingSlice){readings + sent, load->batch_size});
    EXPECT(update.refused.size == 0);
    coldhold_drop_Update(&update);
  }
  rotate(&tracker, load->handovers);
  expect_holds(&tracker, load->holds);
  unwind(&tracker, load->handovers);
  coldhold_drop_Tracker(&tracker);
  printf("%d readings in %.2f s\n", READINGS, (double)(clock() - began) / CLOCKS_PER_SEC);
}

int main(void) {
  for (size_t i = 0; i < COUNT(loads); i++) run(&loads[i]);
}
