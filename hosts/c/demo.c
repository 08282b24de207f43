// A terminal's daemon, with a simulated container in place of the link. The link drops for three
// days, and the backlog then brings a reading that spoils the strictest option. Later a probe dies,
// and two days pass before anyone records that the spare took over from it.
#include <inttypes.h>
#include <stdio.h>
#include "coldhold.h"

#define COUNT(array) (sizeof(array) / sizeof *(array))

enum { HOUR = 3600, DAY = 24 * HOUR };
enum { VOYAGE_HOURS = 22 * 24, LINK_DROPS = 4 * 24, LINK_RETURNS = 7 * 24 };
enum { DOOMED = 3, SPARE = 4, PROBE_DIES = 15 * 24, DEATH_IS_NOTICED = 17 * 24 };

static const int64_t loaded_at = 1799020800;  // 2027-01-04, at midnight in UTC.

static const coldhold_Probe probes[] = {
  {.id = 1, .offset = 0, .is_required = true},
  {.id = 2, .offset = 200, .is_required = true},
  {.id = DOOMED, .offset = -100, .is_required = true},
  {.id = SPARE, .offset = 100, .is_required = false},
};

// Each option's id is its number of days.
static const coldhold_Option options[] = {
  {.id = 14, .limit = 1110, .duration = 14 * DAY, .max_gap = HOUR},
  {.id = 16, .limit = 1670, .duration = 16 * DAY, .max_gap = HOUR},
  {.id = 18, .limit = 2220, .duration = 18 * DAY, .max_gap = HOUR},
};

static bool is_alive(int64_t probe, int hour) { return probe != DOOMED || hour < PROBE_DIES; }

static coldhold_Reading measure(int64_t probe, int hour) {
  int32_t temperature = hour == 0 && probe != SPARE ? 4000 : 600;  // The fruit is loaded warm.
  if (probe == 2 && hour == 5 * 24) temperature = 1000;  // Only its offset puts this over a limit.
  return (coldhold_Reading){.probe = probe, .at = loaded_at + hour * HOUR, .temperature = temperature};
}

static void print_time(const char *words, int64_t time) {
  int since = (int)(time - loaded_at);
  printf("%sday %d %02d:%02d:%02d", words, since / DAY, since % DAY / HOUR, since % HOUR / 60, since % 60);
}

static void print_hold(const char *verb, coldhold_Hold hold) {
  printf("option %" PRId64 " %s", hold.option, verb);
  print_time(" the hold from ", hold.start);
  print_time(" to ", hold.met_at);
}

static void print_reading(coldhold_WarmReading reading) {
  printf("probe %" PRId64 " read %.2f C", reading.probe, reading.temperature / 1000.0);
  print_time(" on ", reading.at);
}

static void print_handover(coldhold_Handover handover) {
  printf("probe %" PRId64 " took over from probe %" PRId64, handover.new_probe, handover.old_probe);
  print_time(" on ", handover.at);
}

static void print_cause(coldhold_Cause cause) {
  switch (cause.kind) {
    case coldhold_Cause_reading: print_reading(cause.reading); break;
    case coldhold_Cause_handover: print_handover(cause.handover); break;
    case coldhold_Cause_cancellation:
      printf("it's no longer on record that ");
      print_handover(cause.cancellation);
      break;
  }
}

static void print_forecast(coldhold_Forecast forecast) {
  printf("option %" PRId64, forecast.option);
  switch (forecast.outlook.kind) {
    case coldhold_Outlook_met: print_time(" was met on ", forecast.outlook.met); break;
    case coldhold_Outlook_possible: print_time(" can be met on ", forecast.outlook.possible); break;
    case coldhold_Outlook_impossible: printf(" can't be met"); break;
  }
}

static void print_events(int64_t now, coldhold_EventList events) {
  for (size_t i = 0; i < events.size; i++) {
    coldhold_Event event = events.data[i];
    print_time("", now);
    printf("  ");
    switch (event.kind) {
      case coldhold_Event_completed: print_hold("completed", event.completed); break;
      case coldhold_Event_merged: print_hold("has an earlier start for", event.merged); break;
      case coldhold_Event_withdrawn:
        print_hold("lost", event.withdrawn.hold);
        printf(", as ");
        print_cause(event.withdrawn.cause);
        break;
      case coldhold_Event_broken:
        printf("option %" PRId64 " was broken, as ", event.broken.option);
        print_reading(event.broken);
        break;
      case coldhold_Event_forecast: print_forecast(event.forecast); break;
    }
    printf("\n");
  }
}

// Pushes an hour's readings. Returns false if any were refused.
static bool push(coldhold_Tracker *tracker, int64_t now, int hour) {
  coldhold_Reading batch[COUNT(probes)];
  size_t size = 0;
  for (size_t i = 0; i < COUNT(probes); i++) {
    if (is_alive(probes[i].id, hour)) batch[size++] = measure(probes[i].id, hour);
  }

  coldhold_Update update = coldhold_Tracker_add(tracker, (coldhold_ReadingSlice){batch, size});
  print_events(now, update.events);
  bool is_accepted = update.refused.size == 0;
  coldhold_drop_Update(&update);
  return is_accepted;
}

// Says that every live probe's backlog has been delivered. Returns false if that was refused.
static bool close_gaps(coldhold_Tracker *tracker, int64_t now, int hour) {
  for (size_t i = 0; i < COUNT(probes); i++) {
    if (!is_alive(probes[i].id, hour)) continue;
    coldhold_EventListOrBadClosing closed = coldhold_Tracker_close_gaps(tracker, probes[i].id, now);
    if (closed.kind == coldhold_EventListOrBadClosing_failed) return false;
    print_events(now, closed.ok);
    coldhold_drop_EventList(&closed.ok);
  }
  return true;
}

// Records that the spare took over when the probe died. Returns false if that was refused.
static bool hand_over(coldhold_Tracker *tracker, int64_t now) {
  coldhold_Handover handover = {.old_probe = DOOMED, .new_probe = SPARE, .at = loaded_at + PROBE_DIES * HOUR};
  coldhold_EventListOrBadHandover recorded =
    coldhold_Tracker_hand_over(tracker, handover.old_probe, handover.new_probe, handover.at);
  if (recorded.kind == coldhold_EventListOrBadHandover_failed) return false;

  print_time("", now);
  printf("  it was recorded that ");
  print_handover(handover);
  printf("\n");
  print_events(now, recorded.ok);
  coldhold_drop_EventList(&recorded.ok);
  return true;
}

static void print_shifts(const coldhold_Tracker *tracker, int64_t now) {
  coldhold_ShiftList shifts = coldhold_Tracker_shifts(tracker);
  for (size_t i = 0; i < shifts.size; i++) {
    coldhold_Shift shift = shifts.data[i];
    printf("post %" PRId64 " was held by probe %" PRId64, shift.post, shift.probe);
    print_time(" from ", shift.start);
    if (shift.end < now) print_time(" to ", shift.end);
    printf("\n");
  }
  coldhold_drop_ShiftList(&shifts);
}

int main(void) {
  coldhold_TrackerOrBadPlan made = coldhold_Tracker_new(
    loaded_at, (coldhold_ProbeSlice){probes, COUNT(probes)}, (coldhold_OptionSlice){options, COUNT(options)});
  if (made.kind == coldhold_TrackerOrBadPlan_failed) {
    fprintf(stderr, "The plan was refused, for reason %d.\n", made.failed.kind);
    return 1;
  }

  bool is_ok = true;
  int next_hour = 0;  // The first hour whose readings are still in the container.
  for (int hour = 0; hour <= VOYAGE_HOURS && is_ok; hour++) {
    if (LINK_DROPS <= hour && hour < LINK_RETURNS) continue;
    int64_t now = loaded_at + hour * HOUR;
    while (is_ok && next_hour <= hour) is_ok = push(&made.ok, now, next_hour++);
    is_ok = is_ok && close_gaps(&made.ok, now, hour);
    if (hour == DEATH_IS_NOTICED) is_ok = is_ok && hand_over(&made.ok, now);
  }

  print_shifts(&made.ok, loaded_at + VOYAGE_HOURS * HOUR);
  coldhold_drop_Tracker(&made.ok);
  if (!is_ok) fputs("A call was refused.\n", stderr);
  return is_ok ? 0 : 1;
}
