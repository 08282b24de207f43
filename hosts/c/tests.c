// Tests the library through its C header, with no heap.
#include <pthread.h>
#include "coldhold.h"
#include "expect.h"

enum { START = 1800000000, HOUR = 3600, DAY = 24 * HOUR, FORTNIGHT = 14 };

static const coldhold_Probe probes[] = {
  {.id = 1, .offset = 0, .is_required = true},
  {.id = 2, .offset = 200, .is_required = true},
  {.id = 7, .offset = 0, .is_required = false},
};
static const coldhold_Option options[] = {
  {.id = FORTNIGHT, .limit = 1110, .duration = 14 * DAY, .max_gap = HOUR},
};

static coldhold_TrackerOrBadPlan make(int64_t starts_at, coldhold_Option option) {
  return coldhold_Tracker_new(starts_at, (coldhold_ProbeSlice){probes, COUNT(probes)},
                              (coldhold_OptionSlice){&option, 1});
}

static coldhold_Tracker new_tracker(void) {
  coldhold_TrackerOrBadPlan made = make(START, options[0]);
  EXPECT(made.kind == coldhold_TrackerOrBadPlan_ok);
  return made.ok;
}

// Sends a cold reading from both required probes for each of these hours, in one batch.
static coldhold_Update add_cold(coldhold_Tracker *tracker, int first_hour, int last_hour) {
  coldhold_Reading batch[1000];
  size_t size = 0;
  for (int hour = first_hour; hour <= last_hour; hour++) {
    EXPECT(size + 2 <= COUNT(batch));
    batch[size++] = (coldhold_Reading){.probe = 1, .at = START + hour * HOUR, .temperature = 500};
    batch[size++] = (coldhold_Reading){.probe = 2, .at = START + hour * HOUR, .temperature = 500};
  }
  return coldhold_Tracker_add(tracker, (coldhold_ReadingSlice){batch, size});
}

static void a_late_batch_completes_a_hold(void) {
  coldhold_Tracker tracker = new_tracker();
  discard(add_cold(&tracker, 0, 100));
  discard(add_cold(&tracker, 200, 340));
  EXPECT(count_holds(&tracker, FORTNIGHT) == 0);

  discard(add_cold(&tracker, 101, 199));
  coldhold_HoldListOrNone holds = coldhold_Tracker_holds(&tracker, FORTNIGHT);
  EXPECT(holds.is_some && holds.value.size == 1);
  coldhold_Hold hold = holds.value.data[0];
  EXPECT(hold.start == START && hold.met_at == START + 14 * DAY && hold.end == START + 340 * HOUR);
  coldhold_drop_HoldListOrNone(&holds);
  coldhold_drop_Tracker(&tracker);
}

static void a_late_warm_reading_withdraws_a_hold_once(void) {
  coldhold_Tracker tracker = new_tracker();
  discard(add_cold(&tracker, 0, 340));

  coldhold_Reading warm = {.probe = 2, .at = START + DAY + 1, .temperature = 911};
  coldhold_Update update = coldhold_Tracker_add(&tracker, (coldhold_ReadingSlice){&warm, 1});
  coldhold_Event *events = update.events.data;
  EXPECT(update.events.size == 3);
  EXPECT(events[0].kind == coldhold_Event_broken && events[0].broken.temperature == 1111);
  EXPECT(events[1].kind == coldhold_Event_withdrawn && events[1].withdrawn.hold.start == START);
  EXPECT(events[1].withdrawn.cause.kind == coldhold_Cause_reading);
  EXPECT(events[1].withdrawn.cause.reading.at == warm.at);
  EXPECT(events[2].kind == coldhold_Event_forecast);
  EXPECT(events[2].forecast.outlook.kind == coldhold_Outlook_possible);
  EXPECT(events[2].forecast.outlook.possible == warm.at + 1 + 14 * DAY);
  coldhold_drop_Update(&update);

  update = coldhold_Tracker_add(&tracker, (coldhold_ReadingSlice){&warm, 1});
  EXPECT(update.events.size == 0 && count_holds(&tracker, FORTNIGHT) == 0);
  coldhold_drop_Update(&update);

  coldhold_WarmReadingListOrNone breaks = coldhold_Tracker_breaks(&tracker, FORTNIGHT);
  EXPECT(breaks.is_some && breaks.value.size == 1 && breaks.value.data[0].probe == 2);
  coldhold_drop_WarmReadingListOrNone(&breaks);
  coldhold_drop_Tracker(&tracker);
}

static void closing_a_gap_puts_the_option_off(void) {
  coldhold_Tracker tracker = new_tracker();
  discard(add_cold(&tracker, 0, 100));
  discard(add_cold(&tracker, 200, 210));
  EXPECT(coldhold_Tracker_outlook(&tracker, FORTNIGHT).value.possible == START + 14 * DAY);

  coldhold_EventListOrBadClosing closed = coldhold_Tracker_close_gaps(&tracker, 2, START + 210 * HOUR);
  EXPECT(closed.kind == coldhold_EventListOrBadClosing_ok && closed.ok.size == 1);
  coldhold_drop_EventList(&closed.ok);
  EXPECT(coldhold_Tracker_outlook(&tracker, FORTNIGHT).value.possible == START + 200 * HOUR + 14 * DAY);

  coldhold_GapListOrNone gaps = coldhold_Tracker_gaps(&tracker, FORTNIGHT, START + 210 * HOUR);
  EXPECT(gaps.is_some && gaps.value.size == 2);
  EXPECT(gaps.value.data[0].is_open && !gaps.value.data[1].is_open);
  coldhold_drop_GapListOrNone(&gaps);
  coldhold_drop_Tracker(&tracker);
}

static void a_fault_code_completes_no_hold(void) {
  _Static_assert(coldhold_BadReading_too_cold == 3, "A daemon may have logged or stored this number.");

  coldhold_Tracker tracker = new_tracker();
  discard(add_cold(&tracker, 0, 335));
  coldhold_Reading batch[] = {
    {.probe = 1, .at = START + 14 * DAY, .temperature = -127000},
    {.probe = 2, .at = START + 14 * DAY, .temperature = coldhold_coldest_reading},
  };
  coldhold_Update update = coldhold_Tracker_add(&tracker, (coldhold_ReadingSlice){batch, COUNT(batch)});
  EXPECT(update.refused.size == 1 && update.refused.data[0].index == 0);
  EXPECT(update.refused.data[0].reason == coldhold_BadReading_too_cold);
  EXPECT(update.events.size == 0 && count_holds(&tracker, FORTNIGHT) == 0);
  coldhold_drop_Update(&update);
  coldhold_drop_Tracker(&tracker);
}

static void a_handover_to_a_silent_spare_withdraws_a_hold(void) {
  coldhold_Tracker tracker = new_tracker();
  discard(add_cold(&tracker, 0, 340));

  coldhold_EventListOrBadHandover recorded = coldhold_Tracker_hand_over(&tracker, 2, 7, START + DAY);
  EXPECT(recorded.kind == coldhold_EventListOrBadHandover_ok && recorded.ok.size == 2);
  EXPECT(recorded.ok.data[0].kind == coldhold_Event_withdrawn && count_holds(&tracker, FORTNIGHT) == 0);
  coldhold_Cause cause = recorded.ok.data[0].withdrawn.cause;
  EXPECT(cause.kind == coldhold_Cause_handover);
  EXPECT(cause.handover.old_probe == 2 && cause.handover.new_probe == 7 && cause.handover.at == START + DAY);
  coldhold_drop_EventList(&recorded.ok);

  coldhold_ShiftList shifts = coldhold_Tracker_shifts(&tracker);
  EXPECT(shifts.size == 3 && shifts.data[1].probe == 2 && shifts.data[1].end == START + DAY - 1);
  coldhold_Shift last = shifts.data[2];
  EXPECT(last.post == 2 && last.probe == 7 && last.start == START + DAY && last.end == coldhold_latest_time);
  coldhold_drop_ShiftList(&shifts);
  coldhold_drop_Tracker(&tracker);
}

static void hand_over(coldhold_Tracker *tracker, int64_t old_probe, int64_t new_probe, int64_t at) {
  coldhold_EventListOrBadHandover recorded = coldhold_Tracker_hand_over(tracker, old_probe, new_probe, at);
  EXPECT(recorded.kind == coldhold_EventListOrBadHandover_ok);
  coldhold_drop_EventList(&recorded.ok);
}

static void a_cancellation_withdraws_a_hold_in_its_own_name(void) {
  _Static_assert(coldhold_Cause_handover == 1, "A daemon may have logged or stored this number.");

  coldhold_Tracker tracker = new_tracker();
  discard(add_cold(&tracker, 0, 335));
  hand_over(&tracker, 2, 7, START + 14 * DAY);
  coldhold_Reading batch[] = {
    {.probe = 1, .at = START + 14 * DAY, .temperature = 500},
    {.probe = 7, .at = START + 14 * DAY, .temperature = 500},
  };
  discard(coldhold_Tracker_add(&tracker, (coldhold_ReadingSlice){batch, COUNT(batch)}));
  EXPECT(count_holds(&tracker, FORTNIGHT) == 1);

  coldhold_EventListOrBadCancellation cancelled = coldhold_Tracker_cancel_handover(&tracker, 2, 7, START + 14 * DAY);
  EXPECT(cancelled.kind == coldhold_EventListOrBadCancellation_ok && cancelled.ok.size == 2);
  EXPECT(cancelled.ok.data[0].kind == coldhold_Event_withdrawn && count_holds(&tracker, FORTNIGHT) == 0);
  coldhold_Cause cause = cancelled.ok.data[0].withdrawn.cause;
  EXPECT(cause.kind == coldhold_Cause_cancellation);
  EXPECT(cause.cancellation.old_probe == 2 && cause.cancellation.new_probe == 7);
  EXPECT(cause.cancellation.at == START + 14 * DAY);
  coldhold_drop_EventList(&cancelled.ok);
  coldhold_drop_Tracker(&tracker);
}

static void a_refused_cancellation_says_why(void) {
  coldhold_Tracker tracker = new_tracker();
  hand_over(&tracker, 2, 7, START + DAY);
  hand_over(&tracker, 1, 2, START + 2 * DAY);

  coldhold_EventListOrBadCancellation refused = coldhold_Tracker_cancel_handover(&tracker, 2, 7, START + DAY);
  EXPECT(refused.kind == coldhold_EventListOrBadCancellation_failed);
  EXPECT(refused.failed == coldhold_BadCancellation_out_of_order);

  refused = coldhold_Tracker_cancel_handover(&tracker, INT64_MIN, INT64_MAX, INT64_MIN);
  EXPECT(refused.kind == coldhold_EventListOrBadCancellation_failed);
  EXPECT(refused.failed == coldhold_BadCancellation_not_recorded);
  coldhold_drop_Tracker(&tracker);
}

static void expect_refusal(coldhold_EventListOrBadHandover recorded, coldhold_BadHandover reason) {
  EXPECT(recorded.kind == coldhold_EventListOrBadHandover_failed && recorded.failed == reason);
}

// None of these may stop the process.
static void bad_input_is_reported(void) {
  EXPECT(make(INT64_MIN, options[0]).failed.kind == coldhold_BadPlan_bad_start);
  coldhold_Option endless = options[0];
  endless.duration = INT64_MAX;
  coldhold_BadPlan fault = make(START, endless).failed;
  EXPECT(fault.kind == coldhold_BadPlan_bad_duration && fault.bad_duration == FORTNIGHT);
  coldhold_Option lax = options[0];
  lax.max_gap = coldhold_longest_gap + 1;
  fault = make(START, lax).failed;
  EXPECT(fault.kind == coldhold_BadPlan_bad_max_gap && fault.bad_max_gap == FORTNIGHT);
  const int32_t offsets[] = {INT32_MAX, INT32_MIN, -coldhold_max_offset - 1};
  for (size_t i = 0; i < COUNT(offsets); i++) {
    coldhold_Probe miscalibrated = {.id = 5, .offset = offsets[i], .is_required = true};
    fault = coldhold_Tracker_new(START, (coldhold_ProbeSlice){&miscalibrated, 1},
                                 (coldhold_OptionSlice){options, COUNT(options)}).failed;
    EXPECT(fault.kind == coldhold_BadPlan_bad_offset && fault.bad_offset == 5);
  }

  coldhold_Tracker tracker = new_tracker();
  coldhold_Reading batch[] = {
    {.probe = 2, .at = START, .temperature = INT32_MAX},
    {.probe = 3, .at = START, .temperature = 0},
    {.probe = 1, .at = INT64_MAX, .temperature = 0},
    {.probe = 1, .at = START, .temperature = INT32_MIN},
  };
  coldhold_Update update = coldhold_Tracker_add(&tracker, (coldhold_ReadingSlice){batch, COUNT(batch)});
  EXPECT(update.refused.size == 3 && update.refused.data[0].index == 1);
  EXPECT(update.refused.data[0].reason == coldhold_BadReading_unknown_probe);
  EXPECT(update.refused.data[1].reason == coldhold_BadReading_bad_time);
  EXPECT(update.refused.data[2].reason == coldhold_BadReading_too_cold);
  coldhold_drop_Update(&update);

  expect_refusal(coldhold_Tracker_hand_over(&tracker, INT64_MIN, 7, START), coldhold_BadHandover_unknown_probe);
  expect_refusal(coldhold_Tracker_hand_over(&tracker, 2, 7, INT64_MIN), coldhold_BadHandover_bad_time);
  expect_refusal(coldhold_Tracker_hand_over(&tracker, 2, 7, INT64_MAX), coldhold_BadHandover_bad_time);

  discard(coldhold_Tracker_add(&tracker, (coldhold_ReadingSlice){NULL, 0}));
  EXPECT(!coldhold_Tracker_holds(&tracker, 99).is_some);
  coldhold_drop_Tracker(&tracker);
}

// Follows a shipment of its own, and between batches asks about one that other threads ask about.
static void *follow_and_ask(void *shared) {
  coldhold_Tracker own = new_tracker();
  for (int hour = 0; hour < 5000; hour++) {
    discard(add_cold(&own, hour, hour));
    EXPECT(count_holds(&own, FORTNIGHT) == (hour >= 14 * 24));
    EXPECT(count_holds(shared, FORTNIGHT) == 1);
    EXPECT(coldhold_Tracker_outlook(shared, FORTNIGHT).value.met == START + 14 * DAY);
  }
  coldhold_drop_Tracker(&own);
  return NULL;
}

static void threads_share_a_tracker_that_none_changes(void) {
  coldhold_Tracker shared = new_tracker();
  discard(add_cold(&shared, 0, 340));

  pthread_t threads[4];
  for (size_t i = 0; i < COUNT(threads); i++) EXPECT(pthread_create(&threads[i], NULL, follow_and_ask, &shared) == 0);
  for (size_t i = 0; i < COUNT(threads); i++) EXPECT(pthread_join(threads[i], NULL) == 0);
  coldhold_drop_Tracker(&shared);
}

int main(void) {
  a_late_batch_completes_a_hold();
  a_late_warm_reading_withdraws_a_hold_once();
  closing_a_gap_puts_the_option_off();
  a_fault_code_completes_no_hold();
  a_handover_to_a_silent_spare_withdraws_a_hold();
  a_cancellation_withdraws_a_hold_in_its_own_name();
  a_refused_cancellation_says_why();
  bad_input_is_reported();
  threads_share_a_tracker_that_none_changes();
  puts("The C tests passed.");
}
