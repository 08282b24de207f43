// Uses the library inside coldhold_TRY, with heaps, in the way that README.md gives.
#include <pthread.h>
#include "coldhold.h"
#include "expect.h"

#define GUARDED(heap, ...) EXPECT(coldhold_TRY(heap, __VA_ARGS__) == coldhold_RETURNED)

// Frees a value that was made with this heap.
#define DROP(heap, type, value) GUARDED(heap, coldhold_drop_##type(value))

enum { START = 1800000000, HOUR = 3600, DAY = 24 * HOUR, HOURS = 360 };

static const coldhold_Probe probes[] = {
  {.id = 1, .offset = 0, .is_required = true},
  {.id = 2, .offset = 0, .is_required = false},
};
static const coldhold_Option options[] = {
  {.id = 0, .limit = 1110, .duration = 14 * DAY, .max_gap = HOUR},
  {.id = 1, .limit = 1670, .duration = 16 * DAY, .max_gap = HOUR},
};

typedef struct {
  coldhold_Heap heap;
  coldhold_Tracker tracker;
  coldhold_Update update;
} Voyage;

static coldhold_Tracker new_tracker(size_t probe_count) {
  coldhold_TrackerOrBadPlan made = coldhold_Tracker_new(START, (coldhold_ProbeSlice){probes, probe_count},
                                                        (coldhold_OptionSlice){options, COUNT(options)});
  EXPECT(made.kind == coldhold_TrackerOrBadPlan_ok);
  return made.ok;
}

// Sends a cold reading from probe 1 for each of `count` hours, in one batch.
static coldhold_Update add_cold(coldhold_Tracker *tracker, int first_hour, int count) {
  coldhold_Reading batch[HOURS];
  EXPECT(count <= HOURS);
  for (int i = 0; i < count; i++) {
    batch[i] = (coldhold_Reading){.probe = 1, .at = START + (first_hour + i) * HOUR, .temperature = 500};
  }
  return coldhold_Tracker_add(tracker, (coldhold_ReadingSlice){batch, count});
}

// Makes a tracker with the first few probes, and sends it 15 days of probe 1's readings.
static void begin(Voyage *voyage, size_t probe_count) {
  *voyage = (Voyage){0};
  GUARDED(&voyage->heap, voyage->tracker = new_tracker(probe_count));
  GUARDED(&voyage->heap, voyage->update = add_cold(&voyage->tracker, 0, HOURS));
  EXPECT(voyage->update.events.size == 2);
}

static void end(Voyage *voyage) {
  DROP(&voyage->heap, Update, &voyage->update);
  DROP(&voyage->heap, Tracker, &voyage->tracker);
  EXPECT(voyage->heap.size == 0);
}

static void a_result_and_its_tracker_can_be_freed(void) {
  Voyage voyage;
  begin(&voyage, 1);
  end(&voyage);
}

// Every call is made so that its lists have something in them. If one of those didn't go back, the
// heap wouldn't end up empty.
static void every_result_goes_back_to_its_heap(void) {
  Voyage voyage;
  begin(&voyage, 2);
  coldhold_Heap *heap = &voyage.heap;
  coldhold_Tracker *tracker = &voyage.tracker;

  coldhold_Reading batch[] = {{.probe = 1, .at = START + HOURS * HOUR, .temperature = 1500}, {.probe = 9}};
  coldhold_Update update;
  GUARDED(heap, update = coldhold_Tracker_add(tracker, (coldhold_ReadingSlice){batch, COUNT(batch)}));
  EXPECT(update.events.size > 0 && update.refused.size > 0);
  DROP(heap, Update, &update);

  coldhold_EventListOrBadClosing closed;
  GUARDED(heap, closed = coldhold_Tracker_close_gaps(tracker, 1, START + 16 * DAY));
  EXPECT(closed.kind == coldhold_EventListOrBadClosing_ok && closed.ok.size > 0);
  DROP(heap, EventList, &closed.ok);

  coldhold_EventListOrBadHandover recorded;
  GUARDED(heap, recorded = coldhold_Tracker_hand_over(tracker, 1, 2, START + DAY));
  EXPECT(recorded.kind == coldhold_EventListOrBadHandover_ok && recorded.ok.size > 0);
  DROP(heap, EventList, &recorded.ok);

  coldhold_EventListOrBadCancellation cancelled;
  GUARDED(heap, cancelled = coldhold_Tracker_cancel_handover(tracker, 1, 2, START + DAY));
  EXPECT(cancelled.kind == coldhold_EventListOrBadCancellation_ok && cancelled.ok.size > 0);
  DROP(heap, EventList, &cancelled.ok);

  coldhold_HoldListOrNone holds;
  GUARDED(heap, holds = coldhold_Tracker_holds(tracker, 0));
  EXPECT(holds.value.size > 0);
  DROP(heap, HoldListOrNone, &holds);

  coldhold_WarmReadingListOrNone breaks;
  GUARDED(heap, breaks = coldhold_Tracker_breaks(tracker, 0));
  EXPECT(breaks.value.size > 0);
  DROP(heap, WarmReadingListOrNone, &breaks);

  coldhold_GapListOrNone gaps;
  GUARDED(heap, gaps = coldhold_Tracker_gaps(tracker, 0, START + 16 * DAY));
  EXPECT(gaps.value.size > 0);
  DROP(heap, GapListOrNone, &gaps);

  coldhold_ShiftList shifts;
  GUARDED(heap, shifts = coldhold_Tracker_shifts(tracker));
  EXPECT(shifts.size > 0);
  DROP(heap, ShiftList, &shifts);

  end(&voyage);
}

static void running_out_of_memory_loses_only_the_heap(void) {
  coldhold_Tracker other = new_tracker(1);
  discard(add_cold(&other, 0, HOURS));

  coldhold_Heap heap = {.limit = 100000};
  coldhold_Tracker tracker;
  GUARDED(&heap, tracker = new_tracker(2));
  volatile int hour = 0;
  while (coldhold_TRY(&heap, discard(add_cold(&tracker, hour, 1))) == coldhold_RETURNED) {
    EXPECT(++hour < 100000);
  }

  EXPECT(hour > 0 && coldhold_TRY(&heap, count_holds(&tracker, 0)) == coldhold_HEAP_LOST);
  EXPECT(count_holds(&other, 0) == 1);
  coldhold_drop_Tracker(&other);
}

// A thread that asks about a tracker, with a heap of its own.
typedef struct {
  Voyage *voyage;
  coldhold_Heap heap;
  int number;
} Asker;

static void ask_at_once(void *(*ask)(void *)) {
  Voyage voyage;
  begin(&voyage, 1);

  pthread_t threads[2];
  Asker askers[COUNT(threads)];
  for (size_t i = 0; i < COUNT(threads); i++) {
    askers[i] = (Asker){.voyage = &voyage, .number = i};
    EXPECT(pthread_create(&threads[i], NULL, ask, &askers[i]) == 0);
  }
  for (size_t i = 0; i < COUNT(threads); i++) {
    EXPECT(pthread_join(threads[i], NULL) == 0);
    EXPECT(askers[i].heap.size == 0);
  }
  end(&voyage);
}

static void expect_outlook(const coldhold_Tracker *tracker, coldhold_Heap *heap, int option) {
  coldhold_OutlookOrNone outlook;
  GUARDED(heap, outlook = coldhold_Tracker_outlook(tracker, option));
  EXPECT(outlook.is_some);
  if (option == 0) {
    EXPECT(outlook.value.kind == coldhold_Outlook_met && outlook.value.met == 1801209600);
  } else {
    EXPECT(outlook.value.kind == coldhold_Outlook_possible && outlook.value.possible == 1801382400);
  }
}

static void *ask_for_outlooks(void *argument) {
  Asker *asker = argument;
  for (int i = 0; i < 200000; i++) expect_outlook(&asker->voyage->tracker, &asker->heap, asker->number);
  return NULL;
}

static void expect_lists(const coldhold_Tracker *tracker, coldhold_Heap *heap) {
  coldhold_HoldListOrNone holds;
  GUARDED(heap, holds = coldhold_Tracker_holds(tracker, 0));
  EXPECT(holds.is_some && holds.value.size == 1);
  EXPECT(holds.value.data[0].start == 1800000000 && holds.value.data[0].end == 1801292400);
  DROP(heap, HoldListOrNone, &holds);

  coldhold_WarmReadingListOrNone breaks;
  GUARDED(heap, breaks = coldhold_Tracker_breaks(tracker, 0));
  EXPECT(breaks.is_some && breaks.value.size == 0);
  DROP(heap, WarmReadingListOrNone, &breaks);

  coldhold_GapListOrNone gaps;
  GUARDED(heap, gaps = coldhold_Tracker_gaps(tracker, 0, 1801382400));
  EXPECT(gaps.is_some && gaps.value.size == 1);
  coldhold_Gap gap = gaps.value.data[0];
  EXPECT(gap.probe == 1 && gap.start == 1801292401 && gap.end == 1801382400 && gap.is_open);
  DROP(heap, GapListOrNone, &gaps);

  coldhold_ShiftList shifts;
  GUARDED(heap, shifts = coldhold_Tracker_shifts(tracker));
  EXPECT(shifts.size == 1 && shifts.data[0].probe == 1);
  DROP(heap, ShiftList, &shifts);
}

static void *ask_for_lists(void *argument) {
  Asker *asker = argument;
  for (int i = 0; i < 50000; i++) expect_lists(&asker->voyage->tracker, &asker->heap);
  return NULL;
}

// Takes turns at asking, which both threads may do at once, and at adding a reading, which one does
// alone. The readings make the tracker grow, and change no answer.
static void *ask_and_add(void *argument) {
  static pthread_rwlock_t lock = PTHREAD_RWLOCK_INITIALIZER;
  Asker *asker = argument;
  Voyage *voyage = asker->voyage;
  for (int i = 0; i < 2000; i++) {
    EXPECT(pthread_rwlock_rdlock(&lock) == 0);
    expect_outlook(&voyage->tracker, &asker->heap, asker->number);
    expect_lists(&voyage->tracker, &asker->heap);
    EXPECT(pthread_rwlock_unlock(&lock) == 0);

    coldhold_Reading reading = {.probe = 1, .at = START + 2 * i + asker->number, .temperature = 500};
    coldhold_Update update;
    EXPECT(pthread_rwlock_wrlock(&lock) == 0);
    GUARDED(&voyage->heap, update = coldhold_Tracker_add(&voyage->tracker, (coldhold_ReadingSlice){&reading, 1}));
    EXPECT(update.events.size == 0 && update.refused.size == 0);
    DROP(&voyage->heap, Update, &update);
    EXPECT(pthread_rwlock_unlock(&lock) == 0);
  }
  return NULL;
}

// A question that runs out of memory loses its own heap, and neither thread loses the tracker.
static void *ask_and_run_out(void *argument) {
  Asker *asker = argument;
  const coldhold_Tracker *tracker = &asker->voyage->tracker;
  for (int i = 0; i < 2000; i++) {
    coldhold_Heap tiny = {.limit = 1};
    EXPECT(coldhold_TRY(&tiny, coldhold_Tracker_outlook(tracker, 0)) == coldhold_OUT_OF_MEMORY);
    EXPECT(tiny.size == 0);
    expect_lists(tracker, &asker->heap);
  }
  return NULL;
}

int main(void) {
  every_result_goes_back_to_its_heap();
  a_result_and_its_tracker_can_be_freed();
  running_out_of_memory_loses_only_the_heap();
  ask_at_once(ask_for_outlooks);
  ask_at_once(ask_for_lists);
  ask_at_once(ask_and_add);
  ask_at_once(ask_and_run_out);
  puts("The tests of heaps passed.");
}
