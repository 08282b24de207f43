// Uses the library inside coldhold_TRY, with heaps, in the way that README.md gives.
#include "coldhold.h"
#include "expect.h"

#define GUARDED(heap, ...) EXPECT(coldhold_TRY(heap, __VA_ARGS__) == coldhold_RETURNED)

// Frees a value that was made with this heap.
#define DROP(heap, type, value) coldhold_drop_##type(value)

enum { START = 1800000000, HOUR = 3600, DAY = 24 * HOUR, HOURS = 360 };

static const coldhold_Probe probes[] = {
  {.id = 1, .offset = 0, .is_required = true},
  {.id = 2, .offset = 0, .is_required = false},
};
static const coldhold_Option options[] = {
  {.id = 0, .limit = 1110, .duration = 14 * DAY, .max_gap = HOUR},
  {.id = 1, .limit = 1670, .duration = 16 * DAY, .max_gap = HOUR},
};

typedef struct {
  coldhold_Heap heap;
  coldhold_Tracker tracker;
  coldhold_Update update;
} Voyage;

// Makes a tracker with the first few probes, and sends it 15 days of probe 1's readings.
static void begin(Voyage *voyage, size_t probe_count) {
  *voyage = (Voyage){0};
  coldhold_TrackerOrBadPlan made;
  GUARDED(&voyage->heap, made = coldhold_Tracker_new(START, (coldhold_ProbeSlice){probes, probe_count},
                                                     (coldhold_OptionSlice){options, COUNT(options)}));
  EXPECT(made.kind == coldhold_TrackerOrBadPlan_ok);
  voyage->tracker = made.ok;

  coldhold_Reading batch[HOURS];
  for (int hour = 0; hour < HOURS; hour++) {
    batch[hour] = (coldhold_Reading){.probe = 1, .at = START + hour * HOUR, .temperature = 500};
  }
  GUARDED(&voyage->heap, voyage->update = coldhold_Tracker_add(&voyage->tracker, (coldhold_ReadingSlice){batch, HOURS}));
  EXPECT(voyage->update.events.size == 2);
}

static void end(Voyage *voyage) {
  DROP(&voyage->heap, Update, &voyage->update);
  DROP(&voyage->heap, Tracker, &voyage->tracker);
  EXPECT(voyage->heap.size == 0);
}

static void a_result_and_its_tracker_can_be_freed(void) {
  Voyage voyage;
  begin(&voyage, 1);
  end(&voyage);
}

int main(void) {
  a_result_and_its_tracker_can_be_freed();
  puts("The tests of heaps passed.");
}
