# coldhold

Some buyers require fruit to stay below a set temperature for many days in a row. This library, which a daemon calls from C, finds those unbroken periods, or *holds*, in a shipment's probe readings. The readings may come late, out of order or more than once. It tells you when a hold is completed, which readings broke one, and how soon one could still be completed.

## Following a shipment
Make a *tracker* from the shipment's plan, which is its start, its probes and its options. Each probe has an offset, which is added to its readings. An *option* is one way to meet the buyer's terms: no probe may read over its `limit` for its `duration`, and a required probe's readings may be at most `max_gap` apart. Times are whole seconds since 1970, in UTC, and temperatures are thousandths of a degree Celsius.

This program sends hourly readings of 1.2 °C, which the offset brings within a 14-day option's limit. Save it as daemon.c in this folder:

```c
#include <stdio.h>
#include "coldhold.h"

int main(void) {
  int64_t loaded_at = 1800000000;
  coldhold_Probe probe = {.id = 1, .offset = -100, .is_required = true};
  coldhold_Option option = {.id = 1, .limit = 1110, .duration = 14 * 86400, .max_gap = 3600};
  coldhold_TrackerOrBadPlan made =
    coldhold_Tracker_new(loaded_at, (coldhold_ProbeSlice){&probe, 1}, (coldhold_OptionSlice){&option, 1});
  if (made.kind != coldhold_TrackerOrBadPlan_ok) return 1;

  for (int hour = 0; hour < 15 * 24; hour++) {
    coldhold_Reading reading = {.probe = 1, .at = loaded_at + hour * 3600, .temperature = 1200};
    coldhold_Update update = coldhold_Tracker_add(&made.ok, (coldhold_ReadingSlice){&reading, 1});
    if (update.refused.size > 0) printf("A reading was refused at hour %d\n", hour);
    for (size_t i = 0; i < update.events.size; i++) {
      uint8_t kind = update.events.data[i].kind;
      if (kind == coldhold_Event_completed) printf("Completed at hour %d\n", hour);
      if (kind == coldhold_Event_withdrawn) printf("Withdrawn at hour %d\n", hour);
    }
    coldhold_drop_Update(&update);
  }
  coldhold_drop_Tracker(&made.ok);
}
```
```sh
stet release coldhold.stet --lib c -o dist/c
cc -O2 -iquote dist/c daemon.c dist/c/libcoldhold.a -pthread -o dist/daemon
dist/daemon
```
It prints `Completed at hour 336`. For a longer example, with a dropped link and a probe that dies, see hosts/c/demo.c.

| `coldhold_Tracker_…` | What it does |
|-|-|
| `new` | Begins to follow a shipment. |
| `add` | Takes a batch of readings. Returns events, and the readings that it refused. |
| `close_gaps` | Says that a probe has nothing more to send up to a time. Returns events. |
| `hand_over`, `cancel_handover` | Record that a spare took over from another probe, or take that back. Return events. |
| `holds`, `breaks`, `gaps`, `outlook` | Give one option's holds, the readings that broke them, its silences that are too long, and when it was or could be met. |
| `shifts` | Lists which probe took over from which, and when. |

| Event | What it means |
|-|-|
| `completed` | A hold has lasted for its option's duration. A hold is known by its option and its start. |
| `withdrawn` | A completed hold turned out to be false. Its `cause` is a late `reading`, a `handover` or a `cancellation`. |
| `merged` | A completed hold is still true, and is now part of one that starts earlier. |
| `broken` | A probe went over an option's limit. |
| `forecast` | An option's outlook changed. It's `met` at a time, `possible` at a time and no sooner, or `impossible`. |

Free the tracker, and each result that has a list, with its `coldhold_drop_…` function. dist/c/coldhold.h describes every field, and NOTES.md has the finer rules.

## What a daemon has to do
- **Call `close_gaps` once a probe's backlog is in.** A gap never times out, so until then the outlook counts on readings that may never come. Check the time first, since a closing can't be undone.
- **Ask `gaps` regularly,** since a probe that dies gives no event.
- **Ask `holds` for a hold's end, and `breaks` for a break's temperature.** Either can change with no event. Fruit that's loaded warm and never cools may have no break at all, so watch the outlook too.
- **Hold back each reading until your own clock reaches its time,** and don't close its probe's gaps through that time until it's been sent. The library reads no clock, so a probe whose clock runs fast would complete a hold early. Tell someone of a reading that's far ahead, since one that's dated in milliseconds would wait forever. A held reading still counts for the time that it's dated, so a hold can rest on misdated readings, and a warm one is heard of late.
- **Drop any fault code that's warmer than -40 °C.** One such as -10 °C counts as cold, and one such as +85 °C breaks a hold for good. A probe that's stuck at a believable value can't be caught.
- **Check an option's units.** `new` refuses many mistakes, which NOTES.md lists, but not all. A `max_gap` of a minute in milliseconds, 60000, is accepted for a 14-day hold, and allows silences of over 16 hours.
- **Look at the readings that `add` refuses.** The first of these reasons that applies is given: `unknown_probe`, `bad_time` (before 1970 or after 9999), `before_start`, and `too_cold`, which is -40 °C or colder before the offset is added. It's as if that reading had never come, and the rest of its batch is used.

## When a probe dies
Each required probe begins with a *post*, which goes by that probe's id. A probe that holds no post is a *spare*. It's the posts that have to be covered, so a spare that was reading beside a dead probe can keep the days already earned. Record a *handover*, for a past or future time:

```c
coldhold_EventListOrBadHandover recorded = coldhold_Tracker_hand_over(&tracker, dead_probe, spare, at);
```

From the second `at` on, the spare holds the post, and the old probe is a spare, which may take any post later. The time for which one probe holds a post is a *shift*, and a post's readings are those that each probe took during its shift. So the last reading before a handover and the first from then on must both be cold, and within `max_gap`. If the spare's readings haven't come yet, a hold may be withdrawn until they do.

**Stop pushing a probe's readings once it's out of the fruit.** Any probe's warm reading breaks a hold, even after that probe has handed over.

Repeating a handover that's on record is harmless. Any other is refused, and changes nothing, for the first of these reasons that applies:
1. `unknown_probe`: either probe isn't in the plan.
2. `bad_time`: it's before the start, or after the year 9999.
3. `out_of_order`: either probe has a handover at that time or later, even one that's still in the future. Cancel that one first.
4. `no_post`: the old probe holds no post then.
5. `not_spare`: the new probe holds one then.

### If a handover was a mistake
Call `cancel_handover` with the same probes and time, and then record the right one, if there is one. Every answer is then as if the mistake had never been recorded, however often it was sent, so a hold that rested on it is withdrawn. The call changes nothing if it's refused, which is as `not_recorded` if no handover on record has just those probes and that time, and otherwise as `out_of_order` if either probe has a later one.

- **Cancel a probe's handovers latest first,** and then record again any that were right.
- **Release no fruit until the last call of a correction is done, and then ask `holds`.** A hold that's announced between the calls may not outlast them. That also goes for a restart in the middle of a correction.
- **Stop resending a handover once it's cancelled, or a cancellation once the handover is recorded again.** Each is judged afresh, and could undo the other.

## After a restart
A tracker keeps everything in memory, so save what you send it, and the readings that you're holding back. After a restart, take these steps in this order, and send the new tracker nothing else until they're done.

1. Make a new tracker, with the same start, probes and options.
2. Send the handovers that are still on record. Leave out those that were cancelled, and the cancellations too. Send them in the order in which they were first accepted, except that one which was cancelled and recorded again goes where it was recorded again.
3. Send the closings, in any order.
4. Send **all of the readings in one call of `add`,** from every probe and every batch, in any order. Don't split them up, since a later part could withdraw a hold that an earlier one completed. Go on holding back any that are dated after your own clock.

Only the last step announces holds, and it also announces the breaks again. A forecast from an earlier step takes no account of the readings. The new tracker can't withdraw a hold that the old one announced, so check those against `holds` afterward.

## Threads and heaps
Several threads may ask about a tracker at once, but none may use it while it's being freed or changed. The calls that change one are `add`, `close_gaps`, `hand_over` and `cancel_handover`.

Running out of memory aborts the process, unless you make each call inside `coldhold_TRY` with a *heap*, which keeps track of the memory that its calls take. A call that runs out then gives `coldhold_OUT_OF_MEMORY`.

- **A heap is for one thread at a time,** even if the calls only ask or free. Two threads that share one can get wrong answers or crash, and can't count on being told `coldhold_HEAP_BUSY`.
- **So give each thread that asks a heap of its own.** A question may use any heap, and its answer belongs to that one. If it runs out, the tracker is lost only if that was the tracker's heap.
- **Free each value inside `coldhold_TRY`, with the heap that it was made with.** That goes for the tracker and for every result. A plain `coldhold_drop_…` would crash, and is only for a value that was made with no heap.
- **Change a tracker only with the heap that it was made with.** If threads take turns, hold a lock for reading while you ask. Hold it for writing from before any call with the tracker's heap until you've freed its result.
- **Start a heap zeroed, and don't move or copy it once it's been used.** To cap its memory, set its `limit`. Once its values are freed, it needs no freeing itself.
- **If a call runs out, everything that was made with its heap is lost,** and has been freed for you. Don't read, ask about or free any of it, not even an earlier result. The heap gives `coldhold_HEAP_LOST` from then on, but other heaps don't know of the loss. So if the tracker was lost, stop the other threads from asking before you release the lock, and restart with a new heap.

This is the whole pattern, and is built like daemon.c:

```c
#include <pthread.h>
#include <stdio.h>
#include "coldhold.h"

static coldhold_Heap heap;
static coldhold_Tracker tracker;

// Any number of threads may run this at once, while nothing changes the tracker.
static void *ask(void *unused) {
  coldhold_Heap own = {0};
  coldhold_HoldListOrNone holds;
  if (coldhold_TRY(&own, holds = coldhold_Tracker_holds(&tracker, 1)) == coldhold_RETURNED) {
    if (holds.is_some) printf("Holds: %zu\n", holds.value.size);
    coldhold_TRY(&own, coldhold_drop_HoldListOrNone(&holds));
  }
  return unused;
}

int main(void) {
  int64_t loaded_at = 1800000000;
  coldhold_Probe probe = {.id = 1, .offset = 0, .is_required = true};
  coldhold_Option option = {.id = 1, .limit = 1110, .duration = 14 * 86400, .max_gap = 3600};
  coldhold_TrackerOrBadPlan made;
  coldhold_TryStatus status = coldhold_TRY(&heap, made =
    coldhold_Tracker_new(loaded_at, (coldhold_ProbeSlice){&probe, 1}, (coldhold_OptionSlice){&option, 1}));
  if (status != coldhold_RETURNED || made.kind != coldhold_TrackerOrBadPlan_ok) return 1;
  tracker = made.ok;

  coldhold_Reading batch[360];
  for (int hour = 0; hour < 360; hour++) {
    batch[hour] = (coldhold_Reading){.probe = 1, .at = loaded_at + hour * 3600, .temperature = 500};
  }
  coldhold_Update update;
  status = coldhold_TRY(&heap, update = coldhold_Tracker_add(&tracker, (coldhold_ReadingSlice){batch, 360}));
  if (status != coldhold_RETURNED) return 1;  // The tracker is lost, so there's nothing to free.
  printf("Events: %zu\n", update.events.size);
  coldhold_TRY(&heap, coldhold_drop_Update(&update));

  pthread_t threads[2];
  int started = 0;
  while (started < 2 && pthread_create(&threads[started], NULL, ask, NULL) == 0) started++;
  for (int i = 0; i < started; i++) pthread_join(threads[i], NULL);

  coldhold_TRY(&heap, coldhold_drop_Tracker(&tracker));
  printf("Bytes left: %zu\n", heap.size);
}
```

## What's proved
`stet prove` shows that these hold for every plan and every series of calls on one tracker. The *answers* are what `holds`, `outlook`, `breaks`, `gaps` and `shifts` return. The last column says where each is stated.

| What's proved | Where |
|-|-|
| Bad input is refused for a true reason, and changes no answer. Good input is never refused. No reading is made up, or lost except to a warmer one for its second. Nothing panics. | coldhold.stet |
| The five answers are exactly what the rules call for, with nothing left out. | coldhold.stet |
| The events tell of every hold that's completed, withdrawn or merged, every break and every change of outlook, in order, and of nothing else. Repeating a batch or a handover that's on record gives none. | coldhold.stet |
| No hold has a reading over the limit. Each of its seconds lies between two cold, believable readings that were really sent for each post, no further apart than `max_gap`, a day or the option's duration. So none runs past the latest reading. Each probe's first warm reading after a hold is a break. | laws/holds.stet |
| With the handovers on record, a `possible` time can be reached by cold readings for the seconds that aren't closed, and no earlier time can. | laws/outlooks.stet |
| The answers don't depend on the order or the batches in which readings come. | laws/order.stet |
| No probe holds two posts at once. It makes no difference to the answers whether a handover or a cancellation comes before or after the readings and closings. A new handover can always be cancelled straight away, and a cancelled one leaves no trace in the answers. | laws/handovers.stet |
| The steps for a restart announce no hold that they then withdraw. | laws/restarts.stet |

The proofs take Stet's standard library as given. They judge the code by the rules on this page and in NOTES.md, so if one of those misreads a buyer's terms, the proofs do too. They can't show that a daemon follows this page.

## What's only tested
`stet test --scripts` compares the answers and events with a slow model on generated voyages, and runs the programs in hosts/c and on this page. These rest on tests alone:
- Which reason is given when a plan or a reading has several faults.
- Which of two warm readings in one second a withdrawal names.
- That the rest of a batch gives just the same events without its refused readings.
- That a new tracker accepts the remaining handovers after a restart.
- Calls from C, threads, heaps and running out of memory.
- Speed and memory. With 40 days of readings from 8 probes, one a minute each, a reading costs 10 to 20 µs, a handover 1 or 2 ms, and the process stays under 50 MB. Far outside real use, a call takes up to a few milliseconds with thousands of holds or handovers, and a late two-day backlog of one reading a second takes 5 s for each probe.
