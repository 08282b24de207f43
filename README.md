# coldhold

A library for C that finds the unbroken periods in which all of a fruit shipment's probes stayed cold enough. Your daemon pushes readings, which may be late, out of order or repeated. The library adds each probe's offset and follows several options at once. It tells you of completed holds, the readings that broke a hold, and the earliest time at which each option could still be met.

## Using it
Times are whole seconds since 1970, in UTC, and temperatures are thousandths of a degree Celsius. Put this in daemon.c:

```c
#include <stdio.h>
#include "coldhold.h"

int main(void) {
  int64_t loaded_at = 1800000000;
  coldhold_Probe probe = {.id = 1, .offset = -100, .is_required = true};
  coldhold_Option option = {.id = 1, .limit = 1110, .duration = 14 * 86400, .max_gap = 3600};
  coldhold_TrackerOrBadPlan made =
    coldhold_Tracker_new(loaded_at, (coldhold_ProbeSlice){&probe, 1}, (coldhold_OptionSlice){&option, 1});
  if (made.kind != coldhold_TrackerOrBadPlan_ok) return 1;

  for (int hour = 0; hour < 15 * 24; hour++) {
    coldhold_Reading reading = {.probe = 1, .at = loaded_at + hour * 3600, .temperature = 1200};
    coldhold_Update update = coldhold_Tracker_add(&made.ok, (coldhold_ReadingSlice){&reading, 1});
    if (update.refused.size > 0) printf("A reading was refused at hour %d\n", hour);
    for (size_t i = 0; i < update.events.size; i++) {
      uint8_t kind = update.events.data[i].kind;
      if (kind == coldhold_Event_completed) printf("Completed at hour %d\n", hour);
      if (kind == coldhold_Event_withdrawn) printf("Withdrawn at hour %d\n", hour);
    }
    coldhold_drop_Update(&update);
  }
  coldhold_drop_Tracker(&made.ok);
}
```
```sh
stet release coldhold.stet --lib c -o dist/c
cc -O2 -iquote dist/c daemon.c dist/c/libcoldhold.a -pthread -o dist/daemon
dist/daemon  # Completed at hour 336
```
hosts/c/demo.c is built the same way. It follows a voyage with three options, a dropped link and a probe that dies, and prints every event.

| `coldhold_Tracker_…` | What it does |
|-|-|
| `new` | Begins to follow a shipment, given its start, probes and options. |
| `add` | Takes a batch of readings. Returns events, and the readings that it refused. |
| `close_gaps` | Says that a probe has nothing more to send up to a time. Call it once a backlog is in, or the earliest times go on counting on readings that will never come. Returns events. |
| `hand_over` | Records that a spare took over from another probe, at a past or future time. Returns events. |
| `cancel_handover` | Cancels a past or future handover that was recorded by mistake. Returns events. |
| `holds`, `breaks`, `gaps`, `outlook` | Say how one option stands now. |
| `shifts` | Lists which probe held each post, and when. |

| Event | What it means |
|-|-|
| `completed` | A hold has lasted for its option's duration. |
| `withdrawn` | A completed hold turned out to be false. Its `cause` is a late `reading`, a `handover` that was recorded, or the `cancellation` of one. |
| `merged` | A completed hold is still true, and is now part of one that starts earlier. |
| `broken` | A probe went over an option's limit. |
| `forecast` | An option's outlook changed. It's `met` at a time, `possible` at a time and no sooner, or `impossible`. |

A hold is known by its option and its start. dist/c/coldhold.h describes every field, and NOTES.md has the finer rules.

Free each result that has a list with its `coldhold_drop_…` function, and with its heap if it was made with one. Several threads may ask about a tracker at once, but none may use it while `add`, `close_gaps`, `hand_over` or `cancel_handover` runs, or while it's being freed. Running out of memory aborts the process, unless you guard against it as shown below. **Threads that ask at once mustn't share a heap.**

## When a probe's clock runs fast
The library reads no clock, so it believes each reading's time. Readings that are dated up to day 14 complete a hold even if they're sent on day 10, and `gaps` shows nothing amiss.

**Hold back each reading until your own clock reaches that reading's time,** and send it then. Until it's been sent, don't close its probe's gaps through its time. Tell someone of a reading that's far ahead, since one that's dated in milliseconds would wait forever.

That stops a hold from being announced before its time, but it doesn't put the probe's clock right. The reading still counts for the time that it's dated, and not for the time at which it was really taken. So a hold can still rest on misdated readings, and a warm one is heard of late.

## After a restart
A tracker keeps everything in memory, so save what you send it, and the readings that you're holding back. After a restart, take these steps in this order, and send the new tracker nothing else until they're done.

1. Make a new tracker, with the same start, probes and options.
2. Send the handovers that are still on record. Leave out those that were cancelled, and the cancellations too. Send them in the order in which they were first accepted, except that one which was cancelled and recorded again goes where it was recorded again.
3. Send the closings, in any order.
4. Send **all of the readings in one call of `add`,** from every probe and every batch, in any order. Don't split them up, since a later part could withdraw a hold that an earlier one completed. Go on holding back any that are dated after your own clock.

Only the last step announces holds, and each of them is still a hold when the steps are done. It also announces the breaks again. A forecast from an earlier step takes no account of the readings. The new tracker can't withdraw a hold that the old one announced, so check those against `holds` afterward.

## Guarding against running out of memory
Make each call inside `coldhold_TRY`, with a *heap*, which keeps track of the memory that its calls take. A call that runs out then gives `coldhold_OUT_OF_MEMORY`, and the process carries on.

- **A heap is for one thread at a time,** even if the calls only ask or free. Two threads that use one at once can get wrong answers or crash, and can't count on being told `coldhold_HEAP_BUSY`.
- **So give each thread that asks a heap of its own.** A question may use any heap, and its answer belongs to that one. If it runs out, the tracker is lost only if that was the tracker's heap.
- **Free each value inside `coldhold_TRY`, with the heap that it was made with.** That goes for the tracker and for every result. A plain `coldhold_drop_…` would crash, and is only for a value that was made with no heap.
- **Change a tracker only with the heap that it was made with.** The calls that change one are `add`, `close_gaps`, `hand_over` and `cancel_handover`. If threads take turns, hold a lock for reading while you ask. Hold it for writing from before any call with the tracker's heap until you've freed its result.
- Start a heap zeroed, and don't move or copy it once it's been used. To cap its memory, set its `limit`. Once all of its values are freed, it holds nothing and needs no freeing itself.
- **If a call runs out, everything that was made with its heap is lost,** and has been freed for you. Don't read, ask about or free any of it, not even an earlier result. The heap gives `coldhold_HEAP_LOST` from then on, but other heaps don't know of the loss. So if the tracker was lost, stop the other threads from asking before you release the lock, and restart with a new heap.

This is the whole pattern, and is built like daemon.c:

```c
#include <pthread.h>
#include <stdio.h>
#include "coldhold.h"

static coldhold_Heap heap;
static coldhold_Tracker tracker;

// Any number of threads may run this at once, while nothing changes the tracker.
static void *ask(void *unused) {
  coldhold_Heap own = {0};
  coldhold_HoldListOrNone holds;
  if (coldhold_TRY(&own, holds = coldhold_Tracker_holds(&tracker, 1)) == coldhold_RETURNED) {
    if (holds.is_some) printf("Holds: %zu\n", holds.value.size);
    coldhold_TRY(&own, coldhold_drop_HoldListOrNone(&holds));
  }
  return unused;
}

int main(void) {
  int64_t loaded_at = 1800000000;
  coldhold_Probe probe = {.id = 1, .offset = 0, .is_required = true};
  coldhold_Option option = {.id = 1, .limit = 1110, .duration = 14 * 86400, .max_gap = 3600};
  coldhold_TrackerOrBadPlan made;
  coldhold_TryStatus status = coldhold_TRY(&heap, made =
    coldhold_Tracker_new(loaded_at, (coldhold_ProbeSlice){&probe, 1}, (coldhold_OptionSlice){&option, 1}));
  if (status != coldhold_RETURNED || made.kind != coldhold_TrackerOrBadPlan_ok) return 1;
  tracker = made.ok;

  coldhold_Reading batch[360];
  for (int hour = 0; hour < 360; hour++) {
    batch[hour] = (coldhold_Reading){.probe = 1, .at = loaded_at + hour * 3600, .temperature = 500};
  }
  coldhold_Update update;
  status = coldhold_TRY(&heap, update = coldhold_Tracker_add(&tracker, (coldhold_ReadingSlice){batch, 360}));
  if (status != coldhold_RETURNED) return 1;  // The tracker is lost, so there's nothing to free.
  printf("Events: %zu\n", update.events.size);
  coldhold_TRY(&heap, coldhold_drop_Update(&update));

  pthread_t threads[2];
  int started = 0;
  while (started < 2 && pthread_create(&threads[started], NULL, ask, NULL) == 0) started++;
  for (int i = 0; i < started; i++) pthread_join(threads[i], NULL);

  coldhold_TRY(&heap, coldhold_drop_Tracker(&tracker));
  printf("Bytes left: %zu\n", heap.size);
}
```

## When a probe dies
Each required probe begins with a *post*, which goes by that probe's id. A probe that holds no post is a *spare*. It's the posts that have to be covered, so a spare that was reading beside a dead probe can keep the days already earned:

```c
coldhold_EventListOrBadHandover recorded = coldhold_Tracker_hand_over(&tracker, dead_probe, spare, at);
```

From the second `at` on, the spare holds the post. The old probe becomes a spare, and may take any post later. The time for which one probe holds a post is a *shift*, and a post's readings are those that each probe took during its shift. So the last reading before a handover and the first from then on must both be cold, and within `max_gap`.

- **Stop pushing a probe's readings once it's out of the fruit.** Any probe's warm reading breaks a hold, even after that probe has handed over.
- While a probe has a handover on record, it can't be given another for that time or earlier. That's so even if the first is still in the future, so cancel that one first.
- A handover can withdraw a hold, as when the spare's readings haven't come yet. The hold is completed again if they cover it.
- It's refused as `unknown_probe`, `bad_time`, `out_of_order`, `no_post` or `not_spare`, and then nothing changes. Repeating one that's on record is harmless.

## When a handover was a mistake
Cancel it by the same probes and time that it was recorded with, and then record the right one, if there is one:

```c
coldhold_EventListOrBadCancellation cancelled = coldhold_Tracker_cancel_handover(&tracker, dead_probe, spare, at);
```

The old probe keeps its post, and every answer is as if that handover had never been recorded. Readings, closings and the other handovers stay as they are.

- **Cancel a probe's handovers latest first.** If either probe has a later handover, the call is refused as `out_of_order`, since that one depends on this one. Cancel the later ones, and record again any that were right.
- **Correcting a handover takes several calls, and a hold that's announced between them may not outlast them.** Release no fruit until the last is done, and then ask `holds`. That also goes for a restart in the middle of a correction.
- It's refused as `not_recorded` if no handover on record has just those probes and that time, as when it's already been cancelled. A refused call changes nothing.
- A cancellation can withdraw a hold that rested on the spare's readings. The `cause.kind` is then `coldhold_Cause_cancellation`, and `cause.cancellation` is the handover.
- **Stop resending a handover once it's cancelled.** It would be judged as a new one, and could be recorded again.

## Options in the wrong unit
An option's `duration` and `max_gap` are both in seconds. A plan is refused as `bad_max_gap`, with the option's id, if `max_gap` is longer than `duration`, or longer than 86400 seconds, which is a day. Equal to either is allowed.

That catches an hour's `max_gap` in milliseconds, or a `duration` of 14 beside an hour's `max_gap`. A wrong unit that stays within both limits isn't caught. A minute in milliseconds, 60000, is accepted for a 14-day hold, and allows silences of over 16 hours.

## Temperatures that can't be true
- A reading of -40 °C or colder, before its offset is added, is refused as `too_cold`, whether or not its probe is required. That catches a fault code such as -127 °C. It's as if the reading had never come: it covers no time, ends no gap and doesn't end a warm spell.
- So the coldest reading is -39.999 °C, and a plan that needs a colder one is refused. A limit of -40 °C or colder is a `bad_limit`, and an offset that puts -39.999 °C over an option's limit is a `bad_offset`.
- A plan is also refused with `bad_offset` if any probe's offset is more than 5 °C either way. Exactly 5 °C is allowed.
- No reading is too warm. A fault code such as +85 °C counts as a warm reading, and breaks a hold.

A probe that's stuck at a believable value still can't be caught, and nor can one whose clock is wrong. A fault code that's warmer than -40 °C can still count as cold, so drop any such code before you push readings.

## What's proved
These hold for every plan and every series of calls on one tracker. The *answers* are what `holds`, `outlook`, `breaks`, `gaps` and `shifts` return, and not the events. The claims are in coldhold.stet, and the laws about several calls are in proved.stet.

**Readings**
- The answers rest on the readings that you sent, with their offsets added. No valid one is lost, except to a warmer one for the same probe and second, and none is made up.
- A plan, a reading or a closing is refused if it's bad, and never otherwise. The reason that's given is true of it. Which of several is given is only tested.
- A refused reading changes no answer, and a batch of nothing else gives no events. That the rest of a batch gives just the same events without it is only tested.
- Sending readings again changes nothing, and gives no events.
- The same readings, closings and handovers give the same holds, outlooks, breaks and gaps, in whatever order and batches the readings come. The events on the way do depend on the order.

**Handovers**
- A handover is refused just when one of the reasons in NOTES.md applies. It gives the first that does, and nothing changes. A repeat succeeds, changes nothing and gives no events.
- An accepted one gives the old probe's post to the new probe from its second on. It changes no other post, no reading and no closing. Only a handover or a cancellation changes who holds a post.
- Every post has one probe at each second, and no probe ever holds two posts at once.
- The answers are the same whether a handover is recorded before, among or after the readings and closings.
- `shifts` has every shift at its full length and nothing else, in the plan's order of posts and then earliest first.

**Cancellations**
- A cancellation is refused just when the handover isn't on record or one of its probes has a later one, with the right reason, and then nothing changes.
- An accepted one takes that handover off the record, and gives the post back to the old probe from its second on. It changes no other post and no other handover, loses no reading and reopens none of a probe's closed seconds.
- The answers are then as if that handover had never been recorded. That a new tracker accepts the remaining handovers after a restart is only tested.
- A new handover can always be cancelled straight away, and that leaves every answer as it was before.
- The answers are the same whether a cancellation comes before, among or after the readings and closings.

**Holds**
- Every hold that's returned, or announced as completed or merged, lasts for its option's duration, and doesn't start before the shipment does. No probe has a reading over the limit in it, whatever handovers there were. At each second of it, every post's nearest readings on both sides are cold, and no more than `max_gap` apart.
- `holds` returns every such period, at its full length and earliest first.
- No hold rests on a silence of more than a day, or one that's longer than its option's duration.
- No hold runs past the latest reading that was sent. So if you hold readings back as this page says, none runs past your own clock.
- No hold rests on a reading of -40 °C or colder, or on an offset of more than 5 °C either way. So each second of one lies between two believable readings for each post, which were really sent by the probes that held it then, and whose own figures are at most 5 °C over the limit.

**Outlooks**
- An outlook is `met` just when there's a hold, and gives the time at which the first was met.
- Each of a probe's seconds, past or future, is *open* until `close_gaps` closes it. That call closes one probe's seconds up to the given time, and changes nothing else. No other call closes or reopens them. But a post goes by the closings of the probe that holds it, so a handover or a cancellation can turn a closed gap into an open one.
- If an outlook is `possible`, a cold reading from each probe for every open second would meet the option at that time. Every probe is able to send a cold reading that would be accepted.
- No readings for open seconds would meet it sooner, or at all if it's `impossible`. A reading for a time that you've closed can still do so, and so can a handover or a cancellation.

**Breaks and gaps**
- `breaks` has the first reading of each warm spell, except for the warmth of loading. If a probe has held a post since the start, and its first reading is warm and within `max_gap` of the start, that spell is left out, however long it lasts. So fruit that never cools may have no break.
- `gaps` has each silence of a post up to `now` that's too long, in one piece for each shift. A piece is open if its last second is.
- Both lists have nothing else and nothing twice. They come earliest first, and then in the order of the plan's probes.
- Each probe's first warm reading after a hold is a break, so no warm spell hides the reading that ended one.

**Events**
- A call announces each hold that it completes. One whose start has moved counts as a new hold.
- A call withdraws a hold just when it makes it false somewhere from its start until it was met. If only the hold's end moves, even to an earlier time, there's no event, so ask `holds` for the end.
- A batch's withdrawal names the first warm reading in the time that the hold needed. Which of two in one second it names is only tested. A handover or a cancellation names itself.
- A hold that's still true, but is now part of one that starts earlier, is announced as merged. It keeps as much of its old length as is still true.
- Every break is announced, and only once. Every change of outlook is announced, with the new outlook.
- There are no other events, and a call's events come in the order that NOTES.md gives.

**Restarts**
- Until a tracker has a reading, no call announces a hold. Its first batch withdraws and merges none, and each hold that it announces is one of the tracker's holds, at its full length. So the steps for a restart announce no hold that they then withdraw.

No input makes the library panic. No rule is left to a check at run time.

## Where the proofs stop
- They're about the Stet code, and take the claims of Stet's standard library as given. They don't cover time, memory or the calls from C.
- They don't cover what the daemon was told before a restart, or whether it follows the steps on this page.
- What counts as a hold, a break or a gap is written out in `spec fn`s, by the rules in NOTES.md. If one of those rules misreads a buyer's terms, the proofs do too.

## What's tested
The answers and the events are also compared with a slow model that shares no code with the library or its claims. That's done on generated voyages of 30 and 300 seconds, with one to four probes, one to three options, and handovers and cancellations both good and bad. Those have readings on both sides of -40 °C, and are also sent without their refused readings, to see that the events are the same. Each is also restarted by the steps above, and sent by a daemon that holds readings back for its own clock.

test/hosts.sh runs the demo, the two programs on this page and the tests in C, which include several threads at once, with and without heaps, freeing every kind of result with its heap, and running out of memory. It also sends 40 days of readings from 8 probes, one a minute each, in eight ways. A reading then costs about 10 µs when they come singly and in order, and about 20 µs when the whole voyage comes newest first or there's a handover every day. Recording or cancelling a handover looks at every reading, and takes 1 or 2 ms. The process stays under 50 MB.

Three things make the work grow faster than the readings. None is a real use, since the probes report once a minute at most, holds last for days and few probes die.
- Each `add` looks at all of an option's holds, and at up to one covered stretch for each `duration` that the readings span. That's a handful if holds last for days. With thousands of one-minute holds, or a clock that scatters its readings over the years, a call takes 0.3 ms or more.
- Each `add` also looks at every shift, for about 1 µs an option. With 5,000 handovers and one option, a call takes 5 ms.
- A late reading moves all of its probe's later ones. At one reading a second, a two-day backlog that comes after the next two days takes 5 s for each probe. Sent first, it takes 0.03 s.
