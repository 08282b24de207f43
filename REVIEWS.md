# Reviews

## 2027-01-09, at cd767e0
**No bug was found.**

### What was tried
All of it called the released library from C.
- 10,000 random voyages of 40 calls each, against a model written for this review from NOTES.md. Every event, refusal and answer matched. They had about 41,000 handovers and 28,000 cancellations, many ties, extreme ids and temperatures, and times at the very start and at the end of the year 9999. Each was then sent again, and replayed backward into a new tracker.
- The ticket's six cases, README.md's example, each kind of bad plan, and empty batches.
- Eight threads asking about one tracker, and trackers freed by another thread. Memory stayed level there, and valgrind found nothing in 60 of the voyages.
- 40 days of readings from 8 probes, one a minute, in order, backward and shuffled. As one batch they took under 1 s, and singly 8 to 68 µs each. With every other reading over all three limits, a handover took up to 0.1 s and the process 170 MB, which is more than README.md's voyages take. 60 days from 24 probes with 8 options took 3 s as one batch, and 139 s singly.

### For the owner to decide
Each of these follows the rules as they're written, but could hurt a user. Unless one says otherwise, the option is 1.110 °C for 14 days, `max_gap` is an hour, and probes read 0.5 °C hourly.

1. **A restart can announce a false hold.** Probes 1 and 2 read for 14 days, and 2 handed over on day 5 to a spare that's silent, so there's no hold. Resending in the order that README.md lists, with the readings first, gives `completed`, and only the handover then withdraws it. With the handover first there's no event. Should README.md say to send the handovers first, and to ignore events until the replay is over?
2. **Fruit that never cools gives no break.** A required probe reads 25 °C from the start for 15 days. There's no `broken` event, `breaks` and `gaps` are empty, and only the forecast moves. The allowance for fruit that's loaded warm has no time limit.
3. **A hold's end can be cut with no event.** A hold is announced as completed from day 0 to day 20. A handover to a silent spare on day 15 cuts it to just under 15 days, and returns no events. The option is still met, but a daemon that saved the announced `end` has five days that nothing covers.
4. **A handover or a cancellation that's delivered twice can undo a correction.** Probe 2 reads until hour 120, and probes 1 and 3 for 14 days. Cancel 2 to 3 at hour 121, and a second copy of that handover completes the hold again. README.md warns of that, but not of the reverse: once it's been recorded again, a second copy of the cancellation withdraws the hold.
5. **Correcting an earlier handover can announce a false hold on the way.** This comes of the open question in NOTES.md. Take those readings, with 2 to 3 at hour 144, 3 to 4 at hour 240, and probe 4 silent after hour 200. Moving the first handover to hour 121 takes four calls. The third gives `completed`, and the fourth withdraws it.
6. **A mistyped closing can't be undone.** Closing a probe through day 365 in place of day 2 makes the outlook possible on day 379. It stays so until the hold is completed on day 14. The only cure is to start again, as it was for handovers.
7. **A cancellation can make a closed gap open.** With the ticket's plan, probe 1 reads from 0 to 120 and probe 2 from 0 to 40. Probe 2 hands over to 3 at 41, and 3 is closed through 120. Cancelling turns the closed gap from 41 to 120 into an open one of probe 2's, and the outlook goes from 221 back to 100. The ticket's "never reopens a closed second" holds for each probe, and not for a post.

Two more follow from rules that the owner has already settled. A fault code of -9.999 °C for twelve days completes a hold, and a hold starts one second after a spare's last reading of 25 °C.

## 2027-01-09, second review, at ebe9333
**One bug was found.** This review looked where the first didn't: at memory and linking from C, at awkward loads, and at the gaps that README.md and NOTES.md name.

### Bug: threads that ask at once inside `coldhold_TRY` get wrong answers, or crash
**Input.** Make a tracker inside `coldhold_TRY(&heap, …)`, starting at 1800000000, with one required probe and no offset. Option 0 is 1.110 °C for 14 days, option 1 is 1.670 °C for 16 days, and `max_gap` is an hour. With the same heap, add a reading of 0.5 °C for each hour from 0 to 359. Then have two threads each do this 200,000 times, one for each option, while nothing changes the tracker:

```c
coldhold_OutlookOrNone outlook = {0};
coldhold_TryStatus status = coldhold_TRY(&heap, outlook = coldhold_Tracker_outlook(&tracker, option));
```

**Right answer.** Option 0 is `met` at 1801209600 and option 1 is `possible` at 1801382400, or else the status is `coldhold_HEAP_BUSY`. README.md says that several threads may ask about a tracker at once, and in the same paragraph offers `coldhold_TRY`. coldhold_rt.h says that a call isn't made if one that's still running has its heap. Neither says to keep a heap to one thread at a time.

**What it did.** Of 200 runs on four cores, each stopped at its first fault, only 68 were right throughout.
- 73 gave a wrong outlook with the status `coldhold_RETURNED`. In 66 it was `impossible`, three times for the option that had been met. Six gave a date in January 1970, and one said that the met option was only `possible`.
- 51 died of a segmentation fault.
- 8 gave some other status, though no memory was short.

`coldhold_try_Tracker_outlook` does the same. With a lock around the call, or with NULL or a heap of the thread's own for the question, 30 runs of each were right.

### What else was tried
All of it called the released library from C, and found nothing.
- Failing each allocation in turn, in a voyage that uses every call: 6,997 with no heap and 60 with one, and 1,217 heap limits that were too small. Each gave `coldhold_OUT_OF_MEMORY`, and the heap with its own allocator gave every block back.
- One tracker moved in memory and used by 100,000 short-lived threads in turn, on the smallest stack, and 3 million repeated readings inside `coldhold_TRY`. Memory stayed level.
- The C tests and the demo at -O0 and -O3, as C99, linked statically and under gcc's sanitizers, which don't see inside the library. The tests also ran as a plugin that's loaded and unloaded, and a small caller ran as C++.
- 22 loads, with up to 200 probes and 11 million readings. A 40-day voyage from 8 probes took at most 25 s when it hovered at a limit or came newest first, and 59 s when it came newest first with a gap after every reading. Four loads were stopped at 150 s, and all are of kinds that README.md calls slow: two with clocks that scatter readings over a century, one with 14-second holds, and a whole year sent newest first.

### For the owner to decide
These follow the rules as they're written, and carry on from the seven above, with the same option and readings.

8. **Freeing a result outside `coldhold_TRY` crashes, if it was made inside with a heap.** An `add` that returns events, followed by a plain `coldhold_drop_Update`, gave a segmentation fault. The drop needs the same heap. README.md says only to free each result, and the header's rule names the calls that make, edit or take a value. Should README.md show the whole pattern?
9. **A clock that runs fast completes a hold early.** Readings dated up to day 14 give `completed` and `met` whenever they're sent, even on day 10. `gaps` with `now` at day 10 shows nothing amiss. Should the daemon be told to hold back readings that are dated after its own clock?
10. **One false warm reading can't be taken back.** A single +85 °C fault code on day 7 withdraws a completed hold and moves the outlook to day 21. Sending the right figure for that second does nothing. A warm reading that's misdated to day 13, and sent on day 2, moves it to day 27. The only cure is to start again, as it was for handovers.
11. **A handover doesn't get rid of a probe that fails warm.** Probe 2 hands over to a good spare on day 5, and sends +85 °C from then until day 15. The hold is withdrawn, and the outlook is day 29. README.md says to stop pushing a probe's readings once it's out of the fruit, but this one is still in it, and what has been pushed by the time anyone notices stays.
12. **An option in the wrong unit is accepted, and completes a hold.** With `max_gap` in milliseconds, 3600000, two readings 14 days apart complete one with no gap listed. With `duration` in days, 14, the first hour does. A mistyped offset is refused, but even a `max_gap` that's longer than `duration` isn't.
13. **A dead probe gives no event.** Probe 2 stops on day 2, and is never closed, since its backlog might yet come. On day 30 the outlook is still `possible` on day 14, and only `gaps` shows the silence. A daemon that follows just the events never learns that a handover is needed.
14. **A break's temperature can rise with no event.** A reading of 1.2 °C is announced as `broken`, and one of 15 °C then comes for the same probe and second. `breaks` has 15 °C, but a daemon that saved the event still has 1.2 °C.
