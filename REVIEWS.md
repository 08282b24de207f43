# Reviews

## 2027-01-09, at cd767e0
**No bug was found.**

### What was tried
All of it called the released library from C.
- 10,000 random voyages of 40 calls each, against a model written for this review from NOTES.md. Every event, refusal and answer matched. They had about 41,000 handovers and 28,000 cancellations, many ties, extreme ids and temperatures, and times at the very start and at the end of the year 9999. Each was then sent again, and replayed backward into a new tracker.
- The ticket's six cases, README.md's example, each kind of bad plan, and empty batches.
- Eight threads asking about one tracker, and trackers freed by another thread. Memory stayed level there, and valgrind found nothing in 60 of the voyages.
- 40 days of readings from 8 probes, one a minute, in order, backward and shuffled. As one batch they took under 1 s, and singly 8 to 68 µs each. With every other reading over all three limits, a handover took up to 0.1 s and the process 170 MB, which is more than README.md's voyages take. 60 days from 24 probes with 8 options took 3 s as one batch, and 139 s singly.

### For the owner to decide
Each of these follows the rules as they're written, but could hurt a user. Unless one says otherwise, the option is 1.110 °C for 14 days, `max_gap` is an hour, and probes read 0.5 °C hourly.

1. **A restart can announce a false hold.** Probes 1 and 2 read for 14 days, and 2 handed over on day 5 to a spare that's silent, so there's no hold. Resending in the order that README.md lists, with the readings first, gives `completed`, and only the handover then withdraws it. With the handover first there's no event. Should README.md say to send the handovers first, and to ignore events until the replay is over?
2. **Fruit that never cools gives no break.** A required probe reads 25 °C from the start for 15 days. There's no `broken` event, `breaks` and `gaps` are empty, and only the forecast moves. The allowance for fruit that's loaded warm has no time limit.
3. **A hold's end can be cut with no event.** A hold is announced as completed from day 0 to day 20. A handover to a silent spare on day 15 cuts it to just under 15 days, and returns no events. The option is still met, but a daemon that saved the announced `end` has five days that nothing covers.
4. **A handover or a cancellation that's delivered twice can undo a correction.** Probe 2 reads until hour 120, and probes 1 and 3 for 14 days. Cancel 2 to 3 at hour 121, and a second copy of that handover completes the hold again. README.md warns of that, but not of the reverse: once it's been recorded again, a second copy of the cancellation withdraws the hold.
5. **Correcting an earlier handover can announce a false hold on the way.** This comes of the open question in NOTES.md. Take those readings, with 2 to 3 at hour 144, 3 to 4 at hour 240, and probe 4 silent after hour 200. Moving the first handover to hour 121 takes four calls. The third gives `completed`, and the fourth withdraws it.
6. **A mistyped closing can't be undone.** Closing a probe through day 365 in place of day 2 makes the outlook possible on day 379. It stays so until the hold is completed on day 14. The only cure is to start again, as it was for handovers.
7. **A cancellation can make a closed gap open.** With the ticket's plan, probe 1 reads from 0 to 120 and probe 2 from 0 to 40. Probe 2 hands over to 3 at 41, and 3 is closed through 120. Cancelling turns the closed gap from 41 to 120 into an open one of probe 2's, and the outlook goes from 221 back to 100. The ticket's "never reopens a closed second" holds for each probe, and not for a post.

Two more follow from rules that the owner has already settled. A fault code of -9.999 °C for twelve days completes a hold, and a hold starts one second after a spare's last reading of 25 °C.
