# Notes

## Rules that must always hold
1. No hold has a reading over the limit in it, from any probe, once the probe's offset is added. No handover hides one.
2. No hold has a moment that a post didn't cover with cold readings, close enough together. A post's readings are those that each probe took during its shift there.
3. Receiving the same readings twice never changes the result, and nor does the order in which they arrive.
4. Fruit that did stay cold for long enough gets its hold, however late the readings come.
5. The earliest time that's given for an option can really be reached, by readings that would be accepted, and no earlier one can. Only the handovers that are on record count.
6. The daemon is told of every hold that's completed, and of every such hold that turns out to be false.
7. Each probe's first warm reading after a hold is among the breaks.
8. No hold rests on a reading of -40 °C or colder, before its offset is added, or on an offset of more than 5 °C either way.
9. A refused reading changes no answer and gives no event.
10. No probe ever holds two posts at once.
11. The answers are the same whether a handover is recorded, or cancelled, before, among or after the readings and closings.
12. Recording a new handover and then cancelling it leaves every answer as it was before.
13. Cancelling never loses a reading or reopens a second that was closed for a probe.
14. Using threads and heaps as README.md says never causes a wrong answer or a crash.
15. No hold rests on a silence of more than a day, or one that's longer than its option's duration.
16. A restart done as README.md says announces no hold that it then withdraws.

## Other rules
- A reading exactly at the limit is cold. For a buyer who means strictly below, give a limit that's one thousandth of a degree lower.
- A spare can break a hold, even one that has handed over. Only its silence is forgiven. Leave a probe that mustn't count, such as an air probe that sees defrosts, out of the plan.
- A spare needn't read cold again before a hold starts. It vouches only for the seconds at which it reads, so a hold can start one second after its warm reading.
- A completed hold isn't final. A late warm reading, a handover or a cancellation can withdraw it, and the library says so.
- A gap never times out. It's resolved when readings fill it, or when the daemon says that the probe has nothing more to send for that time.
- A gap of exactly `max_gap` is allowed. Each option has its own, and a plan's options and offsets can't be changed later.
- A `max_gap` that's too long ranks among a plan's faults as one of 0 does: after its own option's limit and duration, and before a later option's numbers or any offset.
- A hold is never stretched before a post's first reading, or past its last. A post's warm reading spoils the time out to that post's readings on each side. A spare's spoils only its own second.
- Of two readings from one probe for the same second, the warmer is kept. So a reading can't be corrected downward.
- A reading is refused if its probe isn't in the plan, its time is before the start or after the year 9999, or it's too cold. The first of those that applies is its reason. The rest of its batch is used.
- A reading that begins a probe's warm spell is a break, even if no hold was running, since late readings could yet show that one was. One that continues a spell isn't, even if it withdraws a hold. A warm reading continues a spell if the probe's previous one was warm and no more than `max_gap` earlier. The first reading of a probe that has held a post since the start isn't a break if it's within `max_gap` of the start, since fruit is often loaded warm. Another probe's is, if it's warm.
- Breaks follow each probe's own readings, and not a post's.
- Each break is announced once, and is never taken back. If a late reading shows that the spell began sooner, that one is announced too, and `breaks` lists only that one. A handover or a cancellation can also add a reading to `breaks`, which is announced, or take one off it, which isn't.
- The earliest time supposes a cold reading for every second that isn't closed, so it may be in the past, or count from one second after a warm reading. Once an option is met, its outlook is the time of its first completed hold.
- Closings stay with the probe. A post's second is open if it's open for the probe that holds the post then. So a cancellation puts the post back under the old probe's closings, even if the new probe had closed more.
- A gap is measured between a post's readings. One that crosses a handover is listed in pieces, one for each shift, however short. Each piece names that shift's probe, and is open or closed by that probe's closings. Pieces that start together come in the plan's order of the probes that they name.
- `gaps` leaves out the readings that are dated after `now`, so no gap reaches past it.
- Closing gaps can't be undone, and never changes a hold. A reading for a closed time is still used.
- The events of a batch, a handover or a cancellation are grouped by option, in the plan's order. Within an option come its breaks, then the holds that it lost or merged, then those that it completed, and then its forecast. Each of those comes earliest first.
- A withdrawn hold is given as it stood before the call. So is a merged one, except that it ends sooner if the call also made its last part false.
- A batch's withdrawal names the first warm reading in the time that the hold needed, which runs from its start until it was met. For a post, that reaches out to its nearest reading on each side. Of two in one second, it names the one whose probe comes first in the plan.
- A handover's withdrawal names the handover, even if it gave the post a warm reading. A cancellation's names the cancellation in the same way.
- Repeating a handover that's on record succeeds, with no change or events. Any other is refused if either probe isn't in the plan, its time is before the start or after the year 9999, either probe already has a handover at that time or later, the old probe holds no post then, or the new one holds one. The first of those that applies is its reason.
- A cancelled handover is off the record, however often it had been repeated. The answers are as if it had never been recorded, and it makes no other `out_of_order`. If it's sent again, it's judged as a new one.
- A cancellation is refused as `not_recorded` if no handover on record has just those probes and that time. Otherwise it's refused as `out_of_order` if either probe has a later handover. Later handovers between other probes don't matter.
