# Notes

## Open questions
None.

## Rules that must always hold
1. No hold has a reading over the limit in it, from any probe, once the probe's offset is added.
2. No hold has a moment that a required probe didn't cover with cold readings, close enough together.
3. Receiving the same readings twice never changes the result, and nor does the order in which they arrive.
4. Fruit that did stay cold for long enough gets its hold, however late the readings come.
5. The earliest time that's given for an option can really be reached, by readings that would be accepted, and no earlier one can.
6. The daemon is told of every hold that's completed, and of every such hold that turns out to be false.
7. Each probe's first warm reading after a hold is among the breaks.
8. No hold rests on a reading of -40 °C or colder, before its offset is added, or on an offset of more than 5 °C either way.
9. A refused reading changes no answer and gives no event.

## Other rules
- A reading exactly at the limit is cold. For a buyer who means strictly below, give a limit that's one thousandth of a degree lower.
- A probe that isn't required can break a hold. Only its silence is forgiven. Leave a probe that mustn't count, such as an air probe that sees defrosts, out of the plan.
- Such a probe needn't read cold again before a hold starts. It vouches only for the seconds at which it reads, so a hold can start one second after its warm reading.
- A completed hold isn't final. A late warm reading withdraws it, and the library says so.
- A gap never times out. It's resolved when readings fill it, or when the daemon says that the probe has nothing more to send for that time.
- A gap of exactly `max_gap` is allowed. Each option has its own, and a plan's options and offsets can't be changed later.
- A hold is never stretched before a required probe's first reading, or past its last. A required probe's warm reading spoils the time out to its readings on each side. Another probe's spoils only its own second.
- Of two readings from one probe for the same second, the warmer is kept. So a reading can't be corrected downward.
- A reading is refused if its probe isn't in the plan, its time is before the start or after the year 9999, or it's too cold. The first of those that applies is its reason. The rest of its batch is used.
- A reading that begins a probe's warm spell is a break, even if no hold was running, since late readings could yet show that one was. One that continues a spell isn't, even if it withdraws a hold. A warm reading continues a spell if the probe's previous one was warm and no more than `max_gap` earlier. For a probe that isn't required, there must also be no room for a whole hold between the two. A required probe's first reading isn't a break if it's within `max_gap` of the start, since fruit is often loaded warm. Another probe's is, if it's warm.
- Each break is announced once, and is never taken back. If a late reading shows that the spell began sooner, that one is announced too, and `breaks` lists only that one.
- The earliest time supposes a cold reading for every second that isn't closed, so it may be in the past, or count from one second after a warm reading. Once an option is met, its outlook is the time of its first completed hold.
- `gaps` leaves out the readings that are dated after `now`, so no gap reaches past it.
- Closing gaps can't be undone, and never changes a hold. A reading for a closed time is still used.
- A batch's events are grouped by option, in the plan's order. Within an option come its breaks, then the holds that it lost or merged, then those that it completed, and then its forecast. Each of those comes earliest first.
- A withdrawn hold is given as it stood before the batch. So is a merged one, except that it ends sooner if the batch also had a warm reading for its last part.
- A withdrawal names the first warm reading in the time that the hold needed, which runs from its start until it was met. For a required probe, that reaches out to its nearest reading on each side.
