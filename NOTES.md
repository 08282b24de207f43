# Notes

## Rules that must always hold
1. No hold has a reading over the limit in it, from any probe, once the probe's offset is added. No handover hides one.
2. No hold has a moment that a post didn't cover with cold readings, close enough together. That's never more than a day apart, or more than the option's duration.
3. No hold rests on a reading of -40 °C or colder, before its offset is added, or on an offset of more than 5 °C either way.
4. Fruit that did stay cold for long enough gets its hold, however late the readings come.
5. Receiving the same readings twice never changes the result. Nor do the answers depend on the order in which readings arrive, or on whether a handover is recorded, or cancelled, before, among or after the readings and closings.
6. The earliest time that's given for an option can really be reached, by readings that would be accepted, and no earlier one can. Only the handovers that are on record count.
7. The daemon is told of every hold that's completed, and of every such hold that turns out to be false.
8. Each probe's first warm reading after a hold is among the breaks.
9. A refused reading changes no answer and gives no event.
10. No probe ever holds two posts at once.
11. Cancelling a handover leaves every answer as if it had never been recorded. It never loses a reading, or reopens a second that was closed for a probe.
12. Using threads and heaps as README.md says never causes a wrong answer or a crash.
13. A restart done as README.md says announces no hold that it then withdraws.

## Other rules
**Plans**
- A plan can't be changed later. It's refused for the first of these faults:
  1. Its start is before 1970, or after the year 9999.
  2. No probe is required, or else a probe's id is repeated.
  3. It has no option, or else an option's id is repeated.
  4. For each option in turn: its limit is -40 °C or colder, its duration is under a second or over `latest_time`, or its `max_gap` is under a second, longer than its duration or longer than a day.
  5. For each probe in turn: its offset is more than 5 °C either way, or puts -39.999 °C over an option's limit.

**Holds**
- A reading exactly at the limit is cold. For a buyer who means strictly below, give a limit that's one thousandth of a degree lower.
- Of two readings from one probe for the same second, the warmer is kept. So a reading can't be corrected downward.
- A hold is never stretched before a post's first reading, or past its last. A post's warm reading spoils the time out to that post's readings on each side.
- A spare's silence is forgiven, and its warm reading spoils only its own second, so a hold can start one second later. Leave a probe that mustn't count, such as an air probe that sees defrosts, out of the plan.

**Breaks**
- A break is the reading that begins a probe's warm spell, even if no hold was running, since late readings could yet show that one was. A warm reading continues a spell if the same probe's previous one was warm and no more than `max_gap` earlier. It's then no break, even if it withdraws a hold.
- A probe's first reading isn't a break if it's within `max_gap` of the start, and the probe has held a post since the start, since fruit is often loaded warm.
- Each break is announced once, and is never taken back. If a late reading shows that the spell began sooner, that one is announced too, and `breaks` lists only that one. A handover or a cancellation can also add a reading to `breaks`, which is announced, or take one off it, which isn't.

**Gaps and outlooks**
- A gap is measured between a post's readings, leaving out those that are dated after `now`, so none reaches past it. One that crosses a handover is listed in pieces, one for each shift, however short, and each names that shift's probe.
- Each of a probe's seconds, past or future, is open until it's closed. Closing never changes a hold, and a reading for a closed second is still used.
- A post's second is open if it's open for the probe that holds the post then, and a gap's piece is open if its last second is. So a handover or a cancellation can turn a closed gap into an open one.
- The earliest time supposes a cold reading for every open second, so it may be in the past, or count from one second after a warm reading. Once an option is met, its outlook is the time of its first completed hold.

**Events and their order**
- A hold is withdrawn just when it turns out false somewhere in the time that it needed, which runs from its start until it was met. It's given as it stood before the call. So is a merged one, except that it ends sooner if the call also made its last part false.
- A batch's withdrawal names the first warm reading in the time that the hold needed. For a post, that reaches out to its nearest reading on each side. A handover's or a cancellation's names that call, even if it gave the post a warm reading.
- A call's events are grouped by option, in the plan's order. Within an option come its breaks, then the holds that it lost or merged, then those that it completed, and then its forecast. Each of those comes earliest first.
- `holds`, `breaks` and `gaps` come earliest first. The plan's order of probes settles a tie in those lists, or between two readings that a withdrawal could name. `shifts` comes in the plan's order of posts, and then earliest first.
