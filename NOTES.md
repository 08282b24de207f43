# Notes

## Open questions
- **Is a reading exactly at the limit cold enough?** The spec says both "below a set temperature" and "over the limit breaks it". It counts as cold. For a buyer who means strictly below, give a limit that's one thousandth of a degree lower.
- **Can a probe that isn't required break a hold?** It can, since the spec says "all of a shipment's probes" and "a single reading". Only its silence is forgiven. Leave a probe that mustn't count, such as an air probe that sees defrosts, out of the plan.
- **Is a completed hold final?** No. A late reading over the limit withdraws it, and the library says so.
- **When is a gap resolved?** When readings fill it, or when the daemon says that the probe has nothing more to send for that time. It never times out.

## Rules that must always hold
1. No hold has a reading over the limit in it, from any probe, once the probe's offset is added.
2. No hold has a moment that a required probe didn't cover with cold readings, close enough together.
3. Receiving the same readings twice never changes the result, and nor does the order in which they arrive.
4. Fruit that did stay cold for long enough gets its hold, however late the readings come.
5. The earliest time that's given for an option can really be reached, and no earlier one can.
6. The daemon is told of every hold that's completed, and of every such hold that turns out to be false.
