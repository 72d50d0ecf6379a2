# Notes

## Open questions
SPEC.md is a brief, so these were decided here. The owner may want them otherwise.

- **Is a group throttled everywhere at once?** No, a core at a time. It's parked on a core whose
  slice is empty when the pool is empty too, and other cores finish the slices that they hold.
- **Does an idle core give its slice back?** No. The slice stays there until it's used or the period
  ends, so a dry pool stays dry and "parked until the next refill" has no exception. Linux hands
  back all but 1ms, and so strands less than this kernel does with slices of the same size.
- **Does unused time carry over?** No. At a refill, what's left in the pool and on the cores expires.
- **Do requests move between cores?** No. They're dealt to cores in turn, and stay there.

## Rules that must always hold
1. A task runs only while its group and every ancestor have time left, so no group uses more than
   its quota in a period.
2. Time granted always equals time used, time still held and time expired, exactly.
3. Throttling one group never stops an unrelated group that has quota available.
4. A throttled group stays parked until the next refill of the group that ran dry.
5. Trips to the shared pool are rare: a core goes only when its slice is empty, and takes a whole
   slice or all that's left.
6. Every request is reported once, even if it never finished, and each microsecond that it took is
   put down to running, being throttled or waiting for a core.

## Other rules that a user would notice
- A task pays as it starts to run, up to the end of its work, its turn, a slice or a period. That
  time is spoken for, so a group that wakes on the same core meanwhile can't count on it.
- A group fetches its slices when it wakes on a core, from every level that lacks one or from none.
- A refill serves cores in the order they were parked. A core that gets nothing is parked again.
- If several levels are dry, the stall is put down to the innermost, until that one's refill.
- A group's stall on a core starts when it wakes or its turn comes, and finds no time. Until then
  its requests count as queued.
- At any one moment, pools are refilled, then parked groups wake, then bursts arrive in the file's
  order, and then cores choose what to run, lowest first.
- Nothing arrives or is refilled at the moment that the run ends, but a request can finish then.
- A period that the end of the run cuts short strands nothing.
