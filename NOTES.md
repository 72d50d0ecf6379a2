# Notes

## Open questions
None.

## Rules that must always hold
1. A task runs only while its group and every ancestor have time left, so no group uses more than
   its quota in a period, and average use is never over 100%.
2. Time granted always equals time used, time still held and time expired, exactly. Time that's
   handed back is still held, and isn't granted again. The report never calls time expired that
   ACCOUNTS counts as held.
3. Throttling one group never stops an unrelated group that has quota available.
4. A throttled group stays parked until the quota that ran dry has time for its core, from its next
   refill or, with `keep`, from a hand-back. No time passes between that and its waking.
5. Trips to the shared pool are rare: a core fetches only when its slice is empty, and takes a whole
   slice or all that's left. Its only other trips are to hand time back, with `keep`.
6. Every request is reported once, even if it never finished, and each microsecond that it took is
   put down to running, being throttled or waiting for a core.
7. There's one line. A group takes a place at the back when it's parked on a core, in the order of
   parking even within one moment. It keeps that place until it has run on that core, however often
   it wakes and whichever quota parks it again. At a refill, nobody is served ahead of a group that
   has been in line longer and is waking or queued under a quota that's refilled then.
8. Where all quotas share a period, and no two groups under one quota have requests on the same
   core, a group that's waiting on a core gets to run there again, however long that core's queue
   is. It's promised no fair share of the quota.
9. With `keep`, whenever time passes, no core holds more than `keep` of a quota that no group in its
   queue can spend.
10. No turn is longer than `turn` and `grace` together.
11. No scenario that would send more than 1000000000 requests is started, and no other is refused
    for how many it sends.

## Other rules that a user would notice
### The order of events
- At any one moment, pools are refilled, then the line is served, then bursts arrive in the file's
  order, and then cores end their runs and choose what to run, lowest first. So at a refill, slices
  expire before they can be handed back.
- No request arrives and no time is handed back at the moment that the run ends, but a request can
  finish then.

### Running and waking
- A task pays as it starts to run, up to the end of its work, its turn, a slice or a period. That
  time is spoken for, so a group that wakes on the same core meanwhile can't count on it.
- A group fetches its slices when it wakes on a core, from every level that lacks one or from none.
  It then joins the back of that core's queue, or is parked if it got nothing.
- A group's stall on a core starts when it wakes, or its turn comes or goes on, and finds no time.
  Until then its requests count as queued.
- A queued group that holds a place in line fetches again, in the same way, whenever its own quota
  or an ancestor's is refilled. No other queued group does. It fetches among the groups that wake at
  that moment, in the order of their places, whichever quotas they waited for.
- Whatever that queued group gets, it keeps its position and its place. Getting nothing doesn't park
  it or make the period dry, and its wait still counts as queued. Its fetches are pool trips, and
  its slices expire and are stranded like any others.

### Handing back
- A core hands time back when a group leaves its queue, because its last request there has ended or
  it's parked at its turn. That covers the group's quota and each ancestor's, unless a group still
  in the queue has that quota or is under it. Each pool that gets time counts one trip.
- The groups that those quotas had parked are then taken in the order of their places. Each wakes if
  the quota that parked it has time in the pool or in that core's slice, and otherwise stays parked.
  Queued groups fetch nothing then.
- Then the core that handed back finishes choosing. Next goes the lowest core with a run to end or a
  choice to make at that moment, even one that was idle.

### Reading and reporting
- A `requests` of over 9223372036854775807 is refused as not being a count, even in a burst that
  never arrives.
- An explanation describes every quota that ever parked the service, even if no slow request was
  throttled, or a hand-back ended the stall in no time at all. Of a quota that had no dry period, it
  says that a core handed time back each time.
- A share is rounded to a whole percentage, but is only shown as 0% or 100% when that's exact.
