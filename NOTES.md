# Notes

## Open questions
None.

## Rules that must always hold
1. A task runs only while its group and every ancestor have time left, so no group uses more than
   its quota in a period.
2. Time granted always equals time used, time still held and time expired, exactly. Time that's
   handed back is still held, and isn't granted again.
3. Throttling one group never stops an unrelated group that has quota available.
4. A throttled group stays parked until the next refill of the group that ran dry, or with `keep`,
   until a hand-back gives that quota time for its core.
5. Trips to the shared pool are rare: a core fetches only when its slice is empty, and takes a whole
   slice or all that's left. Its only other trips are to hand time back, with `keep`.
6. Every request is reported once, even if it never finished, and each microsecond that it took is
   put down to running, being throttled or waiting for a core.
7. At a refill, nobody is served ahead of a group that has been in line longer and is waking or
   queued under a quota that's refilled then.
8. Where all quotas share a period, and no two groups under one quota have requests on the same
   core, a group that's waiting on a core gets to run there again, however long that core's queue
   is. It's promised no fair share of the quota.
9. Average use is never over 100%.
10. With `keep`, whenever time passes, no core holds more than `keep` of a quota that no group in
    its queue can spend.
11. Whenever time passes, no group is parked by a quota that has time for its core.
12. No turn is longer than `turn` and `grace` together.
13. Without `grace`, or with `grace 0ms`, no turn runs over, and the two give the same answers.
14. No scenario that would send more than 1000000000 requests is started, and no other is refused
    for how many it sends.
15. The report never calls time expired that ACCOUNTS counts as held.

## Other rules that a user would notice
- A group is throttled a core at a time. Other cores finish the slices that they hold.
- Each `burst` line deals from its own first core, and carries on from where it was when it repeats.
- A `requests` of over 9223372036854775807 is refused as not being a count, even in a burst that
  never arrives.
- Requests stay on the core that they're dealt to.
- A task pays as it starts to run, up to the end of its work, its turn, a slice or a period. That
  time is spoken for, so a group that wakes on the same core meanwhile can't count on it.
- A request that has begun, and has at most `grace` of its work left, keeps its core when its
  group's turn is up, whether or not others are waiting. That turn ends with the request, and the
  group's next is of the usual length.
- The time past the turn begins a new charge, which only the end of the work, a slice, a period or
  the run cuts short.
- Grace gives no time beyond a quota. A group that finds none is parked at once, even just as its
  turn is up, and that ends the turn. When it wakes, it joins the back of the queue like any other.
- A group fetches its slices when it wakes on a core, from every level that lacks one or from none.
- A group takes a place at the back of the line when it's parked on a core. Those parked at one
  moment line up in the order they were parked.
- It keeps that place until it has run on that core. Being parked again, by the same quota or
  another, doesn't move it, even if it woke in between.
- A group that holds a place while it's in a core's queue fetches its slices again, in the same way,
  whenever its own quota or an ancestor's is refilled. No other refill makes it fetch, and a queued
  group that holds no place fetches nothing.
- Those groups and all that wake at that moment make one line, and fetch in the order of their
  places, whichever quotas they waited for.
- One that wakes then joins the back of its core's queue, or is parked again if it gets nothing.
- One that's queued keeps its position and its place, whatever it gets. Getting nothing doesn't park
  it or make the period dry, and its wait still counts as queued. Its fetches are pool trips, and
  its slices expire and are stranded like any others.
- If several levels are dry, the stall is put down to the innermost, until that one wakes it.
- A group's stall on a core starts when it wakes, or its turn comes or goes on, and finds no time.
  Until then its requests count as queued.
- At any one moment, pools are refilled, then the line is served, then bursts arrive in the file's
  order, and then cores end their runs and choose what to run, lowest first. So at a refill, slices
  expire before they can be handed back.
- With `keep`, a core hands time back when a group leaves its queue, because its last request there
  has ended or it's parked at its turn. For that group's quota and each ancestor's, unless a group
  still in the queue has that quota or is under it, all of the slice above `keep` returns to the
  pool. Each pool that gets time counts one trip.
- At once, all groups parked by the quotas that got time make one line, in the order of their
  places. When one is reached, it wakes as at a refill if the quota that parked it has time in the
  pool or in that core's slice. Otherwise it stays parked. Queued groups fetch nothing then.
- Then the core that handed back finishes choosing. Next goes the lowest core with a run to end or a
  choice to make at that moment, even one that was idle.
- A stall that ends early adds nothing to a request's stranded time. It may take no time at all, and
  its quota still counts as having parked the service.
- A period is dry only if it ends with a group still parked by that quota, and only such a period
  strands time.
- Nothing arrives, is refilled or is handed back at the moment that the run ends, but a request can
  finish then.
- A period that the end of the run cuts short strands nothing. If it was dry, the explanation says
  how much was still in slices, so that the shares of the quota add up.
- An explanation describes every quota that ever parked the service, even if no slow request was
  throttled. Of one that had no dry period, it says that a core handed time back each time.
- A share is rounded to a whole percentage, but is only shown as 0% or 100% when that's exact.
