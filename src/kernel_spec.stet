// The terms that the kernel's claims use, and their lemmas. None of this is in the built program.
part of kernel

spec fn is_awake(lane: Lane) -> Bool { not lane.is_empty() and lane.parked_at is none }

spec fn lists<T: Exact + Equal>(queue: [Size], spots: [T], spot: T) -> Bool {
  (every id in queue { id < spots.size and spots[id] == spot }) and every id: Size {
    queue.count_of(id) == Int(id < spots.size and spots[id] == spot)
  }
}

// Whether a waitlist has just the lanes that this group has parked, each with its place and core.
// It says `place < unset` because no Waiter can be built with any other place.
spec fn holds(waiting: Waitlist, lanes: [Lane], spots: [Spot], group: Size) -> Bool {
  (every each: Waiter {
    if waiting.has(each) {
      spots.get(each.lane) == :parked(group)
        and lanes.get(each.lane) is some(lane)
        and lane.place == each.place
        and lane.core == each.core
    }
  })
    and every id, lane in lanes {
      if spots.get(id) == :parked(group) {
        lane.place is some(place)
          and place < min_tree.unset
          and waiting.has(Waiter { place, core: lane.core, lane: id })
      }
    }
}

spec fn has_groups(ledger: Ledger, groups: [Group]) -> Bool {
  ledger.accounts.size == groups.size and every id, group in groups {
    ledger.tree.parents[id] == group.parent and ledger.accounts[id]?.limit == group.limit
  }
}

// Whether `level` is the group or an ancestor, and has no time for this core.
spec fn is_held_by(ledger: Ledger, group: Size, core: Size, level: Size) -> Bool {
  level < ledger.accounts.size
    and is_within(ledger.tree, group, level)
    and is_dry(ledger.accounts[level], core)
}

// Whether `level` is over both a parked lane and a group that has just left a queue, and what it
// got back is either in its pool, for one fetch to take, or has been fetched by the lane's core.
spec fn is_offered_to(ledger: Ledger, lane: Lane, leaver: Size, level: Size) -> Bool {
  level < ledger.accounts.size
    and is_within(ledger.tree, lane.group, level)
    and is_within(ledger.tree, leaver, level)
    and ledger.accounts[level] is some(account)
    and if account.pool > 0 {
      account.pool <= account.slice_size and account.slices.get(lane.core) == 0
    } else {
      account.last_borrower == lane.core
    }
}

// Whether a waiter was parked by `level`, which is the group or an ancestor, and that has time in
// its pool or in the slice that was last fetched from it, if that's on the waiter's core.
spec fn can_wake(
  parked: [Waitlist],
  ledger: Ledger,
  group: Size,
  level: Size,
  waiter: Waiter,
) -> Bool {
  level < parked.size
    and parked[level].has(waiter)
    and is_within(ledger.tree, group, level)
    and ledger.accounts.get(level) is some(some(account))
    and not is_dry(account, waiter.core)
    and (account.pool > 0 or account.last_borrower == waiter.core)
}

// Whether each core is as busy as it was, except that an idle one may have a choice to make.
spec fn only_roused(cores: [Core], before: [Core]) -> Bool {
  cores.size == before.size and every number, core in cores {
    core.state == before[number].state
      or (before[number].state is :idle and core.state is :choosing)
  }
}

// Whether a lane's first request has begun, and needs no more than this time.
spec fn can_finish_within(lane: Lane, time: Int) -> Bool {
  not lane.is_empty() and lane.progress > 0 and lane.work_left() <= time
}

// Whether a group's current period includes this moment, and its timer is set for that period's
// end.
spec fn is_on_time(entry: Account?, timer: Int, now: Int) -> Bool {
  account = entry else return timer == timers.unset
  timer == account.refill_at and timer - account.limit.period <= now <= timer
}

// A group's next refill, or the end of the run if that's sooner.
spec fn Kernel.stall_end(self, group: Size) -> Int {
  min(@refill_timers.times.get(group) else timers.unset, @scenario.duration)
}

// Whether `level` is the group or an ancestor, and its refill timer goes off before the others'.
spec fn is_refilled_first(tree: Tree, times: [Int], group: Size, level: Size) -> Bool {
  level < times.size and is_within(tree, group, level) and every other, time in times {
    if is_within(tree, group, other) {
      times[level] < time or (times[level] == time and level <= other)
    }
  }
}

// Whether the group's own quota or an ancestor's is due for a refill.
spec fn Kernel.is_under_a_refill(self, group: Size) -> Bool {
  any level, time in @refill_timers.times { time == @now and is_within(@ledger.tree, group, level) }
}

spec fn Kernel.is_queued_in_line(self, id: Int) -> Bool {
  @spots.get(id) is some(:ready(_)) and @lanes.get(id)?.place is not none
}

// Whether a lane has yet to wake or to fetch at this moment.
spec fn Kernel.is_unserved(self, id: Int) -> Bool {
  @spots.get(id) == :waking or @listings.get(id) == :released
}

// Whether every lane that has requests is either ready or parked, and none is owed a fetch.
spec fn Kernel.is_settled(self) -> Bool {
  @released.is_empty()
    and (every spot in @spots { spot is not :waking })
    and every listing in @listings { listing is not :released }
}

// Whether these are just the lanes that have yet to be served, once each.
spec fn Kernel.are_released(self, released: [Released]) -> Bool {
  (every each in released {
    @lanes.get(each.lane)?.place == each.place
      and if each.is_queued {
        @listings.get(each.lane) == :released
      } else {
        @spots.get(each.lane) == :waking
      }
  })
    and every id in 0..@lanes.size {
      released.count(each => each.lane == id) == Int(@is_unserved(id))
    }
}

spec fn Kernel.wakers_are_unlisted(self) -> Bool {
  every id, spot in @spots {
    if spot is :waking { @listings.get(id) == :unlisted }
  }
}

// Whether each lane has its group and place still, and none has moved but to wake from this group.
spec fn Kernel.only_unparked(self, before: Kernel, group: Size) -> Bool {
  @lanes.size == before.lanes.size and every id, lane in @lanes {
    lane.group == before.lanes[id].group
      and lane.place == before.lanes[id].place
      and (@spots[id] == before.spots[id]
        or (before.spots[id] == :parked(group) and @spots[id] is :waking))
  }
}

// Whether every refill that's due by now has been made.
spec fn Kernel.is_refilled(self) -> Bool {
  every time in @refill_timers.times { @now < time }
}

spec fn have_own_places(lanes: [Lane]) -> Bool {
  every id, lane in lanes {
    every other, each in lanes {
      other == id or lane.place is none or lane.place != each.place
    }
  }
}

// Whether both lanes are in line, and this one is earlier.
spec fn is_ahead(lane: Lane, other: Lane) -> Bool {
  lane.place is some(place) and other.place is some(later) and place < later
}

// Whether a lane is ahead of all the others that have yet to be served.
spec fn Kernel.is_first_in_line(self, id: Size) -> Bool {
  id < @lanes.size and every other, lane in @lanes {
    if other != id and @is_unserved(other) { is_ahead(@lanes[id], lane) }
  }
}

spec fn waiting_in(lanes: [Lane]) -> Int { lanes.sum(lane => lane.waiting()) }

// How many requests are still to be sent, if `times` has each burst's next arrival.
spec fn sent_from(scenario: Scenario, times: [Int]) -> Int {
  range_list(0, scenario.bursts.size)
    .sum(id => sent_by(scenario.bursts[id], times.get(id) else timers.unset, scenario.duration))
}

spec fn Kernel.yet_to_come(self) -> Int { sent_from(@scenario, @burst_timers.times) }

proof fn one_burst_has_come(scenario: Scenario, times: [Int], id: Size) {
  require times.size == scenario.bursts.size, id < times.size, times[id] < scenario.duration

  spec burst = scenario.bursts[id]
  spec next = if burst.repeat is some(interval) { times[id] + interval } else { timers.unset }
  claim sent_from(scenario, times.with_item_at(id, next))
    == sent_from(scenario, times) - burst.requests
}

proof fn nothing_comes_after_the_end(kernel: Kernel) {
  require kernel.now == kernel.scenario.duration
  claim kernel.yet_to_come() == 0
}

proof fn last_can_leave<T: Exact + Equal>(queue: [Size], spots: [T], from: T, to: T) {
  require queue.size > 0, lists(queue, spots, from), from != to

  spec id = queue[queue.size - 1]
  claim id < spots.size
    and spots[id] == from
    and lists(queue[..queue.size - 1], spots.with_item_at(id, to), from)
}

proof fn first_can_leave(queue: [Size], spots: [Spot], core: Size, to: Spot) {
  require queue.size > 0, lists(queue, spots, :ready(core)), to != :ready(core)
  claim queue[0] < spots.size
    and spots[queue[0]] == :ready(core)
    and lists(queue[1..], spots.with_item_at(queue[0], to), :ready(core))
}

// `next_to_wake` overlooks no lane whose quota has time for its core.
proof fn those_with_time_can_wake(kernel: Kernel, leaver: Size) {
  require kernel.handing == :offered(leaver)
  claim every id, lane in kernel.lanes {
    if kernel.spots[id] is :parked(level) and not is_dry(kernel.ledger.accounts[level], lane.core) {
      lane.place is some(place) and can_wake(kernel.parked, kernel.ledger, leaver, level, Waiter {
        place,
        core: lane.core,
        lane: id,
      })
    }
  }
}
