// Ends periods, refills their pools, and serves the lanes that were in line for them.
part of kernel

// No lane is served until every pool that's due has been refilled, since it may need several of
// them.
fn Kernel.refill_pools<E>(edit self, observe: fn(Event) fails E) {
  proved require @is_settled()
  claim if succeeds {
    @are_released(@released) and @wakers_are_unlisted() and @is_refilled()
  }

  claim waiting_in(@lanes) == waiting_in(old @lanes)

  // Of the lanes in the cores' queues, just those that hold a place under a refilled quota fetch.
  claim if succeeds {
    every id, lane in @lanes {
      (@listings[id] is :released)
        == ((old self).is_queued_in_line(id) and (old self).is_under_a_refill(lane.group))
    }
  }

  while @refill_timers.due(@now) is some(group) {
    invariant @are_released(@released) and @wakers_are_unlisted()

    invariant every id, lane in @lanes {
      lane.group == (old @lanes)[id].group
        and @is_queued_in_line(id) == (old self).is_queued_in_line(id)
        and if (old @listings)[id] is :listed(level) {
          times = old @refill_timers.times
          if @listings[id] == :listed(level) {
            @refill_timers.times[level] == times[level]
          } else {
            times[level] == @now and @listings[id] is not :listed(_)
          }
        } else {
          @listings[id] is :unlisted
        }
    }

    @release_listed(group)
    @end_period(group, observe)
    @ledger.refill(group)
    @refill_timers.set(group, @ledger.account(group).refill_at)
  }
}

// This comes before any of these lanes can be unparked, so none is released twice.
fn Kernel.release_listed(edit self, group: Size) {
  proved require @are_released(@released) and @wakers_are_unlisted() and group < @listed.size
  claim @are_released(@released)
  claim every id, had in old @listings {
    if had == :listed(group) { @listings[id] is not :listed(_) } else { @listings[id] == had }
  }

  while @listed[group].last() is some(id) {
    invariant every other, had in old @listings {
      @listings[other] == had or (had == :listed(group) and @listings[other] is not :listed(_))
    }

    proof last_can_leave(@listed[group], @listings, :listed(group), :unlisted)
    _ = @listed[group].pop()
    lane = @lanes[id]
    if lane.parked_at is none and lane.place is some(place) {
      @released.push(Released { lane: id, place, is_queued: true })
      @listings[id] = :released
    } else {
      @listings[id] = :unlisted
    }
  }
}

fn Kernel.end_period<E>(edit self, group: Size, observe: fn(Event) fails E) {
  proved require @are_released(@released)
  proved require @now == @stall_end(group)
  claim @are_released(@released)
  claim if succeeds {
    every spot in @spots { spot != :parked(group) }
  }

  claim @only_unparked(old self, group)
  claim waiting_in(@lanes) == waiting_in(old @lanes)

  account = @ledger.account(group)
  ran_dry = not @parked[group].is_empty()

  // In a period that's cut short, the slices might yet have been used.
  stranded: Micros = if ran_dry and @now == account.refill_at { account.lent() } else { 0 }

  // Each lane leaves the list as it's released, so that the list is still right if `observe` fails.
  while @parked[group].pop() is some(waiter) {
    invariant @are_released(@released) and @only_unparked(old self, group)

    id = waiter.lane
    @spots = proof_only(@spots.with_item_at(id, :waking))
    edit lane = @lanes[id]
    from = lane.unpark(@now, stranded)
    @released.push(Released { lane: id, place: waiter.place, is_queued: false })
    observe(:stalled(Stall { group: lane.group, core: lane.core, by: group, from, until: @now }))
  }

  if stranded > 0 {
    for core in account.borrowers_start..account.borrowers_end {
      time = account.slices[core]
      if time > 0 {
        observe(:stranded(StrandedSlice { group, core, at: @now, time }))
      }
    }
  }

  used = account.period_used
  observe(:period(Period { group, used, stranded, trips: account.period_trips, ran_dry }))
}

// Lanes are served in the order of their places, whichever pools they waited for.
fn Kernel.serve_released(edit self) {
  proved require @are_released(@released) and @wakers_are_unlisted() and @is_refilled()
  claim @is_settled() and waiting_in(@lanes) == waiting_in(old @lanes)

  @released.sort_by_int(each => each.place)
  spec line = @released
  for at in 0..@released.size {
    invariant @released == line and @are_released(line[at..]) and @wakers_are_unlisted()

    id = @released[at].lane
    if @released[at].is_queued { @fetch_in_queue(id) } else { @wake(id) }
  }

  @released.clear()
}

// Its slices may have expired while it waited for its core. If it's refused new ones, it's only
// parked once its turn comes and finds no time.
fn Kernel.fetch_in_queue(edit self, id: Size) {
  proved require @listings.get(id) == :released

  // Nobody is served ahead of a lane that fetches or wakes now and has been in line longer.
  proved require @is_refilled() and @is_first_in_line(id)

  // It asks for its slices and no time. No lane moves or changes its place, and no pool parks one.
  claim Ledger.charge.calls.size == 1
  claim before Ledger.charge(_, asker, on, _, wanted) {
    asker == (old @lanes)[id].group and on == (old @lanes)[id].core and wanted == 0
  }

  claim identical(self, Kernel {
    ..old self,
    ledger: @ledger,
    listed: @listed,
    listings: @listings,
  })

  claim @listings == (old @listings).with_item_at(id, @listings[id]) and @listings[id] is :listed(_)

  _ = @ledger.charge(@lanes[id].group, @lanes[id].core, @now, 0)
  list_for_refill(edit @listed, edit @listings, @ledger, id, @lanes[id].group)
}

// Lists a group's lane under the first of its quotas to be refilled. It takes just these fields,
// since the kernel's claims may not hold until the lane is listed.
fn list_for_refill(
  edit listed: [List<Size>],
  edit listings: [Listing],
  books: Ledger,
  id: Size,
  group: Size,
) {
  level = books.first_refilled(group)
  listed[level].push(id)
  listings[id] = :listed(level)
}
