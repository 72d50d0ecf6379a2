// Hands a core's spare time back, and wakes the parked lanes that can use it.
part of kernel

// A group has left this seat, so its core hands back what it may, and wakes whoever can use that.
fn Kernel.hand_back<E>(edit self, seat: Seat, observe: fn(Event) fails E) {
  proved require @is_settled() and @is_refilled() and @handing == :owed(seat)
  claim @is_settled() and if succeeds { @handing is :done }
  claim waiting_in(@lanes) == waiting_in(old @lanes)
  claim only_roused(@cores, old @cores)

  // Nothing is handed back at the moment that the run ends.
  proved require @now < @scenario.duration

  // The core hands back by the scenario's `keep`, and by who's in its queue now.
  claim before Ledger.hand_back(_, group, core, kept, queued) {
    Seat { group, core } == seat
      and kept == (old @scenario).keep
      and queued.seats == (old @spenders).seats
      and queued.tree == (old @ledger).tree
  }

  if @scenario.keep is some(keep) {
    @ledger.hand_back(seat.group, seat.core, keep, @spenders)
    @handing = proof_only(:offered(seat.group))
    loop {
      invariant @is_settled() and @handing == :offered(seat.group)

      proof those_with_time_can_wake(self, seat.group)
      (level, waiter) = next_to_wake(edit @parked, @ledger, seat.group) else break
      @wake_early(level, waiter, observe)
    }
  }

  @handing = proof_only(:done)
}

// Of the lanes parked by a group's quota or an ancestor's, the first in line for which that quota
// now has time. A pool that had parked anyone was empty, and got back at most a slice. So the first
// core to fetch takes it all, and after that it only has time for the other lanes on that core.
fn next_to_wake(edit parked: [Waitlist], books: Ledger, group: Size) -> (Size, Waiter)? {
  proved require parked.size == books.accounts.size
  claim every level, waiting in parked {
    every each: Waiter { waiting.has(each) == (old parked)[level].has(each) }
  }

  claim if result is some((level, waiter)) { can_wake(old parked, books, group, level, waiter) }
  claim every level in 0..parked.size {
    every each: Waiter {
      if can_wake(old parked, books, group, level, each) {
        result is some((_, waiter)) and waiter.place <= each.place
      }
    }
  }

  var first: (Size, Waiter)? = none, next: Size? = group
  while next is some(level) {
    invariant parked.size == (old parked).size and every id, waiting in parked {
      every each: Waiter { waiting.has(each) == (old parked)[id].has(each) }
    }

    invariant every each in 0..parked.size {
      if is_still_to_visit(books.tree, next, each) { is_within(books.tree, group, each) }
    }

    invariant if first is some((by, ahead)) { can_wake(old parked, books, group, by, ahead) }
    invariant every by in 0..parked.size {
      every each: Waiter {
        if can_wake(old parked, books, group, by, each)
            and not is_still_to_visit(books.tree, next, by) {
          first is some((_, ahead)) and ahead.place <= each.place
        }
      }
    }

    next = books.tree.parents[level]
    account = books.accounts[level] else continue
    edit waiting = parked[level]
    if waiting.is_empty() { continue }
    core = account.last_borrower
    if account.pool == 0 and account.slices[core] == 0 { continue }
    waiter = (if account.pool > 0 { waiting.first() } else { waiting.first_on(core) }) else continue
    if first is some((_, ahead)) and ahead.place < waiter.place { continue }
    first = (level, waiter)
  }

  first
}

fn Kernel.wake_early<E>(edit self, level: Size, waiter: Waiter, observe: fn(Event) fails E) {
  proved require @is_settled() and @is_refilled() and @handing is :offered(_)
  proved require level < @parked.size and @parked[level].has(waiter)

  // The quota that parked it has time for its core, and it's first in line among such lanes.
  proved require not is_dry(@ledger.accounts[level], waiter.core)
  proved require every other, lane in @lanes {
    if @spots[other] is :parked(group) and not is_dry(@ledger.accounts[group], lane.core) {
      other == waiter.lane or is_ahead(@lanes[waiter.lane], lane)
    }
  }

  // No other lane moves, and each keeps its place.
  claim @is_settled() and waiting_in(@lanes) == waiting_in(old @lanes)
  claim @spots == (old @spots).with_item_at(waiter.lane, @spots[waiter.lane])
  claim every id, lane in @lanes { lane.place == (old @lanes)[id].place }
  claim only_roused(@cores, old @cores)

  id = waiter.lane
  @parked[level].remove(waiter)
  from = @lanes[id].unpark_early(@now)
  @spots = proof_only(@spots.with_item_at(id, :waking))
  @wake(id)
  Seat { group, core } = @seat_of(id)
  observe(:stalled(Stall { group, core, by: level, from, until: @now, ended_early: true }))
}
