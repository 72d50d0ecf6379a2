// How a lane joins its core's queue, leaves it and is parked.
part of kernel

// A lane fetches its slices as it wakes, and not when it gets its core. Otherwise a lane on a busy
// core would reach the pool last after every refill, and could starve.
//
// It's `inline` for speed, since a refill or a hand-back can wake thousands of lanes in one loop.
inline fn Kernel.wake(edit self, id: Size) {
  proved require @spots.get(id) == :waking

  // Nobody is served ahead of a lane that fetches or wakes now and has been in line longer.
  proved require @is_refilled() and @is_first_in_line(id)

  // It asks for its slices, and is parked if it's refused. Otherwise it joins the back of its
  // core's queue. No other lane moves.
  claim any Ledger.charge(_, asker, on, _, _) returned answer {
    asker == @lanes[id].group
      and on == @lanes[id].core
      and (answer is :dry(_)) == (@spots[id] is :parked(_))
  }

  claim @spots == (old @spots).with_item_at(id, @spots[id]) and @spots[id] is :ready(_) | :parked(_)
  claim every other, lane in @lanes { other == id or lane.place == (old @lanes)[other].place }
  claim @listings == (old @listings).with_item_at(id, @listings[id])
  claim @listings[id] is not :released and only_roused(@cores, old @cores)
  claim every number, each in @cores {
    had = (old @cores)[number].ready.items()
    each.ready.items() == if @spots[id] == :ready(number) { had + [id] } else { had }
  }

  claim waiting_in(@lanes) == waiting_in(old @lanes)

  seat = @seat_of(id)
  core = seat.core
  if @ledger.charge(seat.group, core, @now, 0) is :dry(group) {
    @park(id, group)
    return
  }

  @cores[core].ready.push_back(id)
  @spots = proof_only(@spots.with_item_at(id, :ready(core)))
  @spenders.join(id, seat)

  // One that wakes early may still be listed from before it was parked.
  if @lanes[id].place is not none and @listings[id] is :unlisted {
    list_for_refill(edit @listed, edit @listings, @ledger, id, seat.group)
  }

  if @cores[core].state is :idle {
    @cores[core].state = :choosing
    @core_timers.set(core, @now)
  }
}

// Takes the first lane out of a core's queue, and returns the seat that it left. The core then owes
// a hand-back, and the caller has to park the lane or take its last request.
fn Kernel.leave_queue(edit self, core: Size) -> Seat {
  proved require @is_settled() and @handing is not :offered(_)
  proved require @handing is :done or @now == @scenario.duration
  proved require core < @cores.size and not @cores[core].ready.is_empty()
  proved require @core_timers.times[core] == @now

  spec had = (old @cores)[core].ready.items()
  claim result == (old self).seat_of(had[0]) and @handing == :owed(result)
  claim @spots == (old @spots).with_item_at(had[0], :waking)
  claim @cores == (old @cores).with_item_at(core, @cores[core])
  claim @cores[core].ready.items() == had[1..] and @cores[core].turn_used == 0
  claim @cores[core].state is :choosing

  id = @cores[core].ready[0]
  seat = @seat_of(id)
  proof first_can_leave(@cores[core].ready.items(), @spots, core, :waking)
  @cores[core].end_turn()
  @cores[core].state = :choosing
  @spots = proof_only(@spots.with_item_at(id, :waking))
  @spenders.leave(id, seat)
  @handing = proof_only(:owed(seat))
  seat
}

fn Kernel.park(edit self, id: Size, dry_group: Size) {
  proved require @spots.get(id) == :waking
  proved require is_held_by(@ledger, @lanes[id].group, @lanes[id].core, dry_group)
  claim @spots == (old @spots).with_item_at(id, :parked(dry_group))
  claim waiting_in(@lanes) == waiting_in(old @lanes)

  // It keeps any place that it has, and otherwise goes behind every other lane.
  claim every other, lane in @lanes { other == id or lane.place == (old @lanes)[other].place }
  claim if (old @lanes)[id].place is some(kept) {
    @lanes[id].place == kept
  } else {
    every other, lane in @lanes {
      other == id or lane.place is none or is_ahead(lane, @lanes[id])
    }
  }

  @lanes[id].park(@now, proof_only(@stall_end(dry_group)), @back_of_line)
  @back_of_line += 1
  place = @lanes[id].place else panic("a parked lane has a place")
  @parked[dry_group].add(Waiter { place, core: @lanes[id].core, lane: id })
  @spots = proof_only(@spots.with_item_at(id, :parked(dry_group)))
}

fn Kernel.seat_of(self, id: Size) -> Seat {
  Seat { group: @lanes[id].group, core: @lanes[id].core }
}
