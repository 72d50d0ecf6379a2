// Runs the lanes in each core's queue, a turn at a time.
part of kernel

// Moves time on to the next refill or burst, or to the end of the run.
fn Kernel.run_cores<E>(edit self, observe: fn(Event) fails E) {
  // Time never passes in the middle of a hand-back.
  proved require @is_settled() and @handing is :done
  claim @is_settled()
  claim if succeeds { @handing is :done }
  claim if succeeds {
    report_request.calls.size + waiting_in(@lanes) == waiting_in(old @lanes)
  }

  until = @burst_timers.next_time(@refill_timers.next_time(@scenario.duration))
  loop {
    invariant @is_settled() and identical(@scenario, old @scenario)
    invariant @refill_timers.times == old @refill_timers.times
    invariant @burst_timers.times == old @burst_timers.times
    invariant @now <= until and @handing is :done
    invariant report_request.calls.size + waiting_in(@lanes) == waiting_in(old @lanes)

    @now = @core_timers.next_time(until)
    if @now == until { return }
    core = @core_timers.due(@now) else panic("a timer is due")
    if @cores[core].state is :running and @end_run(core, observe) is some(seat) {
      @hand_back(seat, observe)
    }

    @choose(core, observe)
  }
}

// Goes down a core's queue until a lane runs. The core hands time back after each one that's
// parked.
fn Kernel.choose<E>(edit self, core: Size, observe: fn(Event) fails E) {
  proved require @is_settled() and @is_refilled()
  proved require @cores.get(core)?.state == :choosing
  proved require @handing is :done and @now < @scenario.duration
  claim @is_settled() and waiting_in(@lanes) == waiting_in(old @lanes)
  claim if succeeds { @cores[core].state is not :choosing and @handing is :done }

  while not @cores[core].ready.is_empty() {
    invariant @is_settled() and @cores.get(core)?.state == :choosing and @handing is :done

    seat = @start_run(core, observe) else return
    @hand_back(seat, observe)
  }

  @cores[core].state = :idle
  @core_timers.cancel(core)
}

// Runs the first lane in a core's queue, or else parks it and returns the seat that it left.
//
// A run is paid for as it starts. Nothing interrupts it, and it ends by the next refill of every
// pool that paid, so each period is charged for exactly the time that was run in it.
fn Kernel.start_run<E>(edit self, core: Size, observe: fn(Event) fails E) -> Seat? {
  proved require @is_settled() and @is_refilled() and @handing is :done
  proved require @cores.get(core)?.state == :choosing
  claim @is_settled() and waiting_in(@lanes) == waiting_in(old @lanes)
  claim if succeeds {
    if result is some(seat) {
      @cores[core].state is :choosing and @handing == :owed(seat)
    } else {
      @cores[core].state is :running and @handing is :done
    }
  }

  // A lane runs for just the time that its group was charged, on its own core.
  claim Lane.advance.calls.size <= 1
  claim before Lane.advance(lane, from, time) {
    lane.core == core
      and last Ledger.charge(_, lane.group, core, from, _) returned :run_for(paid)
      and paid == time
  }

  // All of that time counts toward its turn, and a lane that's parked has had its turn.
  claim if succeeds {
    @cores[core].turn_used
      == if result is none {
        (old @cores)[core].turn_used + (@core_timers.times[core] - @now)
      } else {
        0
      }
  }

  id = @cores[core].ready[0]
  group = @lanes[id].group
  turn_left = @scenario.turn - @cores[core].turn_used
  var wanted = min(@lanes[id].work_left(), @scenario.duration - @now)

  // A lane that's still first when its turn is up has been left to finish its request.
  if turn_left > 0 { wanted = min(wanted, turn_left) }
  match @ledger.charge(group, core, @now, wanted) {
    :run_for(time) => {
      @lanes[id].advance(@now, time)
      @cores[core].turn_used += time
      @cores[core].state = :running
      @core_timers.set(core, @now + time)
      observe(:ran(Run { group, core, from: @now, until: @now + time }))
      none
    }
    :dry(dry_group) => @park_at_turn(core, dry_group)
  }
}

fn Kernel.park_at_turn(edit self, core: Size, dry_group: Size) -> Seat {
  proved require @is_settled() and @handing is :done and @cores.get(core)?.state == :choosing
  proved require @cores[core].ready.items().first() is some(first)
    and is_held_by(@ledger, @lanes[first].group, core, dry_group)
  claim @is_settled() and waiting_in(@lanes) == waiting_in(old @lanes)
  claim @handing == :owed(result) and @cores[core].state is :choosing

  id = @cores[core].ready[0]
  seat = @leave_queue(core)
  @park(id, dry_group)
  seat
}

// If that was the group's last request on this core, it returns the seat that the group left.
//
// It's `inline` for speed, since `run_cores` calls it for every run, and it usually does little.
inline fn Kernel.end_run<E>(edit self, core_id: Size, observe: fn(Event) fails E) -> Seat? {
  proved require @is_settled() and @handing is not :offered(_)
  proved require @handing is :done or @now == @scenario.duration
  proved require @cores.get(core_id)?.state == :running and @core_timers.times[core_id] == @now
  claim @is_settled() and @cores[core_id].state is :choosing
  claim every other, each in @cores { other == core_id or each.state == (old @cores)[other].state }
  claim if succeeds {
    report_request.calls.size + waiting_in(@lanes) == waiting_in(old @lanes)
  }

  claim if succeeds {
    @handing == if result is some(seat) { :owed(seat) } else { old @handing }
  }

  // While the run lasts, a request only leaves its core once it has had all its time.
  claim before report_request(request, _) { request.is_finished }

  // A lane that has more to do keeps the core just if its turn isn't up, or the request that ran is
  // nearly done. Otherwise it goes to the back or leaves, and a whole new turn begins.
  spec had = (old @cores)[core_id]
  spec first = had.ready.items()[0]
  spec left = (old @lanes)[first].work_left()
  claim if succeeds {
    queue = @cores[core_id].ready.items()
    if @lanes[first].is_empty() {
      queue == had.ready.items()[1..] and @cores[core_id].turn_used == 0
    } else if had.turn_used < @scenario.turn or 0 < left <= @scenario.grace {
      queue == had.ready.items() and @cores[core_id].turn_used == had.turn_used
    } else {
      queue == had.ready.items()[1..] + [first] and @cores[core_id].turn_used == 0
    }
  }

  edit core = @cores[core_id]
  id = core.ready[0]
  edit lane = @lanes[id]
  if lane.work_left() > 0 {
    core.state = :choosing

    // This request has just run, so it has begun. If it's nearly done, it keeps the core.
    if lane.work_left() > @scenario.grace { core.rotate_after(@scenario.turn) }
    return none
  }

  if not lane.has_one_request() {
    core.state = :choosing
    core.rotate_after(@scenario.turn)
    report_request(lane.take_first(@now), observe)
    return none
  }

  seat = @leave_queue(core_id)
  request = @lanes[id].take_first(@now)
  @spots = proof_only(@spots.with_item_at(id, :empty))
  report_request(request, observe)
  seat
}

// Sends the first lane to the back of the queue, if it has had a whole turn.
fn Core.rotate_after(edit self, turn: Span) {
  claim is_permutation(@ready.items(), old @ready.items()) and @state == old @state

  if @turn_used < turn { return }
  id = @ready[0]
  @end_turn()
  @ready.push_back(id)
}

fn Core.end_turn(edit self) {
  @ready.pop_front()
  @turn_used = 0
}
