// The simulated kernel. It jumps from one moment at which something happens to the next. At each,
// pools are refilled, then the lanes in line for them are served, then requests arrive, and then
// each core in order chooses what to run. A core that hands time back wakes others as it does so.
import ./account { Account }
import ./events { Event, Period, Request, Run, Stall, Stranding }
import ./lane { Lane }
import ./layout { Dealer, lay_out_lanes }
import ./ledger { Ledger, is_dry, is_untouched }
import ./scenario { Burst, Group, Scenario, requests_sent, sent_by }
import ./spenders { Seat, Spenders, can_be_spent }
import ./timers { Timers }
import ./tree { Tree, is_still_to_visit, is_within }
import ./units { Micros, Span }
import ./waitlist { Waiter, Waitlist }

part kernel_refills, kernel_bursts, kernel_spec

type Core {
  ready: Deque<Size> = Deque(),  // The first of these lanes has the core.
  turn_used: Micros = 0,
  state: CoreState = :idle,
}

// A core that's choosing will pick what to run before any time passes.
type CoreState = idle | choosing | running

// A lane that a refill is about to serve, either as it wakes or where it stands in its core's
// queue. Its place is copied here so that sorting doesn't visit the lanes.
data Released { lane: Size, place: Int, is_queued: Bool }

// Where a lane is: in a core's queue, or waiting for a group's refill. It's only `waking` on its
// way to one of those, and never while time passes or a core chooses what to run.
type Spot = empty | ready(Size) | parked(Size) | waking

// Whether a lane is listed for a fetch at a group's refill. It's only `released` between that
// refill and its fetch.
type Listing = unlisted | listed(Size) | released

// How far a hand-back has got. It's `owed` once a group has left a core's queue, and `offered`
// while the lanes that were parked by that group's quota or an ancestor's are woken.
type HandBack = done | owed(Seat) | offered(Size)

type Kernel {
  scenario: read Scenario,
  now: Micros = 0,
  ledger: Ledger,
  cores: List<Core>,
  lanes: List<Lane>,
  spots: ProofOnly<List<Spot>>,  // one for each lane
  dealers: List<Dealer>,
  parked: List<Waitlist>,  // the lanes that wait for each group's refill

  // A lane that holds a place in a core's queue is listed under the first of its quotas to be
  // refilled. It stays listed until then, even if it runs or is parked meanwhile.
  listed: List<List<Size>>,  // the lanes that are listed under each group
  listings: List<Listing>,   // one for each lane
  released: List<Released> = [],
  back_of_line: Int = 0,  // later than every lane's place
  spenders: Spenders,
  handing: ProofOnly<HandBack> = proof_only(:done),
  refill_timers: Timers,
  burst_timers: Timers,
  core_timers: Timers,
}
  claim @spots.size == @lanes.size and @parked.size == @ledger.accounts.size
  claim @listings.size == @lanes.size and @listed.size == @ledger.accounts.size
  claim @cores.size == @scenario.cores and @core_timers.count == @cores.size
  claim @now <= @scenario.duration

  // A lane that has requests is in one spot, and an empty one is in none.
  claim every id, lane in @lanes {
    match @spots[id] {
      :empty => lane.is_empty() and lane.parked_at is none and lane.place is none
      :ready(core) => is_awake(lane) and core == lane.core and core < @cores.size
      :parked(group) => not lane.is_empty() and lane.parked_at is not none and group < @parked.size
      :waking => is_awake(lane)
    }
  }

  // Each queue has just the lanes that are in that spot, once each.
  claim every number, core in @cores { lists(core.ready.items(), @spots, :ready(number)) }
  claim every group, waiting in @parked { holds(waiting, @lanes, @spots, group) }
  claim every group, waiting in @listed { lists(waiting, @listings, :listed(group)) }

  // The ledger has the scenario's tree and limits.
  claim @ledger.cores == @scenario.cores and @ledger.slice_size == @scenario.slice
  claim has_groups(@ledger, @scenario.groups)

  // Throttling stops no unrelated group. A lane is parked only by its own group or an ancestor, and
  // only while that has no time for its core, or a hand-back has yet to reach it. Any other lane's
  // core is at work.
  claim every id, lane in @lanes {
    if @spots[id] is :parked(group) {
      is_held_by(@ledger, lane.group, lane.core, group)
        or (@handing is :offered(leaver) and is_offered_to(@ledger, lane, leaver, group))
    }
  }
  claim every number, core in @cores {
    timer = @core_timers.times[number]
    match core.state {
      :idle => core.ready.is_empty() and timer == timers.unset
      :choosing => timer == @now
      :running => not core.ready.is_empty() and @now <= timer <= @scenario.duration
    }
  }

  // No turn is longer than `turn` and `grace` together. One only goes on past `turn` for a request
  // that has begun, and can finish within that.
  claim every core in @cores { core.turn_used <= @scenario.turn + @scenario.grace }
  claim every core in @cores {
    if core.turn_used > @scenario.turn
        or (core.turn_used == @scenario.turn and core.state is not :running) {
      core.ready.items().first() is some(id)
        and @lanes.get(id) is some(lane)
        and can_finish_within(lane, @scenario.turn + @scenario.grace - core.turn_used)
    }
  }

  // Until the run ends, no core holds more than `keep` of a quota that no group in its queue can
  // spend, once it has handed back. Without `keep`, nothing is ever handed back.
  claim @spenders.tree == @ledger.tree and @spenders.seats.size == @lanes.size
  claim @spenders.is_counting == (@scenario.keep is not none)
  claim every id, lane in @lanes {
    @spenders.seats[id]
      == if @spots[id] is :ready(_) {
        some(Seat { group: lane.group, core: lane.core })
      } else {
        none
      }
  }
  claim if @scenario.keep is some(keep) and @now < @scenario.duration {
    every level, entry in @ledger.accounts {
      if entry is some(account) {
        every core, time in account.slices {
          time <= keep
            or can_be_spent(@spenders, level, core)
            or (@handing is :owed(seat)
              and seat.core == core
              and is_within(@ledger.tree, seat.group, level))
        }
      }
    }
  }
  claim if @scenario.keep is none {
    every entry in @ledger.accounts { (entry?.handed_back else 0) == 0 }
  }

  // No refill is early or late, and time never passes a burst that's due.
  claim @refill_timers.count == @ledger.accounts.size
  claim every group, entry in @ledger.accounts {
    is_on_time(entry, @refill_timers.times[group], @now)
  }
  claim @burst_timers.count == @scenario.bursts.size
  claim every time in @burst_timers.times { @now <= time }

  // A lane stays parked until the next refill of the group that ran dry, since that's the only time
  // at which `Lane.unpark` may be called, unless `wake_early` wakes it. A lane's runs and stalls
  // never overlap.
  claim every id, lane in @lanes {
    lane.is_current_at(@now) and match @spots[id] {
      :parked(group) => lane.booked_until == @stall_end(group)
      :ready(core) if @cores[core].state is :running and @cores[core].ready.items().first() == id =>
        lane.booked_until == @core_timers.times[core] and lane.place is none and lane.progress > 0
      else => lane.booked_until <= @now
    }
  }

  // There's one line, in which no two lanes share a place.
  claim every lane in @lanes {
    if lane.place is some(place) { place < @back_of_line }
  }
  claim have_own_places(@lanes)

  // A lane that holds a place in a core's queue keeps its claim on the next of its refills.
  claim every id, lane in @lanes {
    match @listings[id] {
      :unlisted => not @is_queued_in_line(id)
      :listed(group) => is_refilled_first(@ledger.tree, @refill_timers.times, lane.group, group)
      :released => @is_queued_in_line(id)
    }
  }

  // What each step leaves alone.
  claim every method { identical(@scenario, old @scenario) }
  claim every method except [run_cores] { @now == old @now }
  claim every method except [refill_pools] { @refill_timers.times == old @refill_timers.times }
  claim every method except [deal_bursts] { @burst_timers.times == old @burst_timers.times }
  claim every method except [
    run_cores,
    choose,
    start_run,
    park_at_turn,
    leave_queue,
    end_run,
    shut_down,
  ] { same_turns(@cores, old @cores) }

// Runs a scenario to its end, and returns the accounts as they stand then.
pub fn run<E>(scenario: Scenario, observe: fn(Event) fails E) -> Ledger {
  // As many requests are reported as the scenario sends, whether or not they finish.
  claim if succeeds { report_request.calls.size == requests_sent(scenario) }
  claim if succeeds { has_groups(result, scenario.groups) }
  claim never uses Lane.advance except [Kernel.start_run]
  claim never uses Lane.take_first except [Kernel.end_run, report_unfinished]
  claim never uses Lane.unpark_early except [Kernel.wake_early]
  claim never uses Ledger.hand_back except [Kernel.hand_back]

  var kernel = Kernel(scenario)
  while kernel.now < scenario.duration {
    invariant kernel.is_settled() and identical(kernel.scenario, scenario)
    invariant report_request.calls.size + waiting_in(kernel.lanes) + kernel.yet_to_come()
      == requests_sent(scenario)

    kernel.refill_pools(observe)
    kernel.serve_released()
    kernel.deal_bursts()
    kernel.run_cores(observe)
  }

  proof nothing_comes_after_the_end(kernel)
  kernel.shut_down(observe)
  report_unfinished(edit kernel.lanes, kernel.now, observe)
  kernel.ledger
}

fn Kernel.new(scenario: Scenario) -> Kernel {
  claim result.is_settled() and identical(result.scenario, scenario) and result.now == 0
  claim result.handing is :done
  claim waiting_in(result.lanes) == 0 and result.yet_to_come() == requests_sent(scenario)

  var ledger = Ledger(scenario.cores, scenario.slice), refill_timers = Timers(scenario.groups.size)
  for id, group in scenario.groups {
    invariant has_groups(ledger, scenario.groups[..id])
    invariant ledger.cores == scenario.cores and ledger.slice_size == scenario.slice
    invariant refill_timers.count == scenario.groups.size
    invariant every entry in ledger.accounts { is_untouched(entry) }
    invariant every done in 0..id {
      is_on_time(ledger.accounts[done], refill_timers.times[done], 0)
    }

    invariant every later in id..refill_timers.count { refill_timers.times[later] == timers.unset }

    ledger.add_group(group.parent, group.limit)
    if group.limit is some(limit) { refill_timers.set(id, limit.period) }
  }

  var burst_timers = Timers(scenario.bursts.size)
  for id, burst in scenario.bursts {
    invariant burst_timers.count == scenario.bursts.size
    invariant every done in 0..id { burst_timers.times[done] == scenario.bursts[done].at }

    burst_timers.set(id, burst.at)
  }

  (lanes, dealers) = lay_out_lanes(scenario)
  Kernel {
    scenario,
    spenders: Spenders(ledger.tree, lanes.size, is_counting: scenario.keep is not none),
    ledger,
    cores: List.filled(scenario.cores, Core {}),
    spots: proof_only(lanes.map(_ => Spot.empty)),
    listings: List.filled(lanes.size, Listing.unlisted),
    lanes,
    dealers,
    parked: List.filled(scenario.groups.size, Waitlist()),
    listed: List.filled(scenario.groups.size, List<Size>()),
    refill_timers,
    burst_timers,
    core_timers: Timers(scenario.cores),
  }
}

// A lane fetches its slices as it wakes, and not when it gets its core. Otherwise a lane on a busy
// core would reach the pool last after every refill, and could starve.
inline fn Kernel.wake(edit self, id: Size) {
  proved require @spots.get(id) == :waking

  // Nobody is served ahead of a lane that fetches or wakes now and has been in line longer.
  proved require @is_refilled() and @is_first_in_line(id)

  // It asks for its slices, and is parked if it's refused. Otherwise it joins the back of its
  // core's queue. No other lane moves.
  claim any Ledger.charge(_, asker, on, _, _) returned answer {
    asker == @lanes[id].group
      and on == @lanes[id].core
      and (answer is :dry(_)) == (@spots[id] is :parked(_))
  }

  claim @spots == (old @spots).with_item_at(id, @spots[id]) and @spots[id] is :ready(_) | :parked(_)
  claim every other, lane in @lanes { other == id or lane.place == (old @lanes)[other].place }
  claim @listings == (old @listings).with_item_at(id, @listings[id])
  claim @listings[id] is not :released and only_roused(@cores, old @cores)
  claim every number, each in @cores {
    had = (old @cores)[number].ready.items()
    each.ready.items() == if @spots[id] == :ready(number) { had + [id] } else { had }
  }

  claim waiting_in(@lanes) == waiting_in(old @lanes)

  seat = @seat_of(id)
  core = seat.core
  if @ledger.charge(seat.group, core, @now, 0) is :dry(group) {
    @park(id, group)
    return
  }

  @cores[core].ready.push_back(id)
  @spots = proof_only(@spots.with_item_at(id, :ready(core)))
  @spenders.join(id, seat)

  // One that wakes early may still be listed from before it was parked.
  if @lanes[id].place is not none and @listings[id] is :unlisted {
    list_for_refill(edit @listed, edit @listings, @ledger, id, seat.group)
  }

  if @cores[core].state is :idle {
    @cores[core].state = :choosing
    @core_timers.set(core, @now)
  }
}

fn Kernel.seat_of(self, id: Size) -> Seat {
  Seat { group: @lanes[id].group, core: @lanes[id].core }
}

fn Kernel.park(edit self, id: Size, dry_group: Size) {
  proved require @spots.get(id) == :waking
  proved require is_held_by(@ledger, @lanes[id].group, @lanes[id].core, dry_group)
  claim @spots == (old @spots).with_item_at(id, :parked(dry_group))
  claim waiting_in(@lanes) == waiting_in(old @lanes)

  // It keeps any place that it has, and otherwise goes behind every other lane.
  claim every other, lane in @lanes { other == id or lane.place == (old @lanes)[other].place }
  claim if (old @lanes)[id].place is some(kept) {
    @lanes[id].place == kept
  } else {
    every other, lane in @lanes {
      other == id or lane.place is none or is_ahead(lane, @lanes[id])
    }
  }

  @lanes[id].park(@now, proof_only(@stall_end(dry_group)), @back_of_line)
  @back_of_line += 1
  place = @lanes[id].place else panic("a parked lane has a place")
  @parked[dry_group].add(Waiter { place, core: @lanes[id].core, lane: id })
  @spots = proof_only(@spots.with_item_at(id, :parked(dry_group)))
}

// Moves time on to the next refill or burst, or to the end of the run.
fn Kernel.run_cores<E>(edit self, observe: fn(Event) fails E) {
  // Time never passes in the middle of a hand-back.
  proved require @is_settled() and @handing is :done
  claim @is_settled()
  claim if succeeds { @handing is :done }
  claim if succeeds {
    report_request.calls.size + waiting_in(@lanes) == waiting_in(old @lanes)
  }

  until = @burst_timers.next_time(@refill_timers.next_time(@scenario.duration))
  loop {
    invariant @is_settled() and identical(@scenario, old @scenario)
    invariant @refill_timers.times == old @refill_timers.times
    invariant @burst_timers.times == old @burst_timers.times
    invariant @now <= until and @handing is :done
    invariant report_request.calls.size + waiting_in(@lanes) == waiting_in(old @lanes)

    @now = @core_timers.next_time(until)
    if @now == until { return }
    core = @core_timers.due(@now) else panic("a timer is due")
    if @cores[core].state is :running and @end_run(core, observe) is some(seat) {
      @hand_back(seat, observe)
    }

    @choose(core, observe)
  }
}

// Goes down a core's queue until a lane runs. The core hands time back after each one that's
// parked.
fn Kernel.choose<E>(edit self, core: Size, observe: fn(Event) fails E) {
  proved require @is_settled() and @is_refilled()
  proved require @cores.get(core)?.state == :choosing
  proved require @handing is :done and @now < @scenario.duration
  claim @is_settled() and waiting_in(@lanes) == waiting_in(old @lanes)
  claim if succeeds { @cores[core].state is not :choosing and @handing is :done }

  while not @cores[core].ready.is_empty() {
    invariant @is_settled() and @cores.get(core)?.state == :choosing and @handing is :done

    seat = @start_run(core, observe) else return
    @hand_back(seat, observe)
  }

  @cores[core].state = :idle
  @core_timers.cancel(core)
}

// Runs the first lane in a core's queue, or else parks it and returns the seat that it left.
//
// A run is paid for as it starts. Nothing interrupts it, and it ends by the next refill of every
// pool that paid, so each period is charged for exactly the time that was run in it.
fn Kernel.start_run<E>(edit self, core: Size, observe: fn(Event) fails E) -> Seat? {
  proved require @is_settled() and @is_refilled() and @handing is :done
  proved require @cores.get(core)?.state == :choosing
  claim @is_settled() and waiting_in(@lanes) == waiting_in(old @lanes)
  claim if succeeds {
    if result is some(seat) {
      @cores[core].state is :choosing and @handing == :owed(seat)
    } else {
      @cores[core].state is :running and @handing is :done
    }
  }

  // A lane runs for just the time that its group was charged, on its own core.
  claim Lane.advance.calls.size <= 1
  claim before Lane.advance(lane, from, time) {
    lane.core == core
      and last Ledger.charge(_, lane.group, core, from, _) returned :run_for(paid)
      and paid == time
  }

  // All of that time counts toward its turn, and a lane that's parked has had its turn.
  claim if succeeds {
    @cores[core].turn_used
      == if result is none {
        (old @cores)[core].turn_used + (@core_timers.times[core] - @now)
      } else {
        0
      }
  }

  id = @cores[core].ready[0]
  group = @lanes[id].group
  turn_left = @scenario.turn - @cores[core].turn_used
  var wanted = min(@lanes[id].work_left(), @scenario.duration - @now)

  // A lane that's still first when its turn is up has been left to finish its request.
  if turn_left > 0 { wanted = min(wanted, turn_left) }
  match @ledger.charge(group, core, @now, wanted) {
    :run_for(time) => {
      @lanes[id].advance(@now, time)
      @cores[core].turn_used += time
      @cores[core].state = :running
      @core_timers.set(core, @now + time)
      observe(:ran(Run { group, core, from: @now, until: @now + time }))
      none
    }
    :dry(dry_group) => @park_at_turn(core, dry_group)
  }
}

fn Kernel.park_at_turn(edit self, core: Size, dry_group: Size) -> Seat {
  proved require @is_settled() and @handing is :done and @cores.get(core)?.state == :choosing
  proved require @cores[core].ready.items().first() is some(first)
    and is_held_by(@ledger, @lanes[first].group, core, dry_group)
  claim @is_settled() and waiting_in(@lanes) == waiting_in(old @lanes)
  claim @handing == :owed(result) and @cores[core].state is :choosing

  id = @cores[core].ready[0]
  seat = @leave_queue(core)
  @park(id, dry_group)
  seat
}

// Takes the first lane out of a core's queue, and returns the seat that it left. The core then owes
// a hand-back, and the caller has to park the lane or take its last request.
fn Kernel.leave_queue(edit self, core: Size) -> Seat {
  proved require @is_settled() and @handing is not :offered(_)
  proved require @handing is :done or @now == @scenario.duration
  proved require core < @cores.size and not @cores[core].ready.is_empty()
  proved require @core_timers.times[core] == @now

  spec had = (old @cores)[core].ready.items()
  claim result == (old self).seat_of(had[0]) and @handing == :owed(result)
  claim @spots == (old @spots).with_item_at(had[0], :waking)
  claim @cores == (old @cores).with_item_at(core, @cores[core])
  claim @cores[core].ready.items() == had[1..] and @cores[core].turn_used == 0
  claim @cores[core].state is :choosing

  id = @cores[core].ready[0]
  seat = @seat_of(id)
  proof first_can_leave(@cores[core].ready.items(), @spots, core, :waking)
  @cores[core].end_turn()
  @cores[core].state = :choosing
  @spots = proof_only(@spots.with_item_at(id, :waking))
  @spenders.leave(id, seat)
  @handing = proof_only(:owed(seat))
  seat
}

// If that was the group's last request on this core, it returns the seat that the group left.
inline fn Kernel.end_run<E>(edit self, core_id: Size, observe: fn(Event) fails E) -> Seat? {
  proved require @is_settled() and @handing is not :offered(_)
  proved require @handing is :done or @now == @scenario.duration
  proved require @cores.get(core_id)?.state == :running and @core_timers.times[core_id] == @now
  claim @is_settled() and @cores[core_id].state is :choosing
  claim every other, each in @cores { other == core_id or each.state == (old @cores)[other].state }
  claim if succeeds {
    report_request.calls.size + waiting_in(@lanes) == waiting_in(old @lanes)
  }

  claim if succeeds {
    @handing == if result is some(seat) { :owed(seat) } else { old @handing }
  }

  // While the run lasts, a request only leaves its core once it has had all its time.
  claim before report_request(request, _) { request.is_finished }

  // A lane that has more to do keeps the core just if its turn isn't up, or the request that ran is
  // nearly done. Otherwise it goes to the back or leaves, and a whole new turn begins.
  spec had = (old @cores)[core_id]
  spec first = had.ready.items()[0]
  spec left = (old @lanes)[first].work_left()
  claim if succeeds {
    queue = @cores[core_id].ready.items()
    if @lanes[first].is_empty() {
      queue == had.ready.items()[1..] and @cores[core_id].turn_used == 0
    } else if had.turn_used < @scenario.turn or 0 < left <= @scenario.grace {
      queue == had.ready.items() and @cores[core_id].turn_used == had.turn_used
    } else {
      queue == had.ready.items()[1..] + [first] and @cores[core_id].turn_used == 0
    }
  }

  edit core = @cores[core_id]
  id = core.ready[0]
  edit lane = @lanes[id]
  if lane.work_left() > 0 {
    core.state = :choosing

    // This request has just run, so it has begun. If it's nearly done, it keeps the core.
    if lane.work_left() > @scenario.grace { core.rotate_after(@scenario.turn) }
    return none
  }

  if not lane.has_one_request() {
    core.state = :choosing
    core.rotate_after(@scenario.turn)
    report_request(lane.take_first(@now), observe)
    return none
  }

  seat = @leave_queue(core_id)
  request = @lanes[id].take_first(@now)
  @spots = proof_only(@spots.with_item_at(id, :empty))
  report_request(request, observe)
  seat
}

// A group has left this seat, so its core hands back what it may, and wakes whoever can use that.
fn Kernel.hand_back<E>(edit self, seat: Seat, observe: fn(Event) fails E) {
  proved require @is_settled() and @is_refilled() and @handing == :owed(seat)
  claim @is_settled() and if succeeds { @handing is :done }
  claim waiting_in(@lanes) == waiting_in(old @lanes)
  claim only_roused(@cores, old @cores)

  // Nothing is handed back at the moment that the run ends.
  proved require @now < @scenario.duration

  // The core hands back by the scenario's `keep`, and by who's in its queue now.
  claim before Ledger.hand_back(_, group, core, kept, queued) {
    Seat { group, core } == seat
      and kept == (old @scenario).keep
      and queued.seats == (old @spenders).seats
      and queued.tree == (old @ledger).tree
  }

  if @scenario.keep is some(keep) {
    @ledger.hand_back(seat.group, seat.core, keep, @spenders)
    @handing = proof_only(:offered(seat.group))
    loop {
      invariant @is_settled() and @handing == :offered(seat.group)
      invariant waiting_in(@lanes) == waiting_in(old @lanes) and only_roused(@cores, old @cores)

      proof those_with_time_can_wake(self, seat.group)
      (level, waiter) = next_to_wake(edit @parked, @ledger, seat.group) else break
      @wake_early(level, waiter, observe)
    }
  }

  @handing = proof_only(:done)
}

// Of the lanes parked by a group's quota or an ancestor's, the first in line for which that quota
// now has time. A pool that had parked anyone was empty, and got back at most a slice. So the first
// core to fetch takes it all, and after that it only has time for the other lanes on that core.
fn next_to_wake(edit parked: [Waitlist], books: Ledger, group: Size) -> (Size, Waiter)? {
  proved require parked.size == books.accounts.size
  claim every level, waiting in parked {
    every each: Waiter { waiting.has(each) == (old parked)[level].has(each) }
  }

  claim if result is some((level, waiter)) { can_wake(old parked, books, group, level, waiter) }
  claim every level in 0..parked.size {
    every each: Waiter {
      if can_wake(old parked, books, group, level, each) {
        result is some((_, waiter)) and waiter.place <= each.place
      }
    }
  }

  var first: (Size, Waiter)? = none, next: Size? = group
  while next is some(level) {
    invariant parked.size == (old parked).size and every id, waiting in parked {
      every each: Waiter { waiting.has(each) == (old parked)[id].has(each) }
    }

    invariant every each in 0..parked.size {
      if is_still_to_visit(books.tree, next, each) { is_within(books.tree, group, each) }
    }

    invariant if first is some((by, ahead)) { can_wake(old parked, books, group, by, ahead) }
    invariant every by in 0..parked.size {
      every each: Waiter {
        if can_wake(old parked, books, group, by, each)
            and not is_still_to_visit(books.tree, next, by) {
          first is some((_, ahead)) and ahead.place <= each.place
        }
      }
    }

    next = books.tree.parents[level]
    account = books.accounts[level] else continue
    edit waiting = parked[level]
    if waiting.is_empty() { continue }
    core = account.last_borrower
    if account.pool == 0 and account.slices[core] == 0 { continue }
    waiter = (if account.pool > 0 { waiting.first() } else { waiting.first_on(core) }) else continue
    if first is some((_, ahead)) and ahead.place < waiter.place { continue }
    first = (level, waiter)
  }

  first
}

fn Kernel.wake_early<E>(edit self, level: Size, waiter: Waiter, observe: fn(Event) fails E) {
  proved require @is_settled() and @is_refilled() and @handing is :offered(_)
  proved require level < @parked.size and @parked[level].has(waiter)

  // The quota that parked it has time for its core, and it's first in line among such lanes.
  proved require not is_dry(@ledger.accounts[level], waiter.core)
  proved require every other, lane in @lanes {
    if @spots[other] is :parked(group) and not is_dry(@ledger.accounts[group], lane.core) {
      other == waiter.lane or is_ahead(@lanes[waiter.lane], lane)
    }
  }

  // No other lane moves, and each keeps its place.
  claim @is_settled() and waiting_in(@lanes) == waiting_in(old @lanes)
  claim @spots == (old @spots).with_item_at(waiter.lane, @spots[waiter.lane])
  claim every id, lane in @lanes { lane.place == (old @lanes)[id].place }
  claim only_roused(@cores, old @cores)

  id = waiter.lane
  @parked[level].remove(waiter)
  from = @lanes[id].unpark_early(@now)
  @spots = proof_only(@spots.with_item_at(id, :waking))
  @wake(id)
  Seat { group, core } = @seat_of(id)
  observe(:stalled(Stall { group, core, by: level, from, until: @now, ended_early: true }))
}

// Sends the first lane to the back of the queue, if it has had a whole turn.
fn Core.rotate_after(edit self, turn: Span) {
  claim is_permutation(@ready.items(), old @ready.items()) and @state == old @state

  if @turn_used < turn { return }
  id = @ready[0]
  @end_turn()
  @ready.push_back(id)
}

fn Core.end_turn(edit self) {
  @ready.pop_front()
  @turn_used = 0
}

fn Kernel.shut_down<E>(edit self, observe: fn(Event) fails E) {
  proved require @is_settled() and @now == @scenario.duration and @handing is :done
  claim if succeeds {
    report_request.calls.size + waiting_in(@lanes) == waiting_in(old @lanes)
  }

  claim if succeeds {
    every lane in @lanes { lane.parked_at is none and lane.booked_until <= @now }
  }

  for core in 0..@cores.size {
    invariant @is_settled() and @now == old @now and identical(@scenario, old @scenario)
    invariant report_request.calls.size + waiting_in(@lanes) == waiting_in(old @lanes)
    invariant @handing is not :offered(_)

    if @cores[core].state is :running { _ = @end_run(core, observe) }
  }

  for group in 0..@parked.size {
    invariant every spot in @spots {
      if spot is :parked(by) { group <= by }
    }

    if @ledger.accounts[group] is not none { @end_period(group, observe) }
  }
}

fn report_unfinished<E>(edit lanes: List<Lane>, now: Micros, observe: fn(Event) fails E) {
  proved require every lane in lanes { lane.parked_at is none and lane.booked_until <= now }
  claim if succeeds { report_request.calls.size == waiting_in(old lanes) }

  for id in 0..lanes.size {
    invariant report_request.calls.size == waiting_in((old lanes)[..id])

    empty_lane(edit lanes[id], now, observe)
  }
}

fn empty_lane<E>(edit lane: Lane, now: Micros, observe: fn(Event) fails E) {
  proved require lane.parked_at is none and lane.booked_until <= now
  claim if succeeds { report_request.calls.size == (old lane).waiting() }

  while not lane.is_empty() {
    invariant report_request.calls.size + lane.waiting() == (old lane).waiting()

    report_request(lane.take_first(now), observe)
  }
}

// Every request is reported through here, so that claims can count them.
fn report_request<E>(request: Request, observe: fn(Event) fails E) { observe(:request(request)) }
