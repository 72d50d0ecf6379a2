// The simulated kernel. It jumps from one moment at which something happens to the next. At each,
// pools are refilled, then the lanes in line for them are served, then requests arrive, and then
// each core in order chooses what to run. A core that hands time back wakes others as it does so.
//
// This file has the kernel's state and the rules that it keeps, and starts and ends a run. Each of
// its parts has one kind of step.
import ./account { Account }
import ./events { Event, Period, Request, Run, Stall, StrandedSlice }
import ./lane { Lane }
import ./layout { Dealer, lay_out_lanes }
import ./ledger { Ledger, is_dry, is_untouched }
import ./min_tree
import ./scenario { Burst, Group, Scenario, requests_sent, sent_by }
import ./spenders { Seat, Spenders, can_be_spent }
import ./timers { Timers }
import ./tree { Tree, is_still_to_visit, is_within }
import ./units { Micros, Span }
import ./waitlist { Waiter, Waitlist }

part kernel_refills, kernel_bursts, kernel_turns, kernel_queues, kernel_hand_backs, kernel_spec

type Core {
  ready: Deque<Size> = Deque(),  // The first of these lanes has the core.
  turn_used: Micros = 0,
  state: CoreState = :idle,
}

// A core that's choosing will pick what to run before any time passes.
type CoreState = idle | choosing | running

// A lane that a refill is about to serve, either as it wakes or where it stands in its core's
// queue. Its place is copied here so that sorting doesn't visit the lanes.
data Released { lane: Size, place: Int, is_queued: Bool }

// Where a lane is: in a core's queue, or waiting for a group's refill. It's only `waking` on its
// way to one of those, and never while time passes or a core chooses what to run.
type Spot = empty | ready(Size) | parked(Size) | waking

// Whether a lane is listed for a fetch at a group's refill. It's only `released` between that
// refill and its fetch.
type Listing = unlisted | listed(Size) | released

// How far a hand-back has got. It's `owed` once a group has left a core's queue, and `offered`
// while the lanes that were parked by that group's quota or an ancestor's are woken.
type HandBack = done | owed(Seat) | offered(Size)

type Kernel {
  scenario: read Scenario,
  now: Micros = 0,
  ledger: Ledger,
  cores: List<Core>,
  lanes: List<Lane>,
  spots: ProofOnly<List<Spot>>,  // one for each lane
  dealers: List<Dealer>,
  parked: List<Waitlist>,  // the lanes that wait for each group's refill

  // A lane that holds a place in a core's queue is listed under the first of its quotas to be
  // refilled. It stays listed until then, even if it runs or is parked meanwhile.
  listed: List<List<Size>>,  // one for each group
  listings: List<Listing>,   // one for each lane
  released: List<Released> = [],
  back_of_line: Int = 0,  // later than every lane's place
  spenders: Spenders,
  handing: ProofOnly<HandBack> = proof_only(:done),
  refill_timers: Timers,
  burst_timers: Timers,
  core_timers: Timers,
}
  claim @spots.size == @lanes.size and @parked.size == @ledger.accounts.size
  claim @listings.size == @lanes.size and @listed.size == @ledger.accounts.size
  claim @cores.size == @scenario.cores and @core_timers.times.size == @cores.size
  claim @now <= @scenario.duration

  // A lane that has requests is in one spot, and an empty one is in none.
  claim every id, lane in @lanes {
    match @spots[id] {
      :empty => lane.is_empty() and lane.parked_at is none and lane.place is none
      :ready(core) => is_awake(lane) and core == lane.core and core < @cores.size
      :parked(group) => not lane.is_empty() and lane.parked_at is not none and group < @parked.size
      :waking => is_awake(lane)
    }
  }

  // Each queue has just the lanes that are in that spot, once each.
  claim every number, core in @cores { lists(core.ready.items(), @spots, :ready(number)) }
  claim every group, waiting in @parked { holds(waiting, @lanes, @spots, group) }
  claim every group, waiting in @listed { lists(waiting, @listings, :listed(group)) }

  // The ledger has the scenario's tree and limits.
  claim @ledger.cores == @scenario.cores and @ledger.slice_size == @scenario.slice
  claim has_groups(@ledger, @scenario.groups)

  // Throttling stops no unrelated group. A lane is parked only by its own group or an ancestor, and
  // only while that has no time for its core, or a hand-back has yet to reach it. Any other lane's
  // core is at work.
  claim every id, lane in @lanes {
    if @spots[id] is :parked(group) {
      is_held_by(@ledger, lane.group, lane.core, group)
        or (@handing is :offered(leaver) and is_offered_to(@ledger, lane, leaver, group))
    }
  }
  claim every number, core in @cores {
    timer = @core_timers.times[number]
    match core.state {
      :idle => core.ready.is_empty() and timer == timers.unset
      :choosing => timer == @now
      :running => not core.ready.is_empty() and @now <= timer <= @scenario.duration
    }
  }

  // No turn is longer than `turn` and `grace` together. One only goes on past `turn` for a request
  // that has begun, and can finish within that.
  claim every core in @cores { core.turn_used <= @scenario.turn + @scenario.grace }
  claim every core in @cores {
    if core.turn_used > @scenario.turn
        or (core.turn_used == @scenario.turn and core.state is not :running) {
      core.ready.items().first() is some(id)
        and @lanes.get(id) is some(lane)
        and can_finish_within(lane, @scenario.turn + @scenario.grace - core.turn_used)
    }
  }

  // Until the run ends, no core holds more than `keep` of a quota that no group in its queue can
  // spend, once it has handed back. Without `keep`, nothing is ever handed back.
  claim @spenders.tree == @ledger.tree and @spenders.seats.size == @lanes.size
  claim @spenders.is_counting == (@scenario.keep is not none)
  claim every id, lane in @lanes {
    @spenders.seats[id]
      == if @spots[id] is :ready(_) {
        some(Seat { group: lane.group, core: lane.core })
      } else {
        none
      }
  }
  claim if @scenario.keep is some(keep) and @now < @scenario.duration {
    every level, entry in @ledger.accounts {
      if entry is some(account) {
        every core, time in account.slices {
          time <= keep
            or can_be_spent(@spenders, level, core)
            or (@handing is :owed(seat)
              and seat.core == core
              and is_within(@ledger.tree, seat.group, level))
        }
      }
    }
  }
  claim if @scenario.keep is none {
    every entry in @ledger.accounts { (entry?.handed_back else 0) == 0 }
  }

  // No refill is early or late, and time never passes a burst that's due.
  claim @refill_timers.times.size == @ledger.accounts.size
  claim every group, entry in @ledger.accounts {
    is_on_time(entry, @refill_timers.times[group], @now)
  }
  claim @burst_timers.times.size == @scenario.bursts.size
  claim every time in @burst_timers.times { @now <= time }

  // A lane stays parked until the next refill of the group that ran dry, since that's the only time
  // at which `Lane.unpark` may be called, unless `wake_early` wakes it. A lane's runs and stalls
  // never overlap.
  claim every id, lane in @lanes {
    lane.is_current_at(@now) and match @spots[id] {
      :parked(group) => lane.booked_until == @stall_end(group)
      :ready(core) if @cores[core].state is :running and @cores[core].ready.items().first() == id =>
        lane.booked_until == @core_timers.times[core] and lane.place is none and lane.progress > 0
      else => lane.booked_until <= @now
    }
  }

  // There's one line, in which no two lanes share a place.
  claim every lane in @lanes {
    if lane.place is some(place) { place < @back_of_line }
  }
  claim have_own_places(@lanes)

  // A lane that holds a place in a core's queue keeps its claim on the next of its refills.
  claim every id, lane in @lanes {
    match @listings[id] {
      :unlisted => not @is_queued_in_line(id)
      :listed(group) => is_refilled_first(@ledger.tree, @refill_timers.times, lane.group, group)
      :released => @is_queued_in_line(id)
    }
  }

  // What each step leaves alone.
  claim every method { identical(@scenario, old @scenario) }
  claim every method except [run_cores] { @now == old @now }
  claim every method except [refill_pools] { @refill_timers.times == old @refill_timers.times }
  claim every method except [deal_bursts] { @burst_timers.times == old @burst_timers.times }

  // Each core's turn has gone on as long as it had, and any lane that was first still is.
  claim every method except [
    run_cores,
    choose,
    start_run,
    park_at_turn,
    leave_queue,
    end_run,
    shut_down,
  ] {
    @cores.size == old @cores.size and every number, core in @cores {
      had = (old @cores)[number]
      core.turn_used == had.turn_used
        and (had.ready.is_empty() or core.ready.items().first() == had.ready.items().first())
    }
  }

// Runs a scenario to its end, and returns the accounts as they stand then.
pub fn run<E>(scenario: Scenario, observe: fn(Event) fails E) -> Ledger {
  // As many requests are reported as the scenario sends, whether or not they finish.
  claim if succeeds { report_request.calls.size == requests_sent(scenario) }
  claim if succeeds { has_groups(result, scenario.groups) }
  claim never uses Lane.advance except [Kernel.start_run]
  claim never uses Lane.take_first except [Kernel.end_run, report_unfinished]
  claim never uses Lane.unpark_early except [Kernel.wake_early]
  claim never uses Ledger.hand_back except [Kernel.hand_back]

  var kernel = Kernel(scenario)
  while kernel.now < scenario.duration {
    invariant report_request.calls.size + waiting_in(kernel.lanes) + kernel.yet_to_come()
      == requests_sent(scenario)

    kernel.refill_pools(observe)
    kernel.serve_released()
    kernel.deal_bursts()
    kernel.run_cores(observe)
  }

  proof nothing_comes_after_the_end(kernel)
  kernel.shut_down(observe)
  report_unfinished(edit kernel.lanes, kernel.now, observe)
  kernel.ledger
}

fn Kernel.new(scenario: Scenario) -> Kernel {
  claim result.is_settled() and identical(result.scenario, scenario) and result.now == 0
  claim result.handing is :done
  claim waiting_in(result.lanes) == 0 and result.yet_to_come() == requests_sent(scenario)

  var ledger = Ledger(scenario.cores, scenario.slice), refill_timers = Timers(scenario.groups.size)
  for id, group in scenario.groups {
    invariant has_groups(ledger, scenario.groups[..id])
    invariant ledger.cores == scenario.cores and ledger.slice_size == scenario.slice
    invariant refill_timers.times.size == scenario.groups.size
    invariant every entry in ledger.accounts { is_untouched(entry) }
    invariant every done in 0..id {
      is_on_time(ledger.accounts[done], refill_timers.times[done], 0)
    }

    invariant every later in id..refill_timers.times.size {
      refill_timers.times[later] == timers.unset
    }

    ledger.add_group(group.parent, group.limit)
    if group.limit is some(limit) { refill_timers.set(id, limit.period) }
  }

  var burst_timers = Timers(scenario.bursts.size)
  for id, burst in scenario.bursts {
    invariant burst_timers.times.size == scenario.bursts.size
    invariant every done in 0..id { burst_timers.times[done] == scenario.bursts[done].at }

    burst_timers.set(id, burst.at)
  }

  (lanes, dealers) = lay_out_lanes(scenario)
  Kernel {
    scenario,
    spenders: Spenders(ledger.tree, lanes.size, is_counting: scenario.keep is not none),
    ledger,
    cores: List.filled(scenario.cores, Core {}),
    spots: proof_only(lanes.map(_ => Spot.empty)),
    listings: List.filled(lanes.size, Listing.unlisted),
    lanes,
    dealers,
    parked: List.filled(scenario.groups.size, Waitlist()),
    listed: List.filled(scenario.groups.size, List<Size>()),
    refill_timers,
    burst_timers,
    core_timers: Timers(scenario.cores),
  }
}

fn Kernel.shut_down<E>(edit self, observe: fn(Event) fails E) {
  proved require @is_settled() and @now == @scenario.duration and @handing is :done
  claim if succeeds {
    report_request.calls.size + waiting_in(@lanes) == waiting_in(old @lanes)
  }

  claim if succeeds {
    every lane in @lanes { lane.parked_at is none and lane.booked_until <= @now }
  }

  for core in 0..@cores.size {
    invariant @is_settled() and @now == old @now and identical(@scenario, old @scenario)
    invariant report_request.calls.size + waiting_in(@lanes) == waiting_in(old @lanes)
    invariant @handing is not :offered(_)

    if @cores[core].state is :running { _ = @end_run(core, observe) }
  }

  for group in 0..@parked.size {
    invariant every spot in @spots {
      if spot is :parked(by) { group <= by }
    }

    if @ledger.accounts[group] is not none { @end_period(group, observe) }
  }
}

fn report_unfinished<E>(edit lanes: List<Lane>, now: Micros, observe: fn(Event) fails E) {
  proved require every lane in lanes { lane.parked_at is none and lane.booked_until <= now }
  claim if succeeds { report_request.calls.size == waiting_in(old lanes) }

  for id in 0..lanes.size {
    invariant report_request.calls.size == waiting_in((old lanes)[..id])

    empty_lane(edit lanes[id], now, observe)
  }
}

fn empty_lane<E>(edit lane: Lane, now: Micros, observe: fn(Event) fails E) {
  proved require lane.parked_at is none and lane.booked_until <= now
  claim if succeeds { report_request.calls.size == (old lane).waiting() }

  while not lane.is_empty() {
    invariant report_request.calls.size + lane.waiting() == (old lane).waiting()

    report_request(lane.take_first(now), observe)
  }
}

// Every request is reported through here, so that claims can count them.
fn report_request<E>(request: Request, observe: fn(Event) fails E) { observe(:request(request)) }
