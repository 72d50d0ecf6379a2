// Deals the requests of each burst that arrives to their lanes.
part of kernel

fn Kernel.deal_bursts(edit self) {
  proved require @is_settled() and @is_refilled() and @now < @scenario.duration
  claim @is_settled()
  claim waiting_in(@lanes) + @yet_to_come() == waiting_in(old @lanes) + (old self).yet_to_come()

  while @burst_timers.due(@now) is some(id) {
    invariant waiting_in(@lanes) + @yet_to_come()
      == waiting_in(old @lanes) + (old self).yet_to_come()

    proof one_burst_has_come(@scenario, @burst_timers.times, id)
    @deal(id)
    if @scenario.bursts[id].repeat is some(interval) {
      @burst_timers.set(id, @now + interval)
    } else {
      @burst_timers.cancel(id)
    }
  }
}

fn Kernel.deal(edit self, id: Size) {
  proved require @is_settled() and @is_refilled()
  claim @is_settled()
  claim waiting_in(@lanes) == waiting_in(old @lanes) + @scenario.bursts[id].requests

  burst = @scenario.bursts[id]
  width = burst.last_core - burst.first_core + 1
  share = burst.requests / width
  extra = burst.requests % width
  for dealt in 0..min(burst.requests, width) {
    invariant waiting_in(@lanes) == waiting_in(old @lanes) + dealt * share + min(dealt, extra)

    lane = @dealers[id].first_lane + (@dealers[id].next + dealt) % width
    @admit(lane, share + Int(dealt < extra), burst.work)
  }

  @dealers[id].next = (@dealers[id].next + extra) % width
}

fn Kernel.admit(edit self, id: Size, count: Int, work: Span) {
  proved require @is_settled() and @is_refilled()
  claim @is_settled() and waiting_in(@lanes) == waiting_in(old @lanes) + count
  claim before Lane.add(_, _, needed, arrived) { needed == work and arrived == old @now }

  was_empty = @lanes[id].is_empty()
  @lanes[id].add(count, work, @now)
  if was_empty {
    @spots = proof_only(@spots.with_item_at(id, :waking))
    @wake(id)
  }
}
