// One group's requests on one core, which are served in the order they came.
import ./events { Request }
import ./units { Micros, Span }

// Requests that arrived together. It notes the lane's totals on arrival, so that what each request
// went through is a subtraction, and parking a lane costs the same however long it is.
data Batch {
  count: Int,
  arrived: Micros,
  work: Span,
  throttled_before: Micros,
  stranded_before: i128,
}

data Stretch { from: Micros, until: Micros }

pub type Lane {
  pub readonly group: Size,
  pub readonly core: Size,

  // A lane seldom has a second batch, so the first is kept inline, which saves a cache miss.
  first: Batch? = none,
  later: Deque<Batch> = Deque(),
  pub readonly progress: Micros = 0,  // how long the first request has run
  pub readonly parked_at: Micros? = none,

  // Its place in the line for refills, lowest first. Waking doesn't give it up, since the lane may
  // find another level dry, or lose its slice to a sibling before its turn.
  pub readonly place: Int? = none,

  // Totals over the stalls that have ended.
  throttled: Micros = 0,
  stranded: i128 = 0,

  // Its time is accounted for up to here, which is in the future while it's running or parked.
  pub readonly booked_until: ProofOnly<Micros> = proof_only(0),
  stalls: ProofOnly<List<Stretch>> = proof_only([]),  // including any that it's in
}
  // A lane keeps its place in line until it has run.
  claim every method {
    if old @place is not none { @place == old @place or @progress > old @progress }
  }

  // Only parking takes a place, and only running gives one up.
  claim every method except [park, advance] { @place == old @place }
  claim if @parked_at is not none { @place is not none }

  // Only unparking ends a stall, and only `advance` adds running time.
  claim every method except [park, unpark, unpark_early] { @parked_at == old @parked_at }
  claim every method except [park, unpark_early] { @stalls == old @stalls }
  claim every method except [advance, take_first] { @progress == old @progress }

  // Requests only come by `add`, and only leave by `take_first`.
  claim every method except [add, take_first] { @waiting() == (old self).waiting() }

  // Each request's throttled time is the part of the stalls that it was there for, and no
  // microsecond counts twice.
  claim @stranded >= 0
  claim every stall in @stalls { stall.from <= stall.until <= @booked_until }
  claim if @parked_at is some(since) {
    @stalls.last() == Stretch { from: since, until: @booked_until }
      and every stall in @stalls[..@stalls.size - 1] { stall.until <= since }
  }
  claim if @first is some(batch) {
    @progress <= batch.work and @accounts_for(batch, @progress)
  } else {
    @progress == 0 and @later.is_empty()
  }
  claim every batch in @later.items() { @accounts_for(batch, 0) }

spec fn time_parked(stalls: [Stretch], since: Int) -> Int {
  stalls.sum(stall => max(stall.until - max(stall.from, since), 0))
}

spec fn Lane.accounts_for(self, batch: Batch, running: Int) -> Bool {
  throttled =
    @throttled + (@booked_until - (@parked_at else @booked_until)) - batch.throttled_before
  batch.count > 0
    and throttled == time_parked(@stalls, batch.arrived)
    and 0 <= throttled
    and running + throttled <= @booked_until - batch.arrived
    and 0 <= batch.stranded_before <= @stranded
}

// How many requests it has.
pub spec fn Lane.waiting(self) -> Int {
  (@first?.count else 0) + @later.items().sum(batch => batch.count)
}

// Whether `now` is within the stall that it's in, or after all its stalls if it isn't parked.
pub spec fn Lane.is_current_at(self, now: Int) -> Bool {
  since = @parked_at else return every stall in @stalls { stall.until <= now }
  since <= now <= @booked_until
    and (@first?.arrived else now) <= now
    and every batch in @later.items() { batch.arrived <= now }
}

pub fn Lane.new(group: Size, core: Size) -> Lane { Lane { group, core } }

pub fn Lane.is_empty(self) -> Bool { @first is none }

pub fn Lane.has_one_request(self) -> Bool { @first?.count == 1 and @later.is_empty() }

pub fn Lane.add(edit self, count: Int, work: Span, now: Micros) {
  require count > 0
  proved require @is_current_at(now)
  claim @waiting() == (old self).waiting() + count
  claim (@later.items().last() else @first) is some(last)
    and last.arrived == now
    and last.work == work
  claim @is_current_at(now) and not @is_empty() and @booked_until == max(old @booked_until, now)

  throttled_before = @throttled + (now - (@parked_at else now))
  batch = Batch { count, arrived: now, work, throttled_before, stranded_before: @stranded }

  if @first is none { @first = batch } else { @later.push_back(batch) }
  @booked_until = proof_only(max(@booked_until, now))
}

// The processor time that the first request still needs.
pub fn Lane.work_left(self) -> Micros { (@first?.work else panic("the lane is empty")) - @progress }

pub fn Lane.advance(edit self, now: Micros, time: Span) {
  require @parked_at is none
  proved require @booked_until <= now and now + time <= units.max_micros
  proved require not @is_empty() and time <= @work_left()
  claim @booked_until == now + time
  claim @progress == old @progress + time and @place is none

  @progress += time
  @place = none
  @booked_until = proof_only(now + time)
}

pub fn Lane.park(edit self, now: Micros, until: ProofOnly<Micros>, back_of_line: Int) {
  proved require @parked_at is none and @booked_until <= now <= until
  claim @parked_at == now and @booked_until == until and @is_current_at(now)
  claim @stalls == old @stalls + [Stretch { from: now, until }]
  claim @place == if old @place is some(kept) { kept } else { back_of_line }

  @parked_at = now
  @place = @place else back_of_line
  @booked_until = until
  @stalls = proof_only(@stalls + [Stretch { from: now, until }])
}

// Ends a stall, and returns when it began.
pub fn Lane.unpark(edit self, now: Micros, stranded: Micros) -> Micros {
  // A stall lasts just as long as it was meant to.
  proved require now == @booked_until
  claim result == old @parked_at and @parked_at is none and @booked_until == now

  since = @parked_at.take() else panic("the lane isn't parked")
  @throttled += now - since
  @stranded += stranded
  since
}

// Ends a stall before the refill that it was waiting for, so that it adds no stranded time.
pub fn Lane.unpark_early(edit self, now: Micros) -> Micros {
  proved require @parked_at is not none and @is_current_at(now)
  claim result == old @parked_at and @parked_at is none and @booked_until == now
  claim @stalls == (old @stalls)[..old @stalls.size - 1] + [Stretch { from: result, until: now }]
  claim @stranded == old @stranded

  from = @parked_at else panic("the lane isn't parked")
  @stalls = proof_only(@stalls[..@stalls.size - 1] + [Stretch { from, until: now }])
  @booked_until = proof_only(now)
  @unpark(now, 0)
}

// Removes the first request, whether or not it has finished.
pub fn Lane.take_first(edit self, now: Micros) -> Request {
  require @parked_at is none
  proved require not @is_empty() and @booked_until <= now
  claim @waiting() == (old self).waiting() - 1
  claim @is_empty() == (old self).has_one_request()

  // Its times always add up, so the check in Request's type can't fail.
  claim never panics
  claim result.group == @group and result.core == @core and result.ended == now
  claim result.running == old @progress and @progress == 0
  claim result.throttled == time_parked(@stalls, result.arrived)
  claim old @first is some(batch)
    and result.arrived == batch.arrived
    and result.is_finished == (result.running == batch.work)

  edit batch = @first else panic("the lane is empty")
  request = Request {
    group: @group,
    core: @core,
    arrived: batch.arrived,
    ended: now,
    is_finished: @progress == batch.work,
    running: @progress,
    throttled: @throttled - batch.throttled_before,
    stranded: @stranded - batch.stranded_before,
  }

  batch.count -= 1
  if batch.count == 0 { @first = @later.pop_front() }
  @progress = 0
  request
}
