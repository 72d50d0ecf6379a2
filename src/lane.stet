// One group's requests on one core, which are served in the order they came.
import ./events { Request }
import ./units { Micros, Span }

// Requests that arrived together. It notes the lane's totals on arrival, so that what each request
// went through is a subtraction, and parking a lane costs the same however long it is.
data Batch {
  count: Int,
  arrived: Micros,
  work: Span,
  throttled_before: Micros,
  stranded_before: i128,
}

pub type Lane {
  pub readonly group: Size,
  pub readonly core: Size,

  // A lane seldom has a second batch, so the first is kept inline, which saves a cache miss.
  first: Batch? = none,
  later: Deque<Batch> = Deque(),
  progress: Micros = 0,  // how long the first request has run
  pub readonly parked_at: Micros? = none,

  // Its place in the line for refills, lowest first. Waking doesn't give it up, since the lane may
  // find another level dry, or lose its slice to a sibling before its turn.
  pub readonly place: Int? = none,

  // Totals over the stalls that have ended.
  throttled: Micros = 0,
  stranded: i128 = 0,
}
  // A lane keeps its place in line until it has run.
  claim every method {
    if old @place is not none { @place == old @place or @progress > old @progress }
  }

  // Only parking takes a place, and only running gives one up.
  claim every method except [park, advance] { @place == old @place }
  claim if @parked_at is not none { @place is not none }

pub fn Lane.new(group: Size, core: Size) -> Lane { Lane { group, core } }

pub fn Lane.is_empty(self) -> Bool { @first is none }

pub fn Lane.add(edit self, count: Int, work: Span, now: Micros) {
  require count > 0

  throttled_before = @throttled + (now - (@parked_at else now))
  batch = Batch { count, arrived: now, work, throttled_before, stranded_before: @stranded }

  if @first is none { @first = batch } else { @later.push_back(batch) }
}

// The processor time that the first request still needs.
pub fn Lane.work_left(self) -> Micros { (@first?.work else panic("the lane is empty")) - @progress }

pub fn Lane.advance(edit self, time: Span) {
  require @parked_at is none
  claim @progress == old @progress + time and @place is none

  @progress += time
  @place = none
}

pub fn Lane.park(edit self, now: Micros, back_of_line: Int) {
  claim @parked_at == now
  claim @place == if old @place is some(kept) { kept } else { back_of_line }

  @parked_at = now
  @place = @place else back_of_line
}

// Ends a stall, and returns when it began.
pub fn Lane.unpark(edit self, now: Micros, stranded: Micros) -> Micros {
  since = @parked_at.take() else panic("the lane isn't parked")
  @throttled += now - since
  @stranded += stranded
  since
}

// Removes the first request, whether or not it has finished.
pub fn Lane.take_first(edit self, now: Micros) -> Request {
  require @parked_at is none

  edit batch = @first else panic("the lane is empty")
  request = Request {
    group: @group,
    core: @core,
    arrived: batch.arrived,
    ended: now,
    is_finished: @progress == batch.work,
    running: @progress,
    throttled: @throttled - batch.throttled_before,
    stranded: @stranded - batch.stranded_before,
  }

  batch.count -= 1
  if batch.count == 0 { @first = @later.pop_front() }
  @progress = 0
  request
}
