// Numbered timers, which go off in order of time, and then of number.

data Timer { at: Int, id: Size }

pub type Timers { heap: Heap<Timer> = Heap() }

fn is_sooner(a: Timer, b: Timer) -> Bool { a.at < b.at or (a.at == b.at and a.id < b.id) }

pub fn Timers.new() -> Timers { Timers {} }

pub fn Timers.set(edit self, id: Size, at: Int) { @heap.push(Timer { at, id }, is_sooner) }

// When the first timer goes off, or `limit` if that's sooner.
pub fn Timers.next_time(self, limit: Int) -> Int { min(@heap.peek()?.at else limit, limit) }

// Removes the first timer, if it goes off at `now`.
pub fn Timers.take_due(edit self, now: Int) -> Size? {
  if @heap.peek()?.at != now { return none }
  @heap.pop(is_sooner)?.id
}
