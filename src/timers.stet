// Numbered timers, which go off in order of time, and then of number.
import ./min_tree { MinTree }

pub const unset = min_tree.unset

pub type Timers {
  tree: MinTree,
  pub readonly times: ProofOnly<List<Int>>,  // when each timer goes off
}
  claim @times == @tree.values

pub fn Timers.new(count: Size) -> Timers {
  claim result.times.size == count and every time in result.times { time == unset }

  tree = MinTree(count)
  Timers { times: tree.values, tree }
}

pub fn Timers.set(edit self, id: Size, at: Int) {
  claim @times == (old @times).with_item_at(id, at)

  @tree.set(id, at)
  @times = @tree.values
}

pub fn Timers.cancel(edit self, id: Size) {
  claim @times == (old @times).with_item_at(id, unset)

  @set(id, unset)
}

// When the first timer goes off, or `limit` if that's sooner.
pub fn Timers.next_time(self, limit: Int) -> Int {
  claim result <= limit and every time in @times { result <= time }
  claim result == limit or @times.has(result)

  min(@tree.least(), limit)
}

// The first timer, if it goes off at `now`. It stays due until it's set again or canceled.
pub fn Timers.due(self, now: Int) -> Size? {
  require now != unset
  claim if result is some(id) {
    @times.get(id) == now
      and every other, time in @times { now < time or (now == time and id <= other) }
  }

  // None is missed, unless an earlier one was left overdue.
  claim if result is none and (every time in @times { now <= time }) {
    every time in @times { now < time }
  }

  if @tree.least() != now { return none }
  @tree.least_slot()
}
