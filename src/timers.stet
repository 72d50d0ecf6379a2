// Numbered timers, which go off in order of time, and then of number.
//
// They're the leaves of a tree in which each node holds the earlier time of its two children.
// Unlike a heap's, its loop has no branch that depends on the times.

pub const unset = Int.max_value()

// Node 1 is the root, and the children of node n are 2n and 2n + 1. A node holds a time in its
// upper half and the timer's number in its lower half, so one comparison orders by both, and the
// root says which timer is first.
pub type Timers {
  pub readonly count: Size,
  first_leaf: Size,
  nodes: List<i128>,
  pub readonly times: ProofOnly<List<Int>>,  // when each timer goes off
}
  claim @times.size == @count
  claim 1 <= @first_leaf and @count <= @first_leaf and @nodes.size == 2 * @first_leaf
  claim every node in 1..@first_leaf { holds_earlier_child(@nodes, node) }
  claim every id in 0..@first_leaf {
    is_leaf_for(@nodes[@first_leaf + id], id, @times.get(id) else unset)
  }

spec fn holds_earlier_child(nodes: [i128], node: Int) -> Bool {
  1 <= node
    and 2 * node + 1 < nodes.size
    and nodes[node] == min(nodes[2 * node], nodes[2 * node + 1])
}

// A timer that has never been set has no number in its leaf.
spec fn is_leaf_for(leaf: i128, id: Int, time: Int) -> Bool {
  leaf == (i128(time) << 64) + id or (time == unset and leaf == i128(unset) << 64)
}

pub fn Timers.new(count: Size) -> Timers {
  claim result.count == count and every time in result.times { time == unset }

  var first_leaf = 1
  while first_leaf < count { first_leaf *= 2 }
  Timers {
    count,
    first_leaf,
    nodes: List.filled(2 * first_leaf, i128(unset) << 64),
    times: proof_only(range_list(0, count).map(_ => unset)),
  }
}

pub fn Timers.set(edit self, id: Size, at: Int) {
  require id < @count
  claim @times == (old @times).with_item_at(id, at)

  var node = @first_leaf + id, earliest = (i128(at) << 64) + id
  @nodes[node] = earliest
  while node > 1 {
    invariant 1 <= node < @nodes.size and @nodes[node] == earliest
    invariant every other in 1..@first_leaf {
      other == node / 2 or holds_earlier_child(@nodes, other)
    }

    earliest = min(earliest, @nodes[node ^ 1])
    node >>= 1
    @nodes[node] = earliest
  }

  @times = proof_only(@times.with_item_at(id, at))
}

// Sets a timer, unless it goes off sooner already. This is quicker than `set`, since it stops at
// the first node that holds an earlier time.
pub fn Timers.bring_forward(edit self, id: Size, at: Int) {
  require id < @count
  claim @times == (old @times).with_item_at(id, min((old @times)[id], at))

  var node = @first_leaf + id
  entry = (i128(at) << 64) + id
  if @nodes[node] <= entry { return }
  @nodes[node] = entry
  while node > 1 and entry < @nodes[node / 2] {
    invariant every other in 1..@first_leaf {
      other == node / 2 or holds_earlier_child(@nodes, other)
    }

    invariant if node > 1 {
      min(entry, @nodes[node / 2]) == min(@nodes[node / 2 * 2], @nodes[node / 2 * 2 + 1])
    }

    node /= 2
    @nodes[node] = entry
  }

  @times = proof_only(@times.with_item_at(id, at))
}

pub fn Timers.cancel(edit self, id: Size) {
  require id < @count
  claim @times == (old @times).with_item_at(id, unset)

  @set(id, unset)
}

// When the first timer goes off, or `limit` if that's sooner.
pub fn Timers.next_time(self, limit: Int) -> Int {
  claim result <= limit and every time in @times { result <= time }
  claim result == limit or @times.has(result)

  proof root_is_first(self)
  min(Int(@nodes[1] >> 64), limit)
}

// The first timer, if it goes off at `now`. It stays due until it's set again or canceled.
pub fn Timers.due(self, now: Int) -> Size? {
  require now != unset
  claim if result is some(id) {
    @times.get(id) == now
      and every other, time in @times { now < time or (now == time and id <= other) }
  }

  // None is missed, unless an earlier one was left overdue.
  claim if result is none and (every time in @times { now <= time }) {
    every time in @times { now < time }
  }

  proof root_is_first(self)
  if (@nodes[1] >> 64) != now { return none }
  Size(u64.wrap(@nodes[1]))
}

proof fn root_is_first(timers: Timers) {
  claim every id in 0..timers.first_leaf { timers.nodes[1] <= timers.nodes[timers.first_leaf + id] }
  claim every time in timers.times { timers.nodes[1] >> 64 <= time }
  claim any id in 0..timers.first_leaf {
    is_leaf_for(timers.nodes[1], id, timers.times.get(id) else unset)
  }

  prove every id in 0..timers.first_leaf {
    timers.nodes[1] <= timers.nodes[timers.first_leaf + id]
  } by {
    root_is_least(timers, timers.first_leaf + id)
  }

  comes_from_a_leaf(timers, 1)
}

proof fn root_is_least(timers: Timers, node: Int) {
  require 1 <= node < timers.nodes.size
  decreases node
  claim timers.nodes[1] <= timers.nodes[node]

  if node > 1 { root_is_least(timers, node / 2) }
}

proof fn comes_from_a_leaf(timers: Timers, node: Int) {
  require 1 <= node < timers.nodes.size
  decreases timers.nodes.size - node
  claim any id in 0..timers.first_leaf {
    timers.nodes[node] == timers.nodes[timers.first_leaf + id]
  }

  if node < timers.first_leaf {
    comes_from_a_leaf(timers, 2 * node)
    comes_from_a_leaf(timers, 2 * node + 1)
  }
}
