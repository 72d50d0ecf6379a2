// Numbered timers, which go off in order of time, and then of number.
//
// They're the leaves of a tree in which each node holds the earlier time of its two children.
// Unlike a heap's, its loop has no branch that depends on the times.

const unset = Int.max_value()

// Node 1 is the root, and the children of node n are 2n and 2n + 1. A node holds a time in its
// upper half and the timer's number in its lower half, so one comparison orders by both, and the
// root says which timer is first.
pub type Timers { first_leaf: Size, nodes: List<i128> }

pub fn Timers.new(count: Size) -> Timers {
  var first_leaf = 1
  while first_leaf < count { first_leaf *= 2 }
  Timers { first_leaf, nodes: List.filled(2 * first_leaf, i128(unset) << 64) }
}

pub fn Timers.set(edit self, id: Size, at: Int) {
  var node = @first_leaf + id, earliest = (i128(at) << 64) + id
  @nodes[node] = earliest
  while node > 1 {
    earliest = min(earliest, @nodes[node ^ 1])
    node >>= 1
    @nodes[node] = earliest
  }
}

pub fn Timers.cancel(edit self, id: Size) { @set(id, unset) }

// When the first timer goes off, or `limit` if that's sooner.
pub fn Timers.next_time(self, limit: Int) -> Int { min(Int(@nodes[1] >> 64), limit) }

// The first timer, if it goes off at `now`. It stays due until it's set again or canceled.
pub fn Timers.due(self, now: Int) -> Size? {
  if (@nodes[1] >> 64) != now { return none }
  Size(u64.wrap(@nodes[1]))
}
