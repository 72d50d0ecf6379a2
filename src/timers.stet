// Numbered timers, which go off in order of time, and then of number.
//
// They're the leaves of a tree in which each node holds the earlier time of its two children.
// Unlike a heap's, its loops have no branch that depends on the times.

const unset = Int.max_value()

// Node 1 is the root, and the children of node n are 2n and 2n + 1.
pub type Timers { first_leaf: Size, nodes: List<Int> }

pub fn Timers.new(count: Size) -> Timers {
  var first_leaf = 1
  while first_leaf < count { first_leaf *= 2 }
  Timers { first_leaf, nodes: List.filled(2 * first_leaf, unset) }
}

pub fn Timers.set(edit self, id: Size, at: Int) {
  var node = @first_leaf + id, earliest = at
  @nodes[node] = at
  while node > 1 {
    earliest = min(earliest, @nodes[node ^ 1])
    node >>= 1
    @nodes[node] = earliest
  }
}

pub fn Timers.cancel(edit self, id: Size) { @set(id, unset) }

// When the first timer goes off, or `limit` if that's sooner.
pub fn Timers.next_time(self, limit: Int) -> Int { min(@nodes[1], limit) }

// The first timer, if it goes off at `now`. It stays due until it's set again or canceled.
pub fn Timers.due(self, now: Int) -> Size? {
  if @nodes[1] != now { return none }
  var node = 1
  while node < @first_leaf { node = 2 * node + Int(@nodes[2 * node] != now) }
  node - @first_leaf
}
