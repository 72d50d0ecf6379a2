// Numbered slots that each hold a value, and can say at once which is least. The lowest number wins
// a tie.
//
// They're the leaves of a tree in which each node holds the lesser of its two children. Unlike a
// heap's, its loop has no branch that depends on the values.

// What an empty slot holds. It's above every other value.
pub const unset = Int.max_value()

// Node 1 is the root, and the children of node n are 2n and 2n + 1. A node holds a value in its
// upper half and the slot's number in its lower half, so one comparison orders by both, and the
// root says which slot is least.
pub type MinTree {
  pub readonly count: Size,
  first_leaf: Size,
  nodes: List<i128>,
  pub readonly values: ProofOnly<List<Int>>,  // one for each slot
}
  claim @values.size == @count
  claim 1 <= @first_leaf and @count <= @first_leaf and @nodes.size == 2 * @first_leaf
  claim every node in 1..@first_leaf { holds_lesser_child(@nodes, node) }
  claim every id in 0..@first_leaf {
    is_leaf_for(@nodes[@first_leaf + id], id, @values.get(id) else unset)
  }

spec fn holds_lesser_child(nodes: [i128], node: Int) -> Bool {
  1 <= node
    and 2 * node + 1 < nodes.size
    and nodes[node] == min(nodes[2 * node], nodes[2 * node + 1])
}

// A slot that has never been set has no number in its leaf.
spec fn is_leaf_for(leaf: i128, id: Int, value: Int) -> Bool {
  leaf == (i128(value) << 64) + id or (value == unset and leaf == i128(unset) << 64)
}

pub fn MinTree.new(count: Size) -> MinTree {
  claim result.count == count and every value in result.values { value == unset }

  var first_leaf = 1
  while first_leaf < count { first_leaf *= 2 }
  MinTree {
    count,
    first_leaf,
    nodes: List.filled(2 * first_leaf, i128(unset) << 64),
    values: proof_only(range_list(0, count).map(_ => unset)),
  }
}

pub fn MinTree.set(edit self, id: Size, value: Int) {
  require id < @count
  claim @values == (old @values).with_item_at(id, value)

  var node = @first_leaf + id, least = (i128(value) << 64) + id
  @nodes[node] = least
  while node > 1 {
    invariant 1 <= node < @nodes.size and @nodes[node] == least
    invariant every other in 1..@first_leaf {
      other == node / 2 or holds_lesser_child(@nodes, other)
    }

    least = min(least, @nodes[node ^ 1])
    node >>= 1
    @nodes[node] = least
  }

  @values = proof_only(@values.with_item_at(id, value))
}

// Sets a slot, unless it holds less already. This is quicker than `set`, since it stops at
// the first node that holds a lesser value.
pub fn MinTree.lower(edit self, id: Size, value: Int) {
  require id < @count
  claim @values == (old @values).with_item_at(id, min((old @values)[id], value))

  var node = @first_leaf + id
  entry = (i128(value) << 64) + id
  if @nodes[node] <= entry { return }
  @nodes[node] = entry
  while node > 1 and entry < @nodes[node / 2] {
    invariant every other in 1..@first_leaf {
      other == node / 2 or holds_lesser_child(@nodes, other)
    }

    invariant if node > 1 {
      min(entry, @nodes[node / 2]) == min(@nodes[node / 2 * 2], @nodes[node / 2 * 2 + 1])
    }

    node /= 2
    @nodes[node] = entry
  }

  @values = proof_only(@values.with_item_at(id, value))
}

// It's `unset` if every slot is empty.
pub fn MinTree.least(self) -> Int {
  claim every value in @values { result <= value }
  claim result == unset or @values.has(result)

  proof root_is_least_slot(self)
  Int(@nodes[1] >> 64)
}

// The first slot that holds the least value.
pub fn MinTree.least_slot(self) -> Size {
  proved require @least() != unset
  claim @values.get(result) == @least()
  claim every id, value in @values { @least() < value or result <= id }

  proof root_is_least_slot(self)
  Size(u64.wrap(@nodes[1]))
}

proof fn root_is_least_slot(tree: MinTree) {
  claim every id in 0..tree.first_leaf { tree.nodes[1] <= tree.nodes[tree.first_leaf + id] }
  claim every value in tree.values { tree.nodes[1] >> 64 <= value }
  claim any id in 0..tree.first_leaf {
    is_leaf_for(tree.nodes[1], id, tree.values.get(id) else unset)
  }

  prove every id in 0..tree.first_leaf { tree.nodes[1] <= tree.nodes[tree.first_leaf + id] } by {
    root_is_least_node(tree, tree.first_leaf + id)
  }

  comes_from_a_leaf(tree, 1)
}

proof fn root_is_least_node(tree: MinTree, node: Int) {
  require 1 <= node < tree.nodes.size
  decreases node
  claim tree.nodes[1] <= tree.nodes[node]

  if node > 1 { root_is_least_node(tree, node / 2) }
}

proof fn comes_from_a_leaf(tree: MinTree, node: Int) {
  require 1 <= node < tree.nodes.size
  decreases tree.nodes.size - node
  claim any id in 0..tree.first_leaf { tree.nodes[node] == tree.nodes[tree.first_leaf + id] }

  if node < tree.first_leaf {
    comes_from_a_leaf(tree, 2 * node)
    comes_from_a_leaf(tree, 2 * node + 1)
  }
}
