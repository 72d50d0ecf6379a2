// Which group is inside which. Groups are numbered in the order they were added.

pub type Tree { pub readonly parents: List<Size?> = [] }
  // A parent comes before its children, so every walk up the tree ends.
  claim every group, parent in @parents {
    if parent is some(above) { above < group }
  }

pub fn Tree.new() -> Tree { Tree {} }

pub fn Tree.add(edit self, parent: Size?) {
  require if parent is some(above) { above < @parents.size }
  claim @parents == old @parents + [parent]

  @parents.push(parent)
}

// Whether `ancestor` is the group itself, its parent, its parent's parent and so on.
pub spec fn is_within(tree: Tree, group: Int, ancestor: Int) -> Bool {
  claim if result { ancestor <= group }
  decreases max(group, 0)

  if group == ancestor { return true }
  if not 0 <= group < tree.parents.size { return false }
  tree.parents[group] is some(parent) and is_within(tree, parent, ancestor)
}

// Whether a walk up the tree that has got to `next` has yet to visit `level`.
pub spec fn is_still_to_visit(tree: Tree, next: Size?, level: Int) -> Bool {
  next is some(at) and is_within(tree, at, level)
}
