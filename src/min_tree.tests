type Count = Int where 1 <= it <= 9
type Value = Int where 0 <= it <= 3
type Step = set(Value) | lower(Value) | clear

test "a tree agrees with a plain list" (count: Count, steps: List<(u8, Step)>) {
  var tree = MinTree(count), plain = List.filled(count, unset)
  for (choice, step) in steps {
    id = Int(choice) % count
    match step {
      :set(value) => {
        tree.set(id, value)
        plain[id] = value
      }
      :lower(value) => {
        tree.lower(id, value)
        plain[id] = min(plain[id], value)
      }
      :clear => {
        tree.set(id, unset)
        plain[id] = unset
      }
    }

    expect tree.least() == plain.min()
    if tree.least() != unset { expect tree.least_slot() == plain.find(tree.least()) }
  }
}
