// The lanes that one quota has parked. A refill takes them all, but a hand-back usually wakes just
// one or two, and has to find those without visiting the rest. Under nested quotas it can also move
// hundreds to another waitlist, so adding and removing a waiter have to be cheap too.
import ./min_tree { MinTree, unset }

pub data Waiter { place: Int, core: Size, lane: Size } where place < unset

// A waiter is only sorted into its core's line once somebody asks who's first, so a run in which
// nothing is handed back never pays for that.
pub type Waitlist {
  unsorted: List<Waiter> = [],
  lines: List<Line> = [],
  line_numbers: List<u16?> = [],  // by core, for those that have had a waiter
  firsts: MinTree = MinTree(0),   // each line's lowest place
}
  claim every number, line in @lines { number_of(@line_numbers, line.core) == number }
  claim every core, entry in @line_numbers {
    if entry is some(number) { @lines.get(number)?.core == core }
  }
  claim @lines.size <= @firsts.count
  claim every number, place in @firsts.values { place == (@lines.get(number)?.lowest() else unset) }
  claim every each: Waiter { @unsorted.count_of(each) + Int(@is_sorted_in(each)) <= 1 }

// The waiters on one core.
type Line { core: Size, waiters: Heap<Waiter> = Heap() }
  claim is_heap(@waiters.items(), is_before)
  claim every each: Waiter { @waiters.items().count_of(each) <= Int(each.core == @core) }
  claim every method { @core == old @core }

fn is_before(waiter: Waiter, other: Waiter) -> Bool { waiter.place < other.place }

spec fn number_of(line_numbers: [u16?], core: Size) -> Int? {
  if line_numbers.get(core) is some(some(number)) { Int(number) } else { none }
}

spec fn Waitlist.is_sorted_in(self, waiter: Waiter) -> Bool {
  number_of(@line_numbers, waiter.core) is some(number)
    and @lines.get(number) is some(line)
    and line.has(waiter)
}

pub spec fn Waitlist.has(self, waiter: Waiter) -> Bool {
  @unsorted.count_of(waiter) > 0 or @is_sorted_in(waiter)
}

pub fn Waitlist.new() -> Waitlist {
  claim every each: Waiter { not result.has(each) }

  Waitlist {}
}

pub fn Waitlist.is_empty(self) -> Bool {
  claim result == every each: Waiter { not @has(each) }

  @unsorted.is_empty() and @first_sorted() is none
}

pub fn Waitlist.add(edit self, waiter: Waiter) {
  proved require not @has(waiter)
  claim every each: Waiter { @has(each) == ((old self).has(each) or each == waiter) }

  @unsorted.push(waiter)
}

// Removes any one waiter.
pub fn Waitlist.pop(edit self) -> Waiter? {
  claim if result is some(gone) {
    (old self).has(gone)
  } else {
    every each: Waiter { not @has(each) }
  }

  claim every each: Waiter { @has(each) == ((old self).has(each) and each != result) }

  if @unsorted.pop() is some(waiter) { return waiter }
  waiter = try @first_sorted()
  @remove(waiter)
  waiter
}

pub fn Waitlist.remove(edit self, waiter: Waiter) {
  claim every each: Waiter { @has(each) == ((old self).has(each) and each != waiter) }

  @sort()
  number = @line_number(waiter.core) else return
  @lines[number].remove(waiter)
  @firsts.set(number, @lines[number].lowest())
}

// The waiter with the lowest place.
pub fn Waitlist.first(edit self) -> Waiter? {
  claim every each: Waiter { @has(each) == (old self).has(each) }
  claim if result is some(found) { @has(found) }
  claim every each: Waiter {
    if @has(each) { result is some(found) and found.place <= each.place }
  }

  @sort()
  @first_sorted()
}

// The same, of those on one core.
pub fn Waitlist.first_on(edit self, core: Size) -> Waiter? {
  claim every each: Waiter { @has(each) == (old self).has(each) }
  claim if result is some(found) { @has(found) and found.core == core }
  claim every each: Waiter {
    if @has(each) and each.core == core { result is some(found) and found.place <= each.place }
  }

  @sort()
  @lines[try @line_number(core)].first()
}

fn Waitlist.first_sorted(self) -> Waiter? {
  claim if result is some(found) { @is_sorted_in(found) }
  claim every each: Waiter {
    if @is_sorted_in(each) { result is some(found) and found.place <= each.place }
  }

  if @firsts.least() == unset { return none }
  @lines[@firsts.least_slot()].first()
}

fn Waitlist.line_number(self, core: Size) -> Size? { try (try @line_numbers.get(core)) }

inline fn Waitlist.sort(edit self) {
  claim @unsorted.is_empty() and every each: Waiter { @has(each) == (old self).has(each) }

  if not @unsorted.is_empty() { @sort_all() }
}

fn Waitlist.sort_all(edit self) {
  claim @unsorted.is_empty() and every each: Waiter { @has(each) == (old self).has(each) }

  // They usually came in the order of their places, and then few of them lower much of the tree.
  @unsorted.reverse()
  while @unsorted.pop() is some(waiter) {
    invariant every each: Waiter { @has(each) == (old self).has(each) }

    number = @line_number(waiter.core) else @add_line(waiter.core)
    @lines[number].add(waiter)
    @firsts.lower(number, waiter.place)
  }
}

// Returns the number of the new line.
fn Waitlist.add_line(edit self, core: Size) -> Size {
  proved require number_of(@line_numbers, core) is none
  claim number_of(@line_numbers, core) == result and @unsorted == old @unsorted
  claim every each: Waiter { @is_sorted_in(each) == (old self).is_sorted_in(each) }

  number = @lines.size
  if number == @firsts.count { @firsts = tree_for(@lines) }
  @lines.push(Line { core })
  @line_numbers.grow_to(core + 1, none)
  @line_numbers[core] = u16(number)
  number
}

// There's room for more lines than these.
fn tree_for(lines: [Line]) -> MinTree {
  claim result.count > lines.size
  claim every number, place in result.values { place == (lines.get(number)?.lowest() else unset) }

  var firsts = MinTree(max(2 * lines.size, 1))
  for done, line in lines {
    invariant firsts.count > lines.size and every number, place in firsts.values {
      place == if number < done { lines[number].lowest() } else { unset }
    }

    firsts.set(done, line.lowest())
  }

  firsts
}

spec fn Line.has(self, waiter: Waiter) -> Bool { @waiters.items().count_of(waiter) > 0 }

fn Line.first(self) -> Waiter? {
  claim if result is some(found) { @has(found) }
  claim every each: Waiter {
    if @has(each) { result is some(found) and found.place <= each.place }
  }

  @waiters.peek()
}

fn Line.lowest(self) -> Int { @first()?.place else unset }

fn Line.add(edit self, waiter: Waiter) {
  proved require waiter.core == @core and not @has(waiter)
  claim every each: Waiter { @has(each) == ((old self).has(each) or each == waiter) }
  claim @lowest() == min((old self).lowest(), waiter.place)

  @waiters.push(waiter, is_before)
}

fn Line.remove(edit self, waiter: Waiter) {
  claim every each: Waiter { @has(each) == ((old self).has(each) and each != waiter) }

  if @first() == waiter {
    @waiters.pop(is_before)
  } else {
    @waiters.retain(each => each != waiter, is_before)
  }
}
