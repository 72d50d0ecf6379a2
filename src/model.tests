// A plain version of the kernel, which goes one microsecond at a time and keeps one list of all
// requests. It shares no code with the real one.
import ./events { Event, Request, requests_in }
import ./kernel
import ./samples
import ./scenario { Scenario }
import ./units { Micros }

data Task { work: Int, request: Request }

pub data Books {
  pool: Int,
  slices: List<Int>,
  granted: Int,
  used: Int,
  expired: Int,
  trips: Int,
  handed_back: Int = 0,
}

data Parked { group: Size, core: Size, by: Size }
pub data DryPeriod { group: Size, used: Int, stranded: Int, held: Int }

pub type Model {
  scenario: Scenario,
  pub books: Map<Size, Books> = Map(),
  tasks: List<Task> = [],
  pub ended: List<Request> = [],
  ready: List<List<Size>>,
  turn_used: List<Int>,
  paid: List<Int>,
  parked: List<Parked> = [],
  line: List<(Size, Size)> = [],  // each group and core that was parked and hasn't run since
  dealt: List<Int>,

  // What only the report shows.
  pub dry_periods: List<DryPeriod> = [],
  pub charges: Map<Size, Int> = Map(),
  pub throttled_by: Set<(Size, Size)> = Set(),  // each group, and a level that has parked it
}

pub fn run_model(scenario: Scenario) -> Model {
  var model = Model {
    scenario,
    ready: List.filled(scenario.cores, List<Size>()),
    turn_used: List.filled(scenario.cores, 0),
    paid: List.filled(scenario.cores, 0),
    dealt: List.filled(scenario.bursts.size, 0),
  }

  for now in 0..scenario.duration {
    model.strand(now)
    model.note_dry_periods(now)
    model.refill(now)
    model.arrive(now)
    model.run_cores(now)

    for edit task in model.tasks {
      task.request.ended = now + 1
      if model.parked.any(each => task.is_on(each.group, each.core)) { task.request.throttled += 1 }
    }
  }

  model.strand(scenario.duration)
  model.note_dry_periods(scenario.duration)
  for core in 0..scenario.cores { model.settle(core, scenario.duration) }
  model.ended.append(model.tasks.map(task => task.request))
  model
}

fn Task.is_on(self, group: Size, core: Size) -> Bool {
  @request.group == group and @request.core == core
}

fn Model.is_due(self, group: Size, now: Int) -> Bool {
  @scenario.groups[group].limit is some(limit) and now % limit.period == 0
}

fn Model.strand(edit self, now: Int) {
  for each in @parked.filter(each => @is_due(each.by, now)) {
    unused = @books.get(each.by)?.slices.sum() else panic("it has a quota")
    for edit task in @tasks {
      if task.is_on(each.group, each.core) { task.request.stranded += unused }
    }
  }
}

fn Model.note_dry_periods(edit self, now: Int) {
  for group, books in @books {
    is_whole = @is_due(group, now)
    if (is_whole or now == @scenario.duration) and @parked.any(each => each.by == group) {
      quota = @scenario.groups[group].limit?.quota else panic("it has a quota")
      unused = books.pool + books.slices.sum()
      stranded = if is_whole { unused } else { 0 }
      held = if is_whole { 0 } else { books.slices.sum() }
      @dry_periods.push(DryPeriod { group, used: quota - unused, stranded, held })
    }
  }
}

fn Model.refill(edit self, now: Int) {
  for id in 0..@scenario.groups.size {
    limit = @scenario.groups[id].limit else continue
    if not @is_due(id, now) { continue }
    nothing = Books { pool: 0, slices: [], granted: 0, used: 0, expired: 0, trips: 0 }
    edit books = @books.get_or_insert(id, nothing)
    books.expired += books.pool + books.slices.sum()
    books.slices = List.filled(@scenario.cores, 0)
    books.pool = limit.quota
    books.granted += limit.quota
  }

  due = @parked.filter(each => @is_due(each.by, now)).map(each => (each.group, each.core))
  @parked = @parked.filter(each => not @is_due(each.by, now))
  for (group, core) in copy @line {
    if due.has((group, core)) {
      if @borrow_or_park(group, core) { @ready[core].push(group) }
    } else if @ready[core].has(group) {
      is_refilled = samples.lineage(@scenario, group).any(level => @is_due(level, now))
      if is_refilled and @dry_level(group, core) is none { @borrow(group, core) }
    }
  }
}

fn Model.arrive(edit self, now: Int) {
  for id, burst in copy @scenario.bursts {
    since = now - burst.at
    if not (since == 0 or (since > 0 and burst.repeat is some(gap) and since % gap == 0)) {
      continue
    }

    group = burst.group
    for _ in 0..burst.requests {
      core = burst.first_core + @dealt[id] % (burst.last_core - burst.first_core + 1)
      @dealt[id] += 1
      is_first = not @tasks.any(task => task.is_on(group, core))
      request = Request {
        group,
        core,
        arrived: now,
        ended: now,
        is_finished: false,
        running: 0,
        throttled: 0,
        stranded: 0,
      }

      @tasks.push(Task { work: burst.work, request })
      if is_first and @borrow_or_park(group, core) { @ready[core].push(group) }
    }
  }
}

fn Model.borrow_or_park(edit self, group: Size, core: Size) -> Bool {
  if @dry_level(group, core) is some(level) {
    @parked.push(Parked { group, core, by: level })
    @line.push_unique((group, core))
    @throttled_by.add((group, level))
    return false
  }

  @borrow(group, core)
  true
}

fn Model.dry_level(self, group: Size, core: Size) -> Size? {
  samples.lineage(@scenario, group).first_where(level => {
    @books.get(level) is some(books) and books.slices[core] == 0 and books.pool == 0
  })
}

fn Model.borrow(edit self, group: Size, core: Size) {
  for level in samples.lineage(@scenario, group) {
    edit books = @books.get(level) else continue
    if books.slices[core] > 0 { continue }
    books.slices[core] = min(@scenario.slice, books.pool)
    books.pool -= books.slices[core]
    books.trips += 1
  }
}

// The lowest core that has anything to do goes next, even one that has already found nothing to
// run.
fn Model.run_cores(edit self, now: Int) {
  cores = List.filled_by(@scenario.cores, core => core)
  var is_settled = cores.map(_ => false), has_run = cores.map(_ => false)
  while cores.find_where(core => not has_run[core] and not @ready[core].is_empty()) is some(core) {
    if not is_settled[core] { @settle(core, now) }
    is_settled[core] = true
    has_run[core] = @tick(core, now)
  }
}

// The group has just left this core's queue.
fn Model.hand_back(edit self, group: Size, core: Size, now: Int) {
  keep = @scenario.keep else return
  if now == @scenario.duration { return }
  var given = List<Size>()
  for level in samples.quotas_over(@scenario, group) {
    if @ready[core].any(other => samples.lineage(@scenario, other).has(level)) { continue }
    edit books = @books.get(level) else panic("it has a quota")
    if books.slices[core] <= keep { continue }
    books.pool += books.slices[core] - keep
    books.handed_back += books.slices[core] - keep
    books.slices[core] = keep
    books.trips += 1
    given.push(level)
  }

  waiting = @parked.filter(each => given.has(each.by))
  for (sleeper, on) in copy @line {
    found = waiting.first_where(each => each.group == sleeper and each.core == on) else continue
    books = @books.get(found.by) else panic("it has a quota")
    if books.pool == 0 and books.slices[on] == 0 { continue }
    @parked.retain(each => each != found)
    if @borrow_or_park(sleeper, on) { @ready[on].push(sleeper) }
  }
}

// Acts on what the core did in the last microsecond.
fn Model.settle(edit self, core: Size, now: Int) {
  group = @ready[core].first() else return
  if @tasks.find_where(task => task.is_on(group, core) and task.request.running == task.work)
      is some(at) {
    @ended.push(Request { ..@tasks.remove(at).request, ended: now, is_finished: true })
  }

  has_more = @tasks.any(task => task.is_on(group, core))
  if has_more and (@turn_used[core] < @scenario.turn or @is_nearly_done(group, core)) { return }
  @ready[core].remove(0)
  @turn_used[core] = 0
  if has_more { @ready[core].push(group) } else { @hand_back(group, core, now) }
}

// Whether one of a group's requests on this core has begun, and has no more than `grace` left.
fn Model.is_nearly_done(self, group: Size, core: Size) -> Bool {
  @tasks.any(task => {
    ran = task.request.running
    task.is_on(group, core) and ran > 0 and task.work - ran <= @scenario.grace
  })
}

// Returns whether the core found anything to run.
fn Model.tick(edit self, core: Size, now: Int) -> Bool {
  while @ready[core].first() is some(group) {
    if @paid[core] > 0 or @borrow_or_park(group, core) {
      at = @tasks.find_where(task => task.is_on(group, core)) else panic("it has a task")
      if @paid[core] == 0 {
        @pay(group, core, now, @tasks[at].work - @tasks[at].request.running)
      }

      @line.retain(each => each != (group, core))
      @paid[core] -= 1
      @turn_used[core] += 1
      @tasks[at].request.ended = now + 1
      @tasks[at].request.running += 1
      return true
    }

    @ready[core].remove(0)
    @turn_used[core] = 0
    @hand_back(group, core, now)
  }

  false
}

// Pays ahead for each microsecond until the task, its turn, a slice, a period or the run ends.
fn Model.pay(edit self, group: Size, core: Size, now: Int, work_left: Int) {
  levels = samples.lineage(@scenario, group).filter(level => @books.has(level))
  for level in levels { @charges.increment(level) }
  for ahead in 0..work_left {
    if ahead > 0 and @turn_used[core] + ahead == @scenario.turn { return }
    if now + ahead == @scenario.duration { return }
    if levels.any(level => @books.get(level)?.slices.get(core) == 0) { return }
    if ahead > 0 and levels.any(level => @is_due(level, now + ahead)) { return }
    @paid[core] += 1
    for level in levels {
      edit books = @books.get(level) else panic("it has a quota")
      books.slices[core] -= 1
      books.used += 1
    }
  }
}

fn by_lane(requests: [Request]) -> List<Request> {
  requests.sorted_by(request => (request.group, request.core))
}

test "the kernel agrees with the plain version on every request and account" (seed: Int) {
  keep: Micros? = each(none, 0, 1, 3)
  for sample in samples.several(seed) {
    scenario = Scenario { ..sample, keep }
    model = run_model(scenario)
    var events = List<Event>(), trips = List.filled(scenario.groups.size, 0)
    ledger = kernel.run(scenario, event => events.push(event))
    for event in events {
      if event is :period(period) { trips[period.group] += period.trips }
    }

    expect by_lane(requests_in(events)) == by_lane(model.ended)
    for group, books in model.books {
      account = ledger.account(group)
      expect account.granted == books.granted and account.used == books.used
      expect account.expired == books.expired and account.pool == books.pool
      expect account.handed_back == books.handed_back
      expect account.slices.map(slice => Int(slice)) == books.slices and trips[group] == books.trips
    }
  }
}
