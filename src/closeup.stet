// A picture of what a service was doing on each core while its slowest request was in progress.
import ./events { Request, Run, Stall }
import ./kernel
import ./scenario { Scenario }
import ./tally { CoreTime, Tally }
import ./units { Micros, time_text }
import ./wording { paragraph }

const columns = 48  // A row has a bit for each, so there can be at most 63.
const max_other_bands = 12

pub type Closeup {
  request: Request,
  throttled_by: Map<Size, Int>,
  rows: List<Row>,  // the request's core, and each other that has something to show, in order
}

// What has been seen so far of a service while its request was in progress.
type Recording {
  request: Request,
  bars: Map<Size, Bar>,  // for the request's core, and those on which the service ran or was parked
  throttled_by: Map<Size, Int> = Map(),
}

data Bar { ran: u64 = 0, throttled: u64 = 0 }
data Row { core: Size, bar: Bar = Bar {}, stranded: i128 = 0 }

// Neighboring cores that look alike, and so share a line of the picture. `row` is the first's.
data Band { row: Row, cores: Size }

// `slowest` has an entry for each group. Those requests are only known once a run has ended, so
// this runs the scenario again, which needs far less memory than keeping its events. The close-ups
// are shown one at a time, in the order of the groups, since each may list every core.
pub fn watch(scenario: Scenario, slowest: [Request?], show: fn(Size, Closeup)) {
  var recordings = slowest.map(entry => entry.map(request => Recording(request)))
  if recordings.all(entry => entry is none) { return }

  // The services whose watched request waited for the period that's now ending, and what it
  // strands.
  var waiting = List<Size>(), slices = List<CoreTime>()
  var tally = Tally(recordings.size, scenario.cores)
  _ = kernel.run(scenario, event => match event {
    :ran(run) => if edit recordings[run.group] is some(recording) { recording.add_run(run) }
    :stalled(stall) => if edit recordings[stall.group] is some(recording) {
      if recording.add_stall(stall) and not stall.ended_early { waiting.push(stall.group) }
    }
    :stranded(slice) => if not waiting.is_empty() {
      slices.push(CoreTime { core: slice.core, time: slice.time })
    }
    :period(_) => if not waiting.is_empty() {
      tally.add(waiting, slices)
      waiting.clear()
      slices.clear()
    }
    :request(_) => {}
  })

  for id, entry in take recordings {
    Recording { request, bars, throttled_by } = entry else continue
    rows = tally.map_total(id, also: bars.keys(), (core, stranded) => {
      Row { core, bar: bars.get(core) else Bar {}, stranded }
    })

    show(id, Closeup { request, throttled_by, rows })
  }
}

fn Recording.new(request: Request) -> Recording {
  Recording { request, bars: Map.of_pairs([(request.core, Bar {})]) }
}

fn Recording.add_run(edit self, run: Run) {
  touched = @columns_of(run.from, run.until)
  if touched != 0 { @bars.get_or_insert(run.core, Bar {}).ran |= touched }
}

// Returns whether the stall held up the watched request.
fn Recording.add_stall(edit self, stall: Stall) -> Bool {
  touched = @columns_of(stall.from, stall.until)
  if touched != 0 { @bars.get_or_insert(stall.core, Bar {}).throttled |= touched }
  overlap = min(stall.until, @request.ended) - max(stall.from, @request.arrived)
  if stall.core != @request.core or overlap <= 0 { return false }
  @throttled_by.get_or_insert(stall.by, 0) += overlap
  true
}

// The columns that a stretch of time touches, as bits.
fn Recording.columns_of(self, from: Micros, until: Micros) -> u64 {
  start = max(from, @request.arrived) - @request.arrived
  end = min(until, @request.ended) - @request.arrived
  if start >= end { return 0 }

  first = start * columns / @request.latency()
  after_last = (end * columns).ceil_div(@request.latency())
  (u64(1) << after_last) - (u64(1) << first)
}

pub fn Closeup.describe(self, scenario: Scenario) -> Text {
  "\n{paragraph(@story(scenario))}\n{@picture()}"
}

fn Closeup.story(self, scenario: Scenario) -> Text {
  took = if @request.is_finished { "took" } else { "was still unfinished after" }
  var parts: List<Text> = ["{time_text(@request.running)} running"]
  for group, time in @throttled_by {
    parts.push("{time_text(time)} throttled by {scenario.groups[group].name}")
  }

  var text = "The slowest reached core {@request.core} at {time_text(@request.arrived)} and {took} "
    + "{time_text(@request.latency())}: {parts.join(", ")} "
    + "and {time_text(@request.queued())} queued."
  if @request.stranded > 0 {
    text += " While it was parked, {time_text(@request.stranded)} went unused on other cores."
  }

  text
}

fn Closeup.picture(self) -> Text {
  from = time_text(@request.arrived)
  var text = picture_line("", from + time_text(@request.ended).pad_start(columns - from.size), "")
  bands = @shown_bands()
  for band in bands {
    text += band.line(is_watched: band.row.core == @request.core)
  }

  hidden_cores = @rows.size - bands.sum(band => band.cores)
  if hidden_cores > 0 {
    text += picture_line("", "and {hidden_cores.with_noun("more core", "more cores")}", "")
  }

  text + picture_line("", "# running   x throttled   + both   . neither", "")
}

// The request's core always has a band to itself, among as many others as there's room for.
fn Closeup.shown_bands(self) -> List<Band> {
  at = @rows.partition_point(row => row.core < @request.core)
  before = first_bands(@rows[..at], max_other_bands)
  after = first_bands(@rows[at + 1..], max_other_bands - before.size)
  before + [Band { row: @rows[at], cores: 1 }] + after
}

// Joins rows into bands, and stops when it has `count` of them.
fn first_bands(rows: [Row], count: Int) -> List<Band> {
  var bands = List<Band>(), at = 0
  while at < rows.size and bands.size < count {
    row = rows[at]
    var cores = 1
    while rows.get(at + cores) == Row { ..row, core: row.core + cores } { cores += 1 }
    bands.push(Band { row, cores })
    at += cores
  }

  bands
}

fn Band.line(self, is_watched: Bool) -> Text {
  Row { core, bar, stranded } = @row
  label = if @cores == 1 { "core {core}" } else { "cores {core}-{core + @cores - 1}" }
  if is_watched { return picture_line(label, bar.symbols(), "<- the request") }

  each = if @cores == 1 { "" } else { " each" }
  note = if stranded > 0 { "{time_text(stranded)} stranded{each}" } else { "" }
  picture_line(label, bar.symbols(), note)
}

fn picture_line(label: Str, middle: Str, note: Str) -> Text {
  line = "  {label.pad_end(15)} {middle}  {note}"
  "{line.trim_end()}\n"
}

table symbol(ran: Bool, throttled: Bool) -> Str {
  true  | true  => "+"
  true  | false => "#"
  false | true  => "x"
  false | false => "."
}

fn Bar.symbols(self) -> Text {
  var bar = ""
  for column in 0..columns {
    bar.add(symbol(((@ran >> column) & 1) == 1, ((@throttled >> column) & 1) == 1))
  }

  bar
}
