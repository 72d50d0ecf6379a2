// Reads a scenario file, whose format is in README.md.
import ./scenario { Burst, Group, RequestCount, Scenario, max_requests, requests_sent }
import ./units { CoreCount, Limit, Micros, Span }

// These are Linux's defaults.
const default_slice = 5000
const default_period = 100_000

const default_turn = 3000
const default_slow = 50_000

// `line` is none if the mistake is something that the whole file lacks.
pub data Mistake { line: Int?, message: Text }

// A line such as `group shop quota=2ms` has a keyword, a subject and then options.
type Line { number: Int, keyword: Str, subject: Str, options: Map<Text, Text> }

pub fn parse(text: Str) -> Scenario {
  claim if succeeds { requests_sent(result) <= 1_000_000_000 }

  lines = split_lines(text)

  // Settings are read first, so that they can be anywhere in the file.
  var scenario = read_settings(lines), positions = Map<Text, Size>()
  for line in lines {
    if line.keyword == "group" {
      group = read_group(line, positions)
      positions[group.name] = scenario.groups.size
      scenario.groups.push(group)
    } else if line.keyword == "burst" {
      scenario.bursts.push(read_burst(line, positions, scenario.cores))
    }
  }

  // This comes last, so that any other mistake is reported first.
  if scenario.first_over_limit() is some(id) {
    burst_lines = lines.filter(line => line.keyword == "burst")
    fail burst_lines[id].mistake(
      "a scenario can send at most {max_requests} requests, and this burst takes it over that"
    )
  }

  scenario
}

fn option_names(keyword: Str) -> List<Str>? {
  match keyword {
    "cores" | "duration" | "slice" | "turn" | "keep" | "grace" => []
    "group" => ["quota", "period", "slow"]
    "burst" => ["requests", "work", "at", "every", "cores"]
    else => none
  }
}

fn split_lines(text: Str) -> List<Line> {
  var lines = List<Line>()
  for index, raw in text.trim_prefix("\u{feff}").lines() {
    words = raw.cut('#').0.words().list()
    keyword = words.first() else continue
    var line = Line { number: index + 1, keyword, subject: words.get(1) else "", options: Map() }
    names = option_names(keyword) else fail line.mistake(
      "`{keyword}` isn't one of cores, duration, slice, turn, keep, grace, group and burst"
    )

    if words.size < 2 { fail line.mistake("`{keyword}` needs something after it") }
    for word in words[2..] {
      (name, some(value)) = word.cut('=') else fail line.mistake("`{word}` isn't NAME=VALUE")
      if not names.has(name) { fail line.mistake("`{keyword}` has no option `{name}`") }
      if line.options.has(name) { fail line.mistake("`{name}` is given twice") }
      line.options[name] = value
    }

    lines.push(line)
  }

  lines
}

fn read_settings(lines: [Line]) -> Scenario {
  cores_line = setting(lines, "cores") else fail missing_setting("cores 8")
  cores = CoreCount.of(cores_line.count(cores_line.subject))
    else fail cores_line.mistake("there can be at most {units.max_cores} cores")

  Scenario {
    cores,
    duration: span_setting(lines, "duration") else fail missing_setting("duration 1s"),
    slice: span_setting(lines, "slice") else default_slice,
    turn: span_setting(lines, "turn") else default_turn,
    grace: time_setting(lines, "grace") else 0,
    keep: time_setting(lines, "keep"),
    groups: [],
    bursts: [],
  }
}

fn missing_setting(example: Str) -> Mistake {
  Mistake { line: none, message: "a line such as `{example}` is missing" }
}

fn setting(lines: [Line], keyword: Str) -> Line? {
  found = lines.filter(line => line.keyword == keyword)
  if found.get(1) is some(second) { fail second.mistake("`{keyword}` is given twice") }
  found.first()
}

fn time_setting(lines: [Line], keyword: Str) -> Micros? {
  line = try setting(lines, keyword)
  line.time(line.subject)
}

fn span_setting(lines: [Line], keyword: Str) -> Span? {
  line = try setting(lines, keyword)
  line.span(line.subject)
}

fn read_group(line: Line, positions: Map<Text, Size>) -> Group {
  name = line.subject
  if not name.split('/').all(is_plain_name) {
    fail line.mistake("`{name}` isn't a name such as shop/api, of letters, digits, _, - and .")
  }

  if positions.has(name) { fail line.mistake("group `{name}` is declared twice") }
  (above, last_part) = name.cut_last('/')
  parent: Size? = if last_part is none { none } else { line.group(above, positions) }

  quota = line.span_option("quota")
  period = line.span_option("period")
  if quota is none and period is not none { fail line.mistake("a period needs a quota") }
  limit = quota.map(given => Limit { quota: given, period: period else default_period })
  Group { name, parent, limit, slow: line.time_option("slow") else default_slow }
}

fn is_plain_name(name: Str) -> Bool {
  not name.is_empty() and name.bytes.all(c => c.is_letter() or c.is_digit() or c is '_' | '-' | '.')
}

fn read_burst(line: Line, positions: Map<Text, Size>, cores: CoreCount) -> Burst {
  (first_core, last_core) = read_core_range(line, cores)
  Burst {
    group: line.group(line.subject, positions),
    requests: line.options.get("requests").map(text => line.count(text)) else 1,
    work: line.span_option("work") else fail line.mistake("a burst needs work=TIME"),
    at: line.time_option("at") else 0,
    repeat: line.span_option("every"),
    first_core,
    last_core,
  }
}

fn read_core_range(line: Line, cores: CoreCount) -> (Size, Size) {
  text = line.options.get("cores") else return (0, cores - 1)
  (from, to) = text.cut('-')
  if from.parse_digits(10) is some(first)
      and (to else from).parse_digits(10) is some(last)
      and first <= last < cores {
    return (Size(first), Size(last))
  }

  fail line.mistake("`{text}` isn't a core or a range of cores within 0-{cores - 1}")
}

fn Line.mistake(self, message: Str) -> Mistake { Mistake { line: @number, message } }

fn Line.group(self, name: Str, positions: Map<Text, Size>) -> Size {
  positions.get(name) else fail @mistake("group `{name}` isn't declared above this line")
}

fn Line.count(self, text: Str) -> RequestCount {
  if text.to_int() is some(number) and number >= 1 { return number }
  fail @mistake("`{text}` isn't a count of 1 or more")
}

fn Line.time(self, text: Str) -> Micros {
  longest = units.time_text(units.max_micros)
  units.parse_time(text) else fail @mistake(
    "`{text}` isn't a time such as 250us, 2.5ms or 1s, in whole microseconds up to {longest}"
  )
}

fn Line.span(self, text: Str) -> Span {
  Span.of(@time(text)) else fail @mistake("`{text}` has to be more than 0")
}

fn Line.time_option(self, name: Str) -> Micros? { @time(try @options.get(name)) }

fn Line.span_option(self, name: Str) -> Span? { @span(try @options.get(name)) }
