// The order in which refills and hand-backs serve the groups in line, on scenarios whose whole
// answer is known.
import ./parser
import ./request_list
import ./summary

// The lines that --csv prints, without its header.
pub fn listed(text: Str) -> Text {
  var bytes = List<u8>()
  request_list.write(parser.parse(text), line => bytes.extend(line))
  bytes.utf8_lossy().lines()[1..].join("\n")
}

test "a service keeps up on all 16 cores, though a sibling drains their parent's quota" {
  scenario = parser.parse("""
    cores 16
    duration 30s
    group pod quota=200ms
    group pod/app quota=50ms
    group pod/batch
    burst pod/app work=1ms every=4ms
    burst pod/batch requests=16 work=30s
    """)

  app = summary.summarize(scenario).services[1]
  expect app.unfinished == 27 and app.percentile(100) == 149_000
}

test "a group that waits for its own quota and its parent's isn't left behind" {
  requests = listed("""
    cores 2
    duration 1000ms
    group pod quota=5ms
    group pod/app quota=5ms
    group pod/batch
    burst pod/batch work=1000ms cores=0
    burst pod/app work=1000ms at=7ms cores=0
    burst pod/app work=1ms at=7ms cores=1
    """)

  expect requests == """
    pod/app,1,7000,194000,1000,193000,0,3000,true
    pod/batch,0,0,1000000,25000,955000,20000,4000,false
    pod/app,0,7000,993000,20000,953000,20000,4000,false
    """
}

test "groups that waited for different quotas join their core's queue in the order they were parked" {
  requests = listed("""
    cores 1
    duration 300ms
    group x quota=5ms
    group y quota=5ms
    burst y work=7ms cores=0
    burst x work=7ms at=10ms cores=0
    """)

  expect requests == """
    y,0,0,102000,7000,95000,0,0,true
    x,0,10000,94000,7000,85000,2000,0,true
    """
}

test "a group that has run goes to the back of the line" {
  requests = listed("""
    cores 3
    duration 700ms
    group a quota=5ms
    burst a requests=3 work=7ms cores=0-2
    """)

  expect requests == """
    a,0,0,302000,7000,295000,0,0,true
    a,1,0,402000,7000,395000,0,3000,true
    a,2,0,502000,7000,495000,0,6000,true
    """
}

test "a group that wakes and is parked by another quota keeps its place" {
  requests = listed("""
    cores 2
    duration 1000ms
    group pod quota=5ms
    group pod/app quota=5ms period=200ms
    group pod/batch
    burst pod/batch work=1000ms cores=1
    burst pod/app work=8ms at=30ms cores=0
    burst pod/app work=1000ms at=30ms cores=1
    """)

  expect requests == """
    pod/app,0,30000,573000,8000,565000,0,0,true
    pod/batch,1,0,1000000,28000,960000,12000,2000,false
    pod/app,1,30000,970000,12000,945000,13000,2000,false
    """
}

test "a service beside a busy sibling gets its turn on every core" {
  requests = listed("""
    cores 4
    duration 1000ms
    group pod quota=20ms
    group pod/app quota=10ms
    group pod/batch
    burst pod/batch requests=4 work=1000ms cores=0-3
    burst pod/app requests=4 work=1ms at=10ms every=200ms cores=0-3
    """)

  expect requests == """
    pod/app,0,10000,94000,1000,90000,3000,0,true
    pod/app,1,10000,94000,1000,90000,3000,0,true
    pod/app,2,10000,191000,1000,190000,0,8000,true
    pod/app,3,10000,191000,1000,190000,0,8000,true
    pod/app,0,210000,94000,1000,90000,3000,8000,true
    pod/app,1,210000,94000,1000,90000,3000,8000,true
    pod/app,2,210000,191000,1000,190000,0,8000,true
    pod/app,3,210000,191000,1000,190000,0,8000,true
    pod/app,0,410000,94000,1000,90000,3000,8000,true
    pod/app,1,410000,94000,1000,90000,3000,8000,true
    pod/app,2,410000,191000,1000,190000,0,8000,true
    pod/app,3,410000,191000,1000,190000,0,8000,true
    pod/app,0,610000,94000,1000,90000,3000,8000,true
    pod/app,1,610000,94000,1000,90000,3000,8000,true
    pod/app,2,610000,191000,1000,190000,0,8000,true
    pod/app,3,610000,191000,1000,190000,0,8000,true
    pod/app,0,810000,94000,1000,90000,3000,8000,true
    pod/app,1,810000,94000,1000,90000,3000,8000,true
    pod/batch,0,0,1000000,45000,950000,5000,0,false
    pod/batch,1,0,1000000,45000,950000,5000,0,false
    pod/batch,2,0,1000000,46000,950000,4000,0,false
    pod/batch,3,0,1000000,46000,950000,4000,0,false
    pod/app,2,810000,190000,0,190000,0,8000,false
    pod/app,3,810000,190000,0,190000,0,8000,false
    """
}

test "a group whose slice is spent by a sibling before its turn keeps its place" {
  requests = listed("""
    cores 2
    duration 600ms
    group pod quota=5ms
    group pod/a
    group pod/b
    group pod/c
    burst pod/a work=8ms cores=0
    burst pod/c work=1ms cores=1
    burst pod/c work=4ms cores=0
    burst pod/a work=10ms cores=1
    burst pod/b work=8ms at=10ms cores=0
    """)

  expect requests == """
    pod/c,1,0,101000,1000,100000,0,0,true
    pod/c,0,0,202000,4000,195000,3000,0,true
    pod/a,0,0,305000,8000,290000,7000,0,true
    pod/b,0,10000,495000,8000,480000,7000,0,true
    pod/a,1,0,600000,9000,590000,1000,0,false
    """
}

test "a request runs on a core whose queue takes longer than its period" {
  hogs = List.filled_by(40, id => "group h{id}\nburst h{id} work=60s cores=0").join("\n")
  requests = listed("""
    cores 2
    duration 300ms
    group a quota=20ms
    {hogs}
    burst a work=60s cores=1
    burst a work=1ms at=50ms cores=0
    """)

  hog_lines = List.filled_by(40, id => {
    running = if id < 19 { 9000 } else if id == 19 { 8000 } else { 6000 }
    "h{id},0,0,300000,{running},0,{300_000 - running},0,false"
  })

  expect requests == """
    a,0,50000,170000,1000,50000,119000,0,true
    {hog_lines.join("\n")}
    a,1,0,300000,50000,250000,0,9000,false
    """
}

test "a group keeps its claim on each refill while one long turn holds its core" {
  requests = listed("""
    cores 2
    duration 100ms
    turn 10ms
    group a quota=1ms period=4ms
    group hog
    burst hog work=10s cores=0
    burst a work=10s cores=1
    burst a work=1ms at=1ms cores=0
    """)

  expect requests == """
    a,0,1000,10000,1000,3000,6000,0,true
    hog,0,0,100000,99000,0,1000,0,false
    a,1,0,100000,23000,77000,0,1000,false
    """
}

test "siblings in a core's queue fetch from their parent's refill in the order of their places" {
  requests = listed("""
    cores 3
    duration 100ms
    turn 20ms
    group pod quota=5ms period=10ms
    group pod/a
    group pod/b
    group hog
    burst hog work=100ms cores=0
    burst pod/a work=100ms at=6ms cores=1
    burst pod/b work=100ms cores=0
    burst pod/a work=100ms at=1ms cores=0
    """)

  expect requests == """
    hog,0,0,100000,85000,0,15000,0,false
    pod/a,0,1000,99000,5000,30000,64000,0,false
    pod/a,1,6000,94000,15000,79000,0,20000,false
    pod/b,0,0,100000,10000,30000,60000,0,false
    """
}

test "a queued group fetches at its own refills and its parent's, whose period is longer" {
  requests = listed("""
    cores 2
    duration 100ms
    turn 15ms
    group pod quota=10ms period=20ms
    group pod/a quota=5ms period=10ms
    group pod/b
    group hog
    burst hog work=100ms cores=0
    burst pod/a work=2ms cores=0
    burst pod/a work=100ms cores=1
    burst pod/b work=100ms at=1ms cores=0
    burst pod/a work=8ms at=6ms cores=0
    """)

  expect requests == """
    pod/a,0,0,47000,2000,5000,40000,0,true
    pod/a,0,6000,64000,8000,15000,41000,0,true
    hog,0,0,100000,70000,0,30000,0,false
    pod/a,1,0,100000,20000,80000,0,10000,false
    pod/b,0,1000,99000,20000,30000,49000,0,false
    """
}

test "queued groups fetch at their parent's refills, behind a stranger with another period" {
  requests = listed("""
    cores 3
    duration 100ms
    turn 15ms
    group pod quota=10ms period=10ms
    group pod/a
    group pod/b
    group hog quota=25ms period=25ms
    burst hog work=100ms cores=0
    burst pod/a work=100ms cores=0
    burst pod/a work=100ms at=6ms cores=2
    burst pod/b work=100ms at=6ms cores=1
    burst pod/b work=8ms at=1ms cores=0
    """)

  expect requests == """
    pod/b,0,1000,92000,8000,20000,64000,0,true
    hog,0,0,100000,80000,0,20000,0,false
    pod/a,0,0,100000,12000,25000,63000,0,false
    pod/a,2,6000,94000,29000,65000,0,20000,false
    pod/b,1,6000,94000,25000,69000,0,26000,false
    """
}

test "a group that's parked at its turn hands back its parent's slice" {
  requests = listed("""
    cores 2
    duration 200ms
    keep 1ms
    group p quota=5ms
    group p/a quota=2ms
    group p/b
    burst p/a work=3ms cores=0
    burst p/b work=2ms cores=1
    """)

  expect requests == """
    p/b,1,0,4000,2000,2000,0,0,true
    p/a,0,0,101000,3000,98000,0,0,true
    """
}

test "a slice stays on its core while a sibling in the queue can spend it" {
  requests = listed("""
    cores 2
    duration 200ms
    keep 1ms
    slice 10ms
    group p quota=10ms
    group p/a quota=20ms
    group p/b
    burst p/a work=1ms cores=0
    burst p/b work=2ms cores=0
    burst p/a work=1ms cores=1
    """)

  expect requests == """
    p/a,0,0,1000,1000,0,0,0,true
    p/b,0,0,3000,2000,0,1000,0,true
    p/a,1,0,4000,1000,3000,0,0,true
    """
}

test "a hand-back wakes the first in line, and then only the groups that share its core" {
  requests = listed("""
    cores 4
    duration 200ms
    keep 0ms
    slice 10ms
    group p quota=10ms
    group p/a
    group p/b
    burst p/a work=4ms cores=1
    burst p/a work=1ms at=1ms cores=3
    burst p/a work=2ms at=2ms cores=0
    burst p/b work=1ms at=3ms cores=3
    burst p/b work=5ms at=5ms cores=2
    """)

  expect requests == """
    p/a,1,0,4000,4000,0,0,0,true
    p/a,3,1000,4000,1000,3000,0,0,true
    p/b,3,3000,3000,1000,1000,1000,0,true
    p/a,0,2000,6000,2000,4000,0,0,true
    p/b,2,5000,98000,5000,93000,0,0,true
    """
}

test "nothing is handed back as the run ends, or from a slice that a refill has just expired" {
  scenario = parser.parse("""
    cores 2
    duration 200ms
    keep 1ms
    group a quota=5ms
    burst a work=1ms at=99ms every=100ms cores=0
    """)

  expect summary.summarize(scenario).ledger.account(0).handed_back == 0
}

// The rest are the cases that README.md warns of.
fn beside_three_busy_groups(duration: Str, settings: Str) -> Text {
  listed("""
    cores 2
    duration {duration}
    {settings}
    group x
    group y
    group z
    burst a work={duration} cores=0
    burst x work={duration} cores=1
    burst y work={duration} cores=1
    burst z work={duration} cores=1
    burst a work=5ms cores=1
    """)
}

test "a group on a busy core may get only what's left over of its quota in each period" {
  expect beside_three_busy_groups("1s", "group a quota=5.01ms") == """
    a,0,0,1000000,50000,950000,0,0,false
    a,1,0,1000000,100,927450,72450,0,false
    x,1,0,1000000,333900,0,666100,0,false
    y,1,0,1000000,333000,0,667000,0,false
    z,1,0,1000000,333000,0,667000,0,false
    """
}

test "whole slices or smaller ones help such a group, and keep doesn't" {
  (settings, latency) = each(
    ("group a quota=5.01ms", 49_907_000),
    ("group a quota=5.01ms\nkeep 0ms", 49_907_000),
    ("group a quota=5.01ms\nslice 1ms", 407_000),
    ("group a quota=5ms", 122_000),
    ("group a quota=10ms", 23_000),
  )

  expect beside_three_busy_groups("60s", settings).starts_with("a,1,0,{latency},5000,")
}

test "a group can still starve if a sibling spends its core's slice before each of its turns" {
  requests = listed("""
    cores 1
    duration 60s
    turn 10ms
    group pod quota=5ms period=10ms
    group pod/a
    group pod/b
    group hog
    burst hog work=60s
    burst pod/b work=60s
    burst pod/a work=1ms
    """)

  expect requests.lines().has("pod/a,0,0,60000000,0,15000000,45000000,0,false")
}

test "a group can find each of two quotas dry in turn, until they're refilled together" {
  scenario = parser.parse("""
    cores 2
    duration 11s
    group pod quota=5ms period=101ms
    group pod/a quota=5ms period=100ms
    burst pod/a work=1us every=500us cores=1
    burst pod/a work=1ms at=1ms cores=0
    """)

  slowest = summary.summarize(scenario).services[1].slowest else panic("a request is slow")
  expect slowest.core == 0 and slowest.ended == 10_101_000 and slowest.is_finished
}
