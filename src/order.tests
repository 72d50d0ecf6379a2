// The order in which parked groups are served, on scenarios whose whole answer is known.
import ./parser
import ./request_list
import ./summary

// The lines that --csv prints, without its header.
fn listed(text: Str) -> Text {
  var bytes = List<u8>()
  request_list.write(parser.parse(text), line => bytes.extend(line))
  bytes.utf8_lossy().lines()[1..].join("\n")
}

test "a service keeps up on all 16 cores, though a sibling drains their parent's quota" {
  scenario = parser.parse("""
    cores 16
    duration 30s
    group pod quota=200ms
    group pod/app quota=50ms
    group pod/batch
    burst pod/app work=1ms every=4ms
    burst pod/batch requests=16 work=30s
    """)

  app = summary.summarize(scenario).services[1]
  expect app.unfinished == 27 and app.percentile(100) == 149_000
}

test "a group that waits for its own quota and its parent's isn't left behind" {
  requests = listed("""
    cores 2
    duration 1000ms
    group pod quota=5ms
    group pod/app quota=5ms
    group pod/batch
    burst pod/batch work=1000ms cores=0
    burst pod/app work=1000ms at=7ms cores=0
    burst pod/app work=1ms at=7ms cores=1
    """)

  expect requests == """
    pod/app,1,7000,194000,1000,193000,0,3000,true
    pod/batch,0,0,1000000,25000,955000,20000,4000,false
    pod/app,0,7000,993000,20000,953000,20000,4000,false
    """
}

test "groups that waited for different quotas join their core's queue in the order they were parked" {
  requests = listed("""
    cores 1
    duration 300ms
    group x quota=5ms
    group y quota=5ms
    burst y work=7ms cores=0
    burst x work=7ms at=10ms cores=0
    """)

  expect requests == """
    y,0,0,102000,7000,95000,0,0,true
    x,0,10000,94000,7000,85000,2000,0,true
    """
}

test "a group that has run goes to the back of the line" {
  requests = listed("""
    cores 3
    duration 700ms
    group a quota=5ms
    burst a requests=3 work=7ms cores=0-2
    """)

  expect requests == """
    a,0,0,302000,7000,295000,0,0,true
    a,1,0,402000,7000,395000,0,3000,true
    a,2,0,502000,7000,495000,0,6000,true
    """
}

test "a group that wakes and is parked by another quota keeps its place" {
  requests = listed("""
    cores 2
    duration 1000ms
    group pod quota=5ms
    group pod/app quota=5ms period=200ms
    group pod/batch
    burst pod/batch work=1000ms cores=1
    burst pod/app work=8ms at=30ms cores=0
    burst pod/app work=1000ms at=30ms cores=1
    """)

  expect requests == """
    pod/app,0,30000,573000,8000,565000,0,0,true
    pod/batch,1,0,1000000,28000,960000,12000,2000,false
    pod/app,1,30000,970000,12000,945000,13000,2000,false
    """
}

test "a service beside a busy sibling gets its turn on every core" {
  requests = listed("""
    cores 4
    duration 1000ms
    group pod quota=20ms
    group pod/app quota=10ms
    group pod/batch
    burst pod/batch requests=4 work=1000ms cores=0-3
    burst pod/app requests=4 work=1ms at=10ms every=200ms cores=0-3
    """)

  expect requests == """
    pod/app,0,10000,94000,1000,90000,3000,0,true
    pod/app,1,10000,94000,1000,90000,3000,0,true
    pod/app,2,10000,191000,1000,190000,0,8000,true
    pod/app,3,10000,191000,1000,190000,0,8000,true
    pod/app,0,210000,94000,1000,90000,3000,8000,true
    pod/app,1,210000,94000,1000,90000,3000,8000,true
    pod/app,2,210000,191000,1000,190000,0,8000,true
    pod/app,3,210000,191000,1000,190000,0,8000,true
    pod/app,0,410000,94000,1000,90000,3000,8000,true
    pod/app,1,410000,94000,1000,90000,3000,8000,true
    pod/app,2,410000,191000,1000,190000,0,8000,true
    pod/app,3,410000,191000,1000,190000,0,8000,true
    pod/app,0,610000,94000,1000,90000,3000,8000,true
    pod/app,1,610000,94000,1000,90000,3000,8000,true
    pod/app,2,610000,191000,1000,190000,0,8000,true
    pod/app,3,610000,191000,1000,190000,0,8000,true
    pod/app,0,810000,94000,1000,90000,3000,8000,true
    pod/app,1,810000,94000,1000,90000,3000,8000,true
    pod/batch,0,0,1000000,45000,950000,5000,0,false
    pod/batch,1,0,1000000,45000,950000,5000,0,false
    pod/batch,2,0,1000000,46000,950000,4000,0,false
    pod/batch,3,0,1000000,46000,950000,4000,0,false
    pod/app,2,810000,190000,0,190000,0,8000,false
    pod/app,3,810000,190000,0,190000,0,8000,false
    """
}

test "a group whose slice is spent by a sibling before its turn keeps its place" {
  requests = listed("""
    cores 2
    duration 600ms
    group pod quota=5ms
    group pod/a
    group pod/b
    group pod/c
    burst pod/a work=8ms cores=0
    burst pod/c work=1ms cores=1
    burst pod/c work=4ms cores=0
    burst pod/a work=10ms cores=1
    burst pod/b work=8ms at=10ms cores=0
    """)

  expect requests == """
    pod/c,1,0,101000,1000,100000,0,0,true
    pod/c,0,0,202000,4000,195000,3000,0,true
    pod/a,0,0,305000,8000,290000,7000,0,true
    pod/b,0,10000,495000,8000,480000,7000,0,true
    pod/a,1,0,600000,9000,590000,1000,0,false
    """
}
