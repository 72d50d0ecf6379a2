// The limit on how many requests a scenario may send.
import server/scenarios { CommandResult }
import ./main { printed, run_tool }
import ./parser { mistake_in }

fn refused_at(lines: Str) -> Int? { mistake_in(lines)?.line }

test refused_at {
  "burst a work=1us requests=1000000000"                                      => none
  "burst a work=1us requests=1000000001"                                      => 4
  "burst a work=1us requests=1000 every=1us"                                  => none
  "burst a work=1us requests=500000001 every=999999us"                        => 4
  "burst a work=1us requests=500000001 every=999999us at=1us"                 => none
  "burst a work=1us requests=1000000000\nburst a work=1us at=1s"              => none
  "burst a work=1us requests=1000000000\n\ngroup b\nburst b work=1us"         => 7
  "burst a work=1us\nburst a work=1us requests=9223372036854775807 every=1us" => 5
  "burst a work=1us requests=1000000001\nburst b work=1us"                    => 5
}

fn too_many_from(line: Int) -> CommandResult {
  CommandResult {
    exit_code: 1,
    stderr: "explain-quota: line {line}: a scenario can send at most 1000000000 requests, and this "
      + "burst takes it over that\n",
  }
}

test "a scenario that would send too many requests is refused, with any option" with scenarios {
  at_once = "cores 1\nduration 200ms\ngroup a\nburst a requests=9223372036854775807 work=1ms\n"
  by_one = """
    cores 1
    group a
    burst a requests=1000 work=1us every=1us
    burst a work=1ms at=999999us
    burst a requests=9223372036854775807 work=1ms every=1us
    duration 1s
    """

  command = each("-", "--csv -", "--what-if -")
  expect run_tool(command, input: at_once) == too_many_from(line: 4)
  expect run_tool(command, input: by_one) == too_many_from(line: 4)
}

test "another mistake is reported first, even on a later line" with scenarios {
  input = "cores 1\nduration 1s\ngroup a\nburst a requests=1000000001 work=1ms\nburst b work=1ms\n"
  expect run_tool("-", input: input) == CommandResult {
    exit_code: 1,
    stderr: "explain-quota: line 5: group `b` isn't declared above this line\n",
  }
}

test "a burst that comes too late counts for nothing, however large it is" with scenarios {
  input = """
    cores 1
    duration 200ms
    group a
    burst a requests=9223372036854775807 work=1ms at=200ms every=1ms
    burst a work=1ms every=100ms
    """

  expect printed(input, "--csv") == """
    group,core,arrived_us,latency_us,running_us,throttled_us,queued_us,stranded_us,finished
    a,0,0,1000,1000,0,0,0,true
    a,0,100000,1000,1000,0,0,0,true

    """
}
