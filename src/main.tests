// The command's input, options and exit codes. It's the real main that runs, on a simulated
// machine.
import server/scenarios { CommandResult, run_command }

const stranding = """
  cores 3
  duration 150ms
  group api quota=10ms  # two slices
  burst api requests=3 work=1ms every=145ms
  """

// Runs the command on a machine that has these files.
pub fn run_tool(arguments: Str, input: [u8] = [], files: [(Str, [u8])] = []) -> CommandResult {
  var result = CommandResult {}
  scenarios.run(main, autostart: false, files: files, () => {
    result = run_command(arguments, input: input)
  })

  result
}

// What the command prints for a scenario that it has no complaint about.
pub fn printed(input: Str, option: Str = "") -> Text {
  result = run_tool("{option} -", input)
  expect result.exit_code == 0 and result.stderr == ""
  result.stdout
}

test "requests are listed as they end, from a file or standard input" with scenarios {
  stdout = """
    group,core,arrived_us,latency_us,running_us,throttled_us,queued_us,stranded_us,finished
    api,0,0,1000,1000,0,0,0,true
    api,1,0,1000,1000,0,0,0,true
    api,2,0,101000,1000,100000,0,8000,true
    api,0,145000,1000,1000,0,0,0,true
    api,2,145000,1000,1000,0,0,0,true
    api,1,145000,5000,0,5000,0,0,false

    """

  expect run_tool("in --csv", files: [("in", stranding)]) == CommandResult { stdout }
  expect run_tool("--csv -", input: stranding) == CommandResult { stdout }
}

test "a file in a folder may have Windows line ends, and its settings last" with scenarios {
  text = """
    # Settings may come last.

    group web-1.x  # no quota
    burst web-1.x requests=2 work=1500us every=30ms cores=0-2
    burst web-1.x work=0.5ms at=30ms
    duration 0.1s
    cores 3

    """

  stdout = """
    group,core,arrived_us,latency_us,running_us,throttled_us,queued_us,stranded_us,finished
    web-1.x,0,0,1500,1500,0,0,0,true
    web-1.x,1,0,1500,1500,0,0,0,true
    web-1.x,0,30000,1500,1500,0,0,0,true
    web-1.x,2,30000,1500,1500,0,0,0,true
    web-1.x,0,30000,2000,500,0,1500,0,true
    web-1.x,1,60000,1500,1500,0,0,0,true
    web-1.x,2,60000,1500,1500,0,0,0,true
    web-1.x,0,90000,1500,1500,0,0,0,true
    web-1.x,1,90000,1500,1500,0,0,0,true

    """

  expect run_tool("hosts/web.txt --csv", files: [("hosts/web.txt", text.replace("\n", "\r\n"))])
    == CommandResult { stdout }
}

test "each kind of failure has its message and exit code" with scenarios {
  expect run_tool("-", input: "cores 2\nduration 0s")
    == CommandResult { exit_code: 1, stderr: "explain-quota: line 2: `0s` has to be more than 0\n" }

  expect run_tool("-", input: "") == CommandResult {
    exit_code: 1,
    stderr: "explain-quota: a line such as `cores 8` is missing\n",
  }

  expect run_tool("-", input: "cores 2\nduration 1s\nkeep 1ms\nkeep 0ms\n")
    == CommandResult { exit_code: 1, stderr: "explain-quota: line 4: `keep` is given twice\n" }
  expect run_tool("-", input: "cores 2\nduration 1s\ngrace 1ms\ngrace 0ms\n")
    == CommandResult { exit_code: 1, stderr: "explain-quota: line 4: `grace` is given twice\n" }
  expect run_tool("x")
    == CommandResult { exit_code: 2, stderr: "explain-quota: \"x\": no such file or folder\n" }
  expect run_tool("").exit_code == 2
  expect run_tool("in --csv --what-if", files: [("in", stranding)]).exit_code == 2
}

test "a missing file and a clash of options are each named" with scenarios {
  (arguments, named) = each(("missing.txt", "missing.txt"), ("--csv --what-if -", "--what-if"))
  result = run_tool(arguments, input: "cores 1\nduration 1s\n")
  expect result.exit_code == 2 and result.stdout == "" and result.stderr.contains(named)
}

const readme: [u8] = embed "../README.md"
const api: [u8] = embed "../examples/api.txt"

// As README.md shows a block of text.
fn indented(text: Str) -> Text {
  text.lines().map(line => if line.is_empty() { "" } else { "    {line}" }).join("\n")
}

test "README.md shows its example and that report as they are" with scenarios {
  input = api.utf8_lossy()
  for text in [input, printed(input)] { expect readme.contains("\n\n{indented(text)}\n\n") }
}

const shop: [u8] = embed "../examples/shop.txt"
const shop_report: [u8] = embed "../examples/shop.report"

test "the larger example's report" with scenarios {
  expect run_tool("--what-if -", input: shop) == CommandResult { stdout: shop_report.utf8_lossy() }
}
