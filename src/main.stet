// The command. It exits with 1 for a mistake in the scenario, with 2 for a wrong option or input
// that can't be read, and with 3 if output was lost.
import cli
import io
import system
import ./kernel
import ./parser
import ./report
import ./request_list
import ./scenario { requests_sent }

// No scenario that would send more than this many requests is ever started, with any option.
claim before kernel.run(started, _) { requests_sent(started) <= 1_000_000_000 }

// Simulates nested processor quotas, and explains why requests were slow.
data Options {
  file: cli.FileOrDash,  // the scenario, or - for standard input
  csv: Bool,             // list every request as CSV, in place of the report
  what_if: Bool,         // also compare with handing time back, smaller slices and no quotas
} where not (csv and what_if), "--what-if is part of the report, so it can't go with --csv"

Options is cli.Cli { file as "SCENARIO" }

// Any control characters that the message quotes from the input are escaped.
fn complain(exit_code: u8, message: Str) -> u8 {
  io.report(exit_code, "explain-quota: {system.unquoted_line(message)}")
}

fn main() -> u8 {
  options = cli.read<Options>("explain-quota") catch e { return cli.report(e) }
  input = io.reader_or_stdin(options.file.path()).read_all() catch e { return complain(2, "{e}") }
  scenario = parser.parse(input.utf8_lossy()) catch mistake {
    place = if mistake.line is some(number) { "line {number}: " } else { "" }
    return complain(1, "{place}{mistake.message}")
  }

  io.with_stdout(add => {
    if options.csv {
      request_list.write(scenario, add)
    } else {
      add(report.report(scenario, options.what_if))
    }
  }) catch e {
    return complain(3, "the output is incomplete: {e}")
  }

  0
}
