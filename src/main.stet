import cli
import io
import system
import ./parser
import ./report { Detail }
import ./study { study }
import ./units { max_ticks }

// Gathers a cluster's kernel chores into shared windows, and reports the time that a job recovers.
data Options {
  file: cli.FileOrDash,  // the scenario, or - for standard input
  spacing: Text?,        // use 1 to 4 window spacings, as in 2_000+10_000, instead of searching
  chain: Bool,           // list every delay on the chains of waiting nodes
  nodes: Bool,           // list each node's work, chores and waiting
}

Options is cli.Cli { file as "FILE", spacing as "--spacing TICKS[+TICKS...]" }

fn report_error(exit_code: u8, message: Str) -> u8 {
  io.report(exit_code, "lineup: {system.unquoted_line(message)}")
}

fn main() -> u8 {
  options = cli.read<Options>("lineup", reject_repeats: true) catch e { return cli.report(e) }
  fixed_spacings = options.spacing.map(text => parser.parse_spacings(text)) catch e {
    return cli.report(cli.invalid("lineup", "--spacing: {system.unquoted_line(e.message)}"))
  }

  input = io.reader_or_stdin(options.file.path()).read_all() catch e {
    return report_error(2, "{e}")
  }

  text = input.utf8() else return report_error(1, "the scenario isn't UTF-8")
  job = parser.parse(text) catch e { return report_error(1, e.message) }
  findings = study(job, fixed_spacings) catch _ {
    return report_error(1, "the job would run for more than {max_ticks.with_commas()} ticks")
  }

  detail = Detail { whole_chain: options.chain, every_node: options.nodes }
  io.with_stdout(add => add(findings.text(detail))) catch e {
    return report_error(3, "the report is incomplete: {e}")
  }

  0
}
