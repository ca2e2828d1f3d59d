// The command: reads each site's log, and prints the report.
import cli
import io
import printf
import system
import time
import ./attempts
import ./details
import ./overview
import ./replay { Replay }
import ./verdict { Repeats, Rules }
import ./worklist

// Shows how current each clinic is, and why its uploads don't finish. Give one log for each site.
data Options {
  logs: Logs,
  all: Bool,     // list confirmed batches too, and the whole history
  batch: Size?,  // list each attempt at this batch, in place of a site's details
  // how many failures with no advance make a batch stuck
  stuck_after: Repeats = verdict.default_stuck_after,
  within: Size?,  // how far apart the same place may be, by default 1% of a batch up to 65536
  // in place of the report, list who is furthest behind and what to do, if today is DATE
  worklist: time.Date?,
  since: time.Date?,  // report on each log from its first line that's dated DATE or later
}
  where worklist is none or since is none, "--since can't go with --worklist",
    worklist is none or (not all and batch is none), "--worklist can't go with --all or --batch"

type Logs = List<cli.FileOrDash> where it.size > 0

Options is cli.Cli {
  logs as "LOG",
  batch as "--batch N",
  stuck_after as "--stuck-after N",
  within as "--within BYTES",
  worklist as "--worklist DATE",
  since as "--since DATE"
}

const exit_lines_skipped = 1
const exit_unreadable = 2
const exit_output_lost = 3

// A site's name keeps its folder, since many sites' logs may have the same file name.
fn site_name(file_name: Str) -> Str {
  if file_name == "-" { "stdin" } else { file_name.trim_suffix(".log") }
}

fn read_log(file: cli.FileOrDash, since: time.Date?) -> Replay {
  var reader = replay.Reader.new()
  io.reader_or_stdin(file.path()).each_line(piece => {
    // each_line splits at LF and CR LF, but a lone CR ends a line too.
    for line in piece.split('\r') { reader.add_line(line) }
  })

  name = site_name(file.text())
  result = if since is some(date) { reader.replay_since(name, date) } else { reader.replay(name) }
  for skipped in result.skipped {
    message = "{file.text()}:{skipped.line}: skipped: {skipped.reason}"
    Log.line("syncs: {system.unquoted_line(message)}")
  }

  result
}

fn describe_start(since: time.Date, start: Size?) -> Text {
  line = start else return "No line is dated {since} or later, so this is the whole log.\n"
  "Since {since}, from line {line}.\n"
}

fn render(replays: [Replay], options: Options) -> Text {
  rules = Rules { stuck_after: options.stuck_after, within: options.within }
  if options.worklist is some(today) { return worklist.render(replays, rules, today) }

  var report = overview.render(replays, rules)
  for each in replays {
    report += "\n== {printf.replace_control_chars(each.name)} ==\n"
    if options.since is some(date) { report += describe_start(date, each.start) }
    report += if options.batch is some(batch) {
      attempts.render(each, batch, rules)
    } else {
      details.render(each, rules, options.all)
    }
  }

  report
}

fn report_usage(error: cli.Error) -> u8 {
  // If DATE is forgotten, a lone log is taken for it, and cli would only say that there's no log.
  for option in ["--since", "--worklist"] {
    if error.reason is :too_few and Env.args().any(word => word.starts_with(option)) {
      return cli.report(cli.invalid("syncs", "{option} needs a DATE and at least one LOG"))
    }
  }

  cli.report(error)
}

fn main() -> u8 {
  options = cli.read<Options>("syncs") catch e { return report_usage(e) }
  replays = options.logs.map(file => read_log(file, options.since)) catch e {
    return io.report(exit_unreadable, "syncs: {e}")
  }

  io.with_stdout(add => add(render(replays, options))) catch e {
    return io.report(exit_output_lost, "syncs: the report is incomplete: {e}")
  }

  if replays.all(each => each.skipped.is_empty()) { 0 } else { exit_lines_skipped }
}
