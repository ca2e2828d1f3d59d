// These tests run the real main on a simulated machine. This file has those of the command as a
// whole, and the helpers for the main_*.tests files, which have a topic each.
import server/scenarios { CommandResult, run_command, start_command }
import ./helpers { DrawnRules, confirmed_and_dropped, failure_at, squeezed_lines }
import ./model { Bulk, Model, Step }
import ./model_report

const stuck_log = "ack 1 10/10\n" + "send 2 0-49/90\ndisconnect\n".repeat(4) + "ack 3 10/10\n"

pub fn with_tool(scene: fn()) {
  files = [
    ("stuck.log", stuck_log[..]),
    ("fine.log", "2027-01-04 ack 8 10/10\r\nack 7 10/10\r\n"),
    ("gap.log", "ack 1 10/10\nsend 4 0-4/10\n"),
    ("empty.log", ""),
  ]

  scenarios.run(main, autostart: false, files: files.map(x => (x.0, x.1.bytes)), scene)
}

pub fn expect_report(arguments: Str, input: Str, expected: Str) {
  with_tool(() => {
    expect run_command(arguments, input: input) == CommandResult { exit_code: 0, stdout: expected }
  })
}

// Saves these logs, and runs the command on them, in order, and then on any other arguments.
pub fn run_on(logs: [(Str, Str)], arguments: Str = "", input: Str = "") -> CommandResult {
  for (name, lines) in logs { scenarios.write_file(name, lines) }
  run_command("{logs.map(each => each.0).join(" ")} {arguments}", input: input)
}

test "the overview has a row for each site" with scenarios {
  expected = """
    Site   Current through  Newest  Backlog    Last heard  Status
    stuck                1       3  1 batch    unknown     batch 2: STUCK
    fine                 8       8  0 batches  2027-01-04  all confirmed
    gap                  1       4  3 batches  unknown     batches 2 to 3: not in the log
    empty             none    none  0 batches  unknown     no batches in the log

    """

  with_tool(() => {
    result = run_command("stuck.log fine.log gap.log empty.log")
    expect result.exit_code == 0 and result.stderr == ""
    expect result.stdout.starts_with(expected)
  })
}

test "options change what counts as stuck" with scenarios {
  scattered = [90, 50, 40, 30].map(last => "send 1 0-{last}/100\ndisconnect\n").join("")
  with_tool(() => {
    expect run_command("--stuck-after 3 stuck.log") == run_command("stuck.log")
    expect run_command("--stuck-after 4 stuck.log").stdout.contains("batch 2: unfinished")
    expect run_command("-", input: scattered).stdout.contains("batch 1: weak link, repeating")
    expect run_command("--within 20 -", input: scattered).stdout.contains("batch 1: STUCK")
  })
}

test "options choose what's listed" with scenarios {
  with_tool(() => {
    expect not run_command("fine.log").stdout.contains("Verdict")
    expect run_command("--all fine.log").stdout.contains("Verdict")
    expect run_command("--batch 2 stuck.log").stdout.count("disconnected") == 4
  })
}

test "each line that can't be used is reported, and the rest are still read" with scenarios {
  with_tool(() => {
    result = run_command("-", input: "send 1 0-9/100\nack 1 10/10\n\nsen\nack 1 100/100")
    expect result.exit_code == 1
    expect result.stdout.contains("all confirmed (2 lines skipped)")
    expect result.stderr.lines() == [
      "syncs: -:2: skipped: batch 1 had a size of 100 until this line",
      "syncs: -:4: skipped: expected send, ack or disconnect",
    ]
  })
}

test "a site isn't current past a batch whose only line was skipped" with scenarios {
  damaged = each(
    concat(["send 1 0-99/50"]),
    concat(["2027-13-01 ack 1 10/10"]),
    concat(["send 1 0-", [0xff], "/50"]),
  )

  with_tool(() => {
    scenarios.write_file("damaged.log", concat([damaged, "\nack 2 10/10\n"]))
    result = run_command("damaged.log")
    expect result.exit_code == 1
    expect squeezed_lines(result.stdout)[1]
      == "damaged none 2 1 batch unknown batch 1: not in the log (1 line skipped)"
    expect result.stdout.contains("No usable line mentions batch 1.")
  })
}

test "a line that contradicts a confirmed batch holds the site back, until it's confirmed again"
    with scenarios {
  disputed = "ack 1 100/100\nack 1 300/1000\n"
  with_tool(() => {
    result = run_command("-", input: disputed)
    expect result.stdout.contains("batch 1: unfinished (1 line skipped)")
    expect result.stderr
      == "syncs: -:2: skipped: batch 1 had a size of 100 until this line, so it's no longer confirmed\n"
    expect run_command("-", input: disputed + "ack 1 100/100").stdout.contains("all confirmed")
  })
}

test "a missing log or a wrong option gives no report" with scenarios {
  with_tool(() => {
    expect run_command("fine.log x")
      == CommandResult { exit_code: 2, stderr: "syncs: \"x\": no such file or folder\n" }

    for arguments in ["", "--stuck-after 1 fine.log", "--within=-1 fine.log"] {
      result = run_command(arguments)
      expect result.exit_code == 2 and result.stdout == ""
    }
  })
}

test "a reader that goes away ends the tool with 141" with scenarios {
  with_tool(() => {
    process = start_command("fine.log")
    process.close_output()
    expect process.wait_for_exit(1m) == 141
  })
}

test "the whole report agrees with the model" (steps: List<Step>, bulk: Bulk, drawn: DrawnRules)
    with scenarios {
  var expected = Model.new(bulk)
  for step in steps { expected.step(step) }

  with_tool(() => {
    result = run_command("--all {drawn.options()} -", input: expected.lines.join("\n"))
    expect squeezed_lines(result.stdout).filter(line => line != "")
      == model_report.render(expected, drawn.rules())
    expect result.stderr.lines().map(line => "{line.cut_text(": skipped: ").0}")
      == expected.skipped.map(line => "syncs: -:{line}")
    expect result.exit_code == if expected.skipped.is_empty() { 0 } else { 1 }
  })
}

const hilltop: [u8] = embed "../examples/hilltop.log"

// Changes one byte of a log, or cuts it off there. Batch 42 is never confirmed in the whole log.
test "damage can't crash the report, or carry a site past its stuck batch" (
  position: u16,
  new_byte: u8?,
) with scenarios {
  var input = copy hilltop
  index = Int(position) % input.size
  if new_byte is some(byte) { input[index] = byte } else { input.truncate(index) }
  with_tool(() => {
    scenarios.write_file("damaged.log", input)
    result = run_command("--all damaged.log")
    expect result.exit_code == if result.stderr.is_empty() { 0 } else { 1 }
    current_through = result.stdout.lines()[1].words().list()[1]
    expect current_through == "none" or current_through.to_int() is some(batch) and batch < 42
  })
}

const lakeside: [u8] = embed "../examples/lakeside.log"
const riverbend: [u8] = embed "../examples/riverbend.log"

test "the example in README.md" with scenarios {
  expected = """
    Site                Current through  Newest  Backlog  Last heard  Status
    examples/hilltop                 41      44  1 batch  2027-01-06  batch 42: STUCK
    examples/lakeside                17      18  1 batch  2027-01-06  batch 18: weak link, slow
    examples/riverbend                5       6  1 batch  2027-01-06  batch 6: weak link, repeating

    """

  expected_worklist = """
    Site                Days behind  Waiting on  Last progress  Next step
    examples/riverbend            4           6  2027-01-03     check the link, then batch 6
    examples/hilltop              3          42  2027-01-04     look at batch 42
    examples/lakeside             2          18  2027-01-06     wait about 3 days

    """

  files = [
    ("examples/hilltop.log", hilltop),
    ("examples/lakeside.log", lakeside),
    ("examples/riverbend.log", riverbend),
  ]

  scenarios.run(main, autostart: false, files: files, () => {
    names = files.map(file => file.0).join(" ")
    expect run_command(names).stdout.starts_with(expected)
    expect run_command("--worklist 2027-01-07 {names}").stdout == expected_worklist
  })
}

test "the report doesn't deny that a skipped line mentions a batch" with scenarios {
  gap = "ack 1 5/5\nsend 2 0-\nack 3 5/5\n"
  with_tool(() => {
    expect run_command("-", input: gap).stdout.contains("No usable line mentions batch 2.")
    expect run_command("--batch 2 -", input: gap).stdout
      .contains("No usable line mentions batch 2.")
    expect run_command("-", input: "send 2 0-").stdout.contains("No usable line mentions a batch.")
  })
}

test "a carriage return alone ends a line, and its comment" with scenarios {
  expected = """
    Site   Current through  Newest  Backlog    Last heard  Status
    stdin             none       2  2 batches  unknown     batch 1: unfinished

    == stdin ==
    The log covers batches 1 to 2, with 0 disconnects.
    Bytes sent: 5 (0 resent), and 5 that the log doesn't show. Kept: 0. Discarded: 5. Awaiting an answer: 5.

    Batch  Size  Kept  Sent  Resent  Discarded  Attempts  Verdict
        1     5     0     0       0          5         0  unfinished
        2    10     0     5       0          0         1  unfinished

    Batch 1 is unfinished, and it's too early to say why.
      The server dropped at least 5 bytes that it had acknowledged.

    Batch 2 is unfinished, and it's too early to say why.

    Backlog history
    When       Current through  Progress  Resent  Disconnects  Bytes left  Backlog
    lines 1-3             none         5       0            0          15        2  ##

    """

  expect_report("-", "ack 1 5/5 # done\rsend 2 0-4/10\rack 1 0/5\r", expected)
}

test "mixed line ends each count as one line" with scenarios {
  stdout = """
    Site   Current through  Newest  Backlog    Last heard  Status
    stdin                1       1  0 batches  unknown     all confirmed (1 line skipped)

    == stdin ==
    The log covers batch 1, with 0 disconnects.
    Bytes sent: 5 (0 resent). Kept: 5. Discarded: 0.

    Backlog history
    When       Current through  Progress  Resent  Disconnects  Bytes left  Backlog
    lines 2-5                1         5       0            0           0        0

    """

  stderr = "syncs: -:4: skipped: expected send, ack or disconnect\n"
  with_tool(() => {
    expect run_command("-", input: "# clinic log\rsend 1 0-4/5\r\n\rnoise\nack 1 5/5\r\n")
      == CommandResult { exit_code: 1, stdout, stderr }
  })
}

table LineEnd | characters: Str {
  lf          | "\n"
  cr_lf       | "\r\n"
  cr          | "\r"
}

table SampleLine | content: Str {
  blank          | ""
  comment        | "# ack 2 10/10"
  noise          | "no carrier"
  send           | "2027-01-04 send 2 0-4/10"
  confirm        | "ack 1 5/5 # done"
  drop           | "ack 1 0/5"
  disconnect     | "disconnect"
}

test "a log gives the same report and line numbers, whichever line ends it uses" (
  lines: List<(SampleLine, LineEnd)>,
  unended: SampleLine,
) with scenarios {
  var mixed = "", plain = ""
  for (line, end) in lines {
    // Here the two ends would be a single CR LF, so a space keeps them apart.
    if mixed.ends_with("\r") and line is :blank and end is :lf { mixed += " " }
    mixed += line.content + end.characters
    plain += line.content + "\n"
  }

  with_tool(() => {
    expect run_command("--all -", input: mixed + unended.content)
      == run_command("--all -", input: plain + unended.content)
  })
}

test "a time of day may follow a date, but no other word may" with scenarios {
  input = """
    2027-01-04 08:00:00 send 1 0-4/5
    2027-01-05 8:00:09,250 ack 1 5/5
    2027-01-05 23:59:00-03:00 disconnect
    2027-01-06 noon disconnect

    """

  stdout = """
    Site   Current through  Newest  Backlog    Last heard  Status
    stdin                1       1  0 batches  2027-01-05  all confirmed (1 line skipped)

    == stdin ==
    The log covers batch 1, with 1 disconnect.
    Bytes sent: 5 (0 resent). Kept: 5. Discarded: 0.

    Backlog history
    When        Current through  Progress  Resent  Disconnects  Bytes left  Backlog
    2027-01-04             none         0       0            0           5        1  #
    2027-01-05                1         5       0            1           0        0

    """

  stderr = "syncs: -:4: skipped: expected send, ack or disconnect\n"
  with_tool(() => {
    expect run_command("-", input: input) == CommandResult { exit_code: 1, stdout, stderr }
  })
}

test "a batch is still suspected twelve failures after another got through" with scenarios {
  input = failure_at(599).repeat(3) + "ack 2 5/5\n" + failure_at(599).repeat(12)
  expected = """
    Site   Current through  Newest  Backlog  Last heard  Status
    stdin             none       2  1 batch  2027-01-07  batch 1: STUCK

    == stdin ==
    The log covers batches 1 to 2, with 15 disconnects.
    Bytes sent: 9,000 (8,400 resent), and 5 that the log doesn't show. Kept: 5. Discarded: 9,000.

    Batch   Size  Kept   Sent  Resent  Discarded  Attempts  Verdict
        1  1,000     0  9,000   8,400      9,000        15  STUCK

    Batch 1 is stuck at byte 600, with 0 kept.
      Since line 3, 14 attempts have failed without getting any farther.
      12 of the last 12 broke off there, and none got past it.
      Other batches made progress meanwhile, so suspect this batch and not the link.

    Backlog history
    When        Current through  Progress  Resent  Disconnects  Bytes left  Backlog
    2027-01-07             none         5   8,400           15       1,000        1  #

    """

  expect_report("-", input, expected)
}

test "the attempt that confirmed a batch fails when the server drops it" with scenarios {
  resent = """
    2027-01-07 send 1 0-999/1000
    ack 1 1000/1000
    send 1 0-999/1000
    ack 1 1000/1000
    disconnect
    ack 1 400/1000

    """

  stdout = """
    Site     Current through  Newest  Backlog  Last heard  Status
    dropped             none       1  1 batch  2027-01-07  batch 1: STUCK
    resent              none       1  1 batch  2027-01-07  batch 1: unfinished

    == dropped ==
    Batch 1 has 1,000 bytes.
    Line  From     To   Sent  Resent   Kept  Farther  End
       1     0  1,000  1,000       0  1,000  yes      dropped
       5     0  1,000  1,000   1,000  1,000  no       dropped
       9     0  1,000  1,000   1,000  1,000  no       dropped
      13     0  1,000  1,000   1,000  1,000  no       dropped

    Batch 1 is stuck at byte 1,000, with 1,000 kept.
      Since line 5, 3 attempts have failed without getting any farther.
      3 of the last 3 broke off there, and none got past it.
      No other batch made progress meanwhile, so a link that's down could look the same.
      The server dropped at least 4,000 bytes that it had acknowledged.

    == resent ==
    Batch 1 has 1,000 bytes.
    Line  From     To   Sent  Resent   Kept  Farther  End
       1     0  1,000  1,000       0  1,000  yes      dropped
       3     0  1,000  1,000   1,000  1,000  no       confirmed

    Batch 1 is unfinished, and it's too early to say why.
      The server dropped at least 600 bytes that it had acknowledged.

    """

  logs = [("dropped.log", confirmed_and_dropped.repeat(4)[..]), ("resent.log", resent)]
  with_tool(() => {
    expect run_on(logs, "--batch 1") == CommandResult { exit_code: 0, stdout }
  })
}
