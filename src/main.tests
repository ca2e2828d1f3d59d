// These tests run the real main on a simulated machine. This file has those of the command as a
// whole, and the helpers for the main_*.tests files, which have a topic each.
import server/scenarios { CommandResult, run_command, start_command }
import ./helpers { DrawnRules, squeezed_lines }
import ./model { Bulk, Model, Step }
import ./model_report

const stuck_log = "ack 1 10/10\n" + "send 2 0-49/90\ndisconnect\n".repeat(4) + "ack 3 10/10\n"

pub fn with_tool(scene: fn()) {
  files = [
    ("stuck.log", stuck_log[..]),
    ("fine.log", "2027-01-04 ack 8 10/10\r\nack 7 10/10\r\n"),
    ("gap.log", "ack 1 10/10\nsend 4 0-4/10\n"),
    ("empty.log", ""),
  ]

  scenarios.run(main, autostart: false, files: files.map(x => (x.0, x.1.bytes)), scene)
}

pub fn expect_report(arguments: Str, input: Str, expected: Str) {
  with_tool(() => {
    expect run_command(arguments, input: input) == CommandResult { exit_code: 0, stdout: expected }
  })
}

// Saves these logs, and runs the command on them, in order, and then on any other arguments.
pub fn run_on(logs: [(Str, Str)], arguments: Str = "", input: Str = "") -> CommandResult {
  for (name, lines) in logs { scenarios.write_file(name, lines) }
  run_command("{logs.map(each => each.0).join(" ")} {arguments}", input: input)
}

test "the overview has a row for each site" with scenarios {
  expected = """
    Site   Current through  Newest  Backlog    Last heard  Status
    stuck                1       3  1 batch    unknown     batch 2: STUCK
    fine                 8       8  0 batches  2027-01-04  all confirmed
    gap                  1       4  3 batches  unknown     batches 2 to 3: not in the log
    empty             none    none  0 batches  unknown     no batches in the log

    """

  with_tool(() => {
    result = run_command("stuck.log fine.log gap.log empty.log")
    expect result.exit_code == 0 and result.stderr == ""
    expect result.stdout.starts_with(expected)
  })
}

test "options change what counts as stuck" with scenarios {
  scattered = [90, 50, 40, 30].map(last => "send 1 0-{last}/100\ndisconnect\n").join("")
  with_tool(() => {
    expect run_command("--stuck-after 3 stuck.log") == run_command("stuck.log")
    expect run_command("--stuck-after 4 stuck.log").stdout.contains("batch 2: unfinished")
    expect run_command("-", input: scattered).stdout.contains("batch 1: weak link, repeating")
    expect run_command("--within 20 -", input: scattered).stdout.contains("batch 1: STUCK")
  })
}

test "options choose what's listed" with scenarios {
  with_tool(() => {
    expect not run_command("fine.log").stdout.contains("Verdict")
    expect run_command("--all fine.log").stdout.contains("Verdict")
    expect run_command("--batch 2 stuck.log").stdout.count("disconnected") == 4
  })
}

test "the report has the last 14 rows of a long history, and scales its bars" with scenarios {
  var input = ""
  for day in 1..=16 {
    batch = if day == 16 { 56 } else { day }
    input += "2027-01-{day.zero_pad(2)} send {batch} 0-9/10\nack {batch} 10/10\n"
  }

  expected = """
    Site   Current through  Newest  Backlog     Last heard  Status
    stdin               15      56  40 batches  2027-01-16  batches 16 to 55: not in the log

    == stdin ==
    The log covers batches 1 to 56, with 0 disconnects.
    No usable line mentions batches 16 to 55.
    Bytes sent: 160 (0 resent). Kept: 160. Discarded: 0.

    Backlog history (the last 14 of 16 rows, and --all has the rest)
    When        Current through  Progress  Resent  Disconnects  Bytes left  Backlog
    2027-01-03                3        10       0            0           0        0
    2027-01-04                4        10       0            0           0        0
    2027-01-05                5        10       0            0           0        0
    2027-01-06                6        10       0            0           0        0
    2027-01-07                7        10       0            0           0        0
    2027-01-08                8        10       0            0           0        0
    2027-01-09                9        10       0            0           0        0
    2027-01-10               10        10       0            0           0        0
    2027-01-11               11        10       0            0           0        0
    2027-01-12               12        10       0            0           0        0
    2027-01-13               13        10       0            0           0        0
    2027-01-14               14        10       0            0           0        0
    2027-01-15               15        10       0            0           0        0
    2027-01-16               15        10       0            0           0       40  ####################

    """

  expect_report("-", input, expected)
}

test "a missing log or a wrong option gives no report" with scenarios {
  with_tool(() => {
    expect run_command("fine.log x")
      == CommandResult { exit_code: 2, stderr: "syncs: \"x\": no such file or folder\n" }

    absent = run_on([("fine.log", "ack 1 5/5\n")], "absent.log")
    expect absent.exit_code == 2 and absent.stdout == "" and absent.stderr.contains("absent.log")

    for arguments in ["", "--stuck-after 1 fine.log", "--within=-1 fine.log"] {
      result = run_command(arguments)
      expect result.exit_code == 2 and result.stdout == ""
    }
  })
}

test "a reader that goes away ends the tool with 141" with scenarios {
  with_tool(() => {
    process = start_command("fine.log")
    process.close_output()
    expect process.wait_for_exit(1m) == 141
  })
}

test "the whole report agrees with the model" (steps: List<Step>, bulk: Bulk, drawn: DrawnRules)
    with scenarios {
  var expected = Model.new(bulk)
  for step in steps { expected.step(step) }

  with_tool(() => {
    result = run_command("--all {drawn.options()} -", input: expected.lines.join("\n"))
    expect squeezed_lines(result.stdout).filter(line => line != "")
      == model_report.render(expected, drawn.rules())
    expect result.stderr.lines().map(line => "{line.cut_text(": skipped: ").0}")
      == expected.skipped.map(line => "syncs: -:{line}")
    expect result.exit_code == if expected.skipped.is_empty() { 0 } else { 1 }
  })
}

pub const hilltop: [u8] = embed "../examples/hilltop.log"
const lakeside: [u8] = embed "../examples/lakeside.log"
const riverbend: [u8] = embed "../examples/riverbend.log"

test "the examples in README.md" with scenarios {
  expected_hilltop = """
    Site              Current through  Newest  Backlog  Last heard  Status
    examples/hilltop               41      44  1 batch  2027-01-06  batch 42: STUCK

    == examples/hilltop ==
    The log covers batches 41 to 44, with 5 disconnects.
    Bytes sent: 262,400 (53,248 resent). Kept: 192,768. Discarded: 69,632.

    Batch    Size    Kept     Sent  Resent  Discarded  Attempts  Verdict
       42  90,000  32,768  102,400  53,248     69,632         5  STUCK

    Batch 42 is stuck at byte 49,152, with 32,768 kept.
      Since line 8, 4 attempts have failed without getting any farther.
      3 of the last 4 broke off there, and none got past it.
      Other batches made progress meanwhile, so suspect this batch and not the link.

    Backlog history
    When        Current through  Progress  Resent  Disconnects  Bytes left  Backlog
    2027-01-04               41    84,768       0            1      57,232        1  #
    2027-01-05               41    61,000  32,768            2      57,232        1  #
    2027-01-06               41    47,000  20,480            2      57,232        1  #

    """

  expected = """
    Site                Current through  Newest  Backlog  Last heard  Status
    examples/hilltop                 41      44  1 batch  2027-01-06  batch 42: STUCK
    examples/lakeside                17      18  1 batch  2027-01-06  batch 18: weak link, slow
    examples/riverbend                5       6  1 batch  2027-01-06  batch 6: weak link, repeating

    """

  expected_worklist = """
    Site                Days behind  Waiting on  Last progress  Next step
    examples/riverbend            4           6  2027-01-03     check the link, then batch 6
    examples/hilltop              3          42  2027-01-04     look at batch 42
    examples/lakeside             2          18  2027-01-06     wait about 3 days

    """

  files = [
    ("examples/hilltop.log", hilltop),
    ("examples/lakeside.log", lakeside),
    ("examples/riverbend.log", riverbend),
  ]

  scenarios.run(main, autostart: false, files: files, () => {
    expect run_command("examples/hilltop.log") == CommandResult { stdout: expected_hilltop }

    names = files.map(file => file.0).join(" ")
    expect run_command(names).stdout.starts_with(expected)
    expect run_command("--worklist 2027-01-07 {names}").stdout == expected_worklist
  })
}
