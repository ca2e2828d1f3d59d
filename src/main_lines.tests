// Runs the command on logs with other line ends, times of day and lines that can't be used.
import server/scenarios { CommandResult, run_command }
import ./helpers { squeezed_lines }
import ./main { expect_report, hilltop, run_on, with_tool }

test "a carriage return alone ends a line, and its comment" with scenarios {
  expected = """
    Site   Current through  Newest  Backlog    Last heard  Status
    stdin             none       2  2 batches  unknown     batch 1: unfinished

    == stdin ==
    The log covers batches 1 to 2, with 0 disconnects.
    Bytes sent: 5 (0 resent), and 5 that the log doesn't show. Kept: 0. Discarded: 5. Awaiting an answer: 5.

    Batch  Size  Kept  Sent  Resent  Discarded  Attempts  Verdict
        1     5     0     0       0          5         0  unfinished
        2    10     0     5       0          0         1  unfinished

    Batch 1 is unfinished, and it's too early to say why.
      The server dropped at least 5 bytes that it had acknowledged.

    Batch 2 is unfinished, and it's too early to say why.

    Backlog history
    When       Current through  Progress  Resent  Disconnects  Bytes left  Backlog
    lines 1-3             none         5       0            0          15        2  ##

    """

  expect_report("-", "ack 1 5/5 # done\rsend 2 0-4/10\rack 1 0/5\r", expected)
}

test "mixed line ends each count as one line" with scenarios {
  stdout = """
    Site   Current through  Newest  Backlog    Last heard  Status
    stdin                1       1  0 batches  unknown     all confirmed (1 line skipped)

    == stdin ==
    The log covers batch 1, with 0 disconnects.
    Bytes sent: 5 (0 resent). Kept: 5. Discarded: 0.

    Backlog history
    When       Current through  Progress  Resent  Disconnects  Bytes left  Backlog
    lines 2-5                1         5       0            0           0        0

    """

  stderr = "syncs: -:4: skipped: expected send, ack or disconnect\n"
  with_tool(() => {
    expect run_command("-", input: "# clinic log\rsend 1 0-4/5\r\n\rnoise\nack 1 5/5\r\n")
      == CommandResult { exit_code: 1, stdout, stderr }
  })
}

table LineEnd | characters: Str {
  lf          | "\n"
  cr_lf       | "\r\n"
  cr          | "\r"
}

table SampleLine | content: Str {
  blank          | ""
  comment        | "# ack 2 10/10"
  noise          | "no carrier"
  send           | "2027-01-04 send 2 0-4/10"
  confirm        | "ack 1 5/5 # done"
  drop           | "ack 1 0/5"
  disconnect     | "disconnect"
}

test "a log gives the same report and line numbers, whichever line ends it uses" (
  lines: List<(SampleLine, LineEnd)>,
  unended: SampleLine,
) with scenarios {
  var mixed = "", plain = ""
  for (line, end) in lines {
    // Here the two ends would be a single CR LF, so a space keeps them apart.
    if mixed.ends_with("\r") and line is :blank and end is :lf { mixed += " " }
    mixed += line.content + end.characters
    plain += line.content + "\n"
  }

  with_tool(() => {
    expect run_command("--all -", input: mixed + unended.content)
      == run_command("--all -", input: plain + unended.content)
  })
}

test "a time of day may follow a date, but no other word may" with scenarios {
  input = """
    2027-01-04 08:00:00 send 1 0-4/5
    2027-01-05 8:00:09,250 ack 1 5/5
    2027-01-05 23:59:00-03:00 disconnect
    2027-01-06 noon disconnect

    """

  stdout = """
    Site   Current through  Newest  Backlog    Last heard  Status
    stdin                1       1  0 batches  2027-01-05  all confirmed (1 line skipped)

    == stdin ==
    The log covers batch 1, with 1 disconnect.
    Bytes sent: 5 (0 resent). Kept: 5. Discarded: 0.

    Backlog history
    When        Current through  Progress  Resent  Disconnects  Bytes left  Backlog
    2027-01-04             none         0       0            0           5        1  #
    2027-01-05                1         5       0            1           0        0

    """

  stderr = "syncs: -:4: skipped: expected send, ack or disconnect\n"
  with_tool(() => {
    expect run_command("-", input: input) == CommandResult { exit_code: 1, stdout, stderr }
  })
}

test "each line that can't be used is reported, and the rest are still read" with scenarios {
  with_tool(() => {
    result = run_command("-", input: "send 1 0-9/100\nack 1 10/10\n\nsen\nack 1 100/100")
    expect result.exit_code == 1
    expect result.stdout.contains("all confirmed (2 lines skipped)")
    expect result.stderr.lines() == [
      "syncs: -:2: skipped: batch 1 had a size of 100 until this line",
      "syncs: -:4: skipped: expected send, ack or disconnect",
    ]
  })
}

test "a site isn't current past a batch whose only line was skipped" with scenarios {
  damaged = each(
    concat(["send 1 0-99/50"]),
    concat(["2027-13-01 ack 1 10/10"]),
    concat(["send 1 0-", [0xff], "/50"]),
  )

  with_tool(() => {
    scenarios.write_file("damaged.log", concat([damaged, "\nack 2 10/10\n"]))
    result = run_command("damaged.log")
    expect result.exit_code == 1
    expect squeezed_lines(result.stdout)[1]
      == "damaged none 2 1 batch unknown batch 1: not in the log (1 line skipped)"
    expect result.stdout.contains("No usable line mentions batch 1.")
  })
}

test "a line that contradicts a confirmed batch holds the site back, until it's confirmed again"
    with scenarios {
  disputed = "ack 1 100/100\nack 1 300/1000\n"
  with_tool(() => {
    result = run_command("-", input: disputed)
    expect result.stdout.contains("batch 1: unfinished (1 line skipped)")
    expect result.stderr
      == "syncs: -:2: skipped: batch 1 had a size of 100 until this line, so it's no longer confirmed\n"
    expect run_command("-", input: disputed + "ack 1 100/100").stdout.contains("all confirmed")
  })
}

test "a skipped line that unconfirms a batch is dated in the history" with scenarios {
  lines = """
    2027-01-04 send 7 0-99/100
    ack 7 100/100
    send 8 0-49/50
    ack 8 50/50
    2027-01-05 ack 8 300/500

    """

  expected = """
    Site          Current through  Newest  Backlog  Last heard  Status
    north/clinic                7       8  1 batch  2027-01-05  batch 8: unfinished (1 line skipped)

    == north/clinic ==
    The log covers batches 7 to 8, with 0 disconnects.
    Bytes sent: 150 (0 resent). Kept: 100. Discarded: 50.

    Batch  Size  Kept  Sent  Resent  Discarded  Attempts  Verdict
        8    50     0    50       0         50         1  unfinished

    Batch 8 is unfinished, and it's too early to say why.

    Backlog history
    When        Current through  Progress  Resent  Disconnects  Bytes left  Backlog
    2027-01-04                8       150       0            0           0        0
    2027-01-05                7         0       0            0          50        1  #

    """

  with_tool(() => {
    result = run_on([("north/clinic.log", lines)])
    expect result.exit_code == 1 and result.stdout == expected
    expect result.stderr.starts_with("syncs: north/clinic.log:5: skipped")
  })
}

test "the report doesn't deny that a skipped line mentions a batch" with scenarios {
  gap = "ack 1 5/5\nsend 2 0-\nack 3 5/5\n"
  with_tool(() => {
    expect run_command("-", input: gap).stdout.contains("No usable line mentions batch 2.")
    expect run_command("--batch 2 -", input: gap).stdout
      .contains("No usable line mentions batch 2.")
    expect run_command("-", input: "send 2 0-").stdout.contains("No usable line mentions a batch.")
  })
}

// Changes one byte of a log, or cuts it off there. Batch 42 is never confirmed in the whole log.
test "damage can't crash the report, or carry a site past its stuck batch" (
  position: u16,
  new_byte: u8?,
) with scenarios {
  var input = copy hilltop
  index = Int(position) % input.size
  if new_byte is some(byte) { input[index] = byte } else { input.truncate(index) }
  with_tool(() => {
    scenarios.write_file("damaged.log", input)
    result = run_command("--all damaged.log")
    expect result.exit_code == if result.stderr.is_empty() { 0 } else { 1 }
    current_through = result.stdout.lines()[1].words().list()[1]
    expect current_through == "none" or current_through.to_int() is some(batch) and batch < 42
  })
}
