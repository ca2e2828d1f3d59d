// Runs the command with `--since`: where a report starts, and what's carried over the start.
import server/scenarios { CommandResult, run_command }
import ./helpers { DrawnRules, squeezed_lines }
import ./main { expect_report, run_on, with_tool }
import ./model { Bulk, Day, Model, Step }
import ./model_report
import ./model_since

// The lines of the report since 2027-01-01, with no alignment, for a log whose lines end in
// semicolons.
fn report_since(lines: Str, options: Str = "--all") -> List<Text> {
  result = run_command("--since 2027-01-01 {options} -", input: lines.replace(";", "\n"))
  squeezed_lines(result.stdout)
}

test "--since needs a date, and can't go with --worklist" with scenarios {
  arguments = each(
    "--since 2027-02-30 -",
    "--since 2027-01-07T08:00:00Z -",
    "--since fine.log",
    "- --since",
    "--since 2027-01-01 --worklist 2027-01-07 -",
    "--all --worklist 2027-01-07 --since 2027-01-01 -",
  )

  with_tool(() => {
    result = run_command(arguments, input: "ack 1 5/5\n")
    expect result.exit_code == 2 and result.stdout == ""
    expect result.stderr.lines()[0].contains("--since")
  })
}

test "--since leaves out the lines before its start" with scenarios {
  lines = """
    2026-12-20 send 16 0-899/900
    disconnect
    2026-12-21 send 16 0-899/900
    ack 16 900/900
    2026-12-31 send 17 0-199/200
    ack 17 200/200
    2027-01-03 send 18 0-99/100
    ack 18 100/100
    2027-01-05 send 19 0-299/1000
    ack 19 200/1000
    disconnect
    2027-01-07 send 19 200-599/1000
    ack 19 450/1000
    disconnect

    """

  stdout = """
    Site      Current through  Newest  Backlog  Last heard  Status
    lakeside               18      19  1 batch  2027-01-07  batch 19: weak link, slow

    == lakeside ==
    Since 2027-01-01, from line 7.
    The log covers batches 18 to 19, with 2 disconnects.
    Bytes sent: 800 (100 resent). Kept: 550. Discarded: 250.

    Batch   Size  Kept  Sent  Resent  Discarded  Attempts  Verdict
       19  1,000   450   700     100        250         2  weak link, slow

    Batch 19 is slow, as on a weak link.
      2 of its 2 attempts got farther than any before.

    Backlog history
    When        Current through  Progress  Resent  Disconnects  Bytes left  Backlog
    2027-01-03               18       100       0            0           0        0
    2027-01-05               18       200       0            1         800        1  #
    2027-01-07               18       250     100            1         550        1  #

    """

  with_tool(() => {
    expect run_on([("lakeside.log", lines)], "--since 2027-01-01")
      == CommandResult { exit_code: 0, stdout }
  })
}

test "every line after the start counts, whatever its date" with scenarios {
  input = """
    # Forest clinic
    send 1 0-9/10
    ack 1 10/10
    2027-01-03T23:59:59Z send 2 0-19/20
    ack 2 20/20

    2027-01-04 00:00:01 send 3 0-29/30
    ack 3 30/30
    1970-01-01 send 4 0-39/40
    ack 4 40/40
    2027-01-05 send 5 0-49/50
    ack 5 50/50

    """

  expected = """
    Site   Current through  Newest  Backlog    Last heard  Status
    stdin                5       5  0 batches  2027-01-05  all confirmed

    == stdin ==
    Since 2027-01-04, from line 7.
    The log covers batches 3 to 5, with 0 disconnects.
    Bytes sent: 120 (0 resent). Kept: 120. Discarded: 0.

    Batch  Size  Kept  Sent  Resent  Discarded  Attempts  Verdict
        3    30    30    30       0          0         1  confirmed
        4    40    40    40       0          0         1  confirmed
        5    50    50    50       0          0         1  confirmed

    Backlog history
    When        Current through  Progress  Resent  Disconnects  Bytes left  Backlog
    2027-01-04                3        30       0            0           0        0
    1970-01-01                4        40       0            0           0        0
    2027-01-05                5        50       0            0           0        0

    """

  expect_report("--since 2027-01-04 --all -", input, expected)
}

test "--since keeps the line numbers of the whole file" with scenarios {
  lines = """
    2026-12-28 send 40 0-99/100
    ack 40 100/100
    disconnect
    2027-01-02 send 41 0-99/100
    ack 41 100/100
    send 42 0-499/900
    ack 42 300/900
    disconnect
    2027-01-03 send 42 300-499/900
    disconnect
    2027-01-04 send 42 300-499/900
    disconnect

    """

  stdout = """
    Site     Current through  Newest  Backlog  Last heard  Status
    hilltop               41      42  1 batch  2027-01-04  batch 42: STUCK

    == hilltop ==
    Since 2027-01-02, from line 4.
    Batch 42 has 900 bytes.
    Line  From   To  Sent  Resent  Kept  Farther  End
       6     0  500   500       0   300  yes      disconnected
       9   300  500   200     200   300  no       disconnected
      11   300  500   200     200   300  no       disconnected

    Batch 42 is stuck at byte 500, with 300 kept.
      Since line 9, 2 attempts have failed without getting any farther.
      2 of the last 2 broke off there, and none got past it.
      No other batch made progress meanwhile, so a link that's down could look the same.

    """

  with_tool(() => {
    expect run_on([("hilltop.log", lines)], "--since 2027-01-02 --batch 42 --stuck-after 2")
      == CommandResult { exit_code: 0, stdout }
  })
}

test "the start's line number has no commas" with scenarios {
  input = "\n".repeat(1200) + "2027-01-01 disconnect\n"
  with_tool(() => {
    expect run_command("--since 2027-01-01 -", input: input).stdout
      .contains("== stdin ==\nSince 2027-01-01, from line 1201.\n")
  })
}

test "a log with no start is reported whole" with scenarios {
  logs = [
    ("silent.log", "2026-12-08 send 3 0-99/100\nack 3 100/100\n"),
    ("undated.log", "send 6 0-79/100\nack 6 50/100\ndisconnect\n"),
    ("new.log", "2027-01-06 send 1 0-9/10\nack 1 10/10\n"),
  ]

  stdout = """
    Site     Current through  Newest  Backlog    Last heard  Status
    silent                 3       3  0 batches  2026-12-08  all confirmed
    undated             none       6  1 batch    unknown     batch 6: unfinished
    new                    1       1  0 batches  2027-01-06  all confirmed

    == silent ==
    No line is dated 2027-01-01 or later, so this is the whole log.
    The log covers batch 3, with 0 disconnects.
    Bytes sent: 100 (0 resent). Kept: 100. Discarded: 0.

    Backlog history
    When        Current through  Progress  Resent  Disconnects  Bytes left  Backlog
    2026-12-08                3       100       0            0           0        0

    == undated ==
    No line is dated 2027-01-01 or later, so this is the whole log.
    The log covers batch 6, with 1 disconnect.
    Bytes sent: 80 (0 resent). Kept: 50. Discarded: 30.

    Batch  Size  Kept  Sent  Resent  Discarded  Attempts  Verdict
        6   100    50    80       0         30         1  unfinished

    Batch 6 is unfinished, and it's too early to say why.

    Backlog history
    When       Current through  Progress  Resent  Disconnects  Bytes left  Backlog
    lines 1-3             none        50       0            1          50        1  #

    == new ==
    Since 2027-01-01, from line 1.
    The log covers batch 1, with 0 disconnects.
    Bytes sent: 10 (0 resent). Kept: 10. Discarded: 0.

    Backlog history
    When        Current through  Progress  Resent  Disconnects  Bytes left  Backlog
    2027-01-06                1        10       0            0           0        0

    """

  with_tool(() => {
    expect run_on(logs, "--since 2027-01-01") == CommandResult { exit_code: 0, stdout }
  })
}

test "a skipped line isn't the start, and is still named and counted" with scenarios {
  lines = """
    2026-12-30 send 7 0-99/100
    2027-01-01 modem restarted
    2026-12-30 ack 7 100/100
    2027-01-02 send 8 0-49/50
    ack 8 50/50

    """

  stdout = """
    Site    Current through  Newest  Backlog    Last heard  Status
    market                8       8  0 batches  2027-01-02  all confirmed (1 line skipped)

    == market ==
    Since 2027-01-01, from line 4.
    The log covers batch 8, with 0 disconnects.
    Bytes sent: 50 (0 resent). Kept: 50. Discarded: 0.

    Backlog history
    When        Current through  Progress  Resent  Disconnects  Bytes left  Backlog
    2027-01-02                8        50       0            0           0        0

    """

  stderr = "syncs: market.log:2: skipped: expected send, ack or disconnect\n"
  with_tool(() => {
    expect run_on([("market.log", lines)], "--since 2027-01-01")
      == CommandResult { exit_code: 1, stdout, stderr }
  })
}

test "a size from before the start still decides which lines are skipped" with scenarios {
  input = "ack 1 3/9\n2027-01-01 ack 1 5/5\ndisconnect\n"
  with_tool(() => {
    result = run_command("--since 2027-01-01 -", input: input)
    expect result.exit_code == 1 and result.stderr == run_command("-", input: input).stderr
    expect result.stdout.contains("batch 1: unfinished (1 line skipped)")
    expect result.stdout.contains("Since 2027-01-01, from line 2.")
    expect squeezed_lines(result.stdout).last() == "line 3 none 0 0 1 6 1 #"
  })
}

test "a start that's skipped begins the history only if it unconfirms a batch" with scenarios {
  (kept, label) = each((3, "lines 3-4"), (9, "2027-01-01"))
  input = "ack 1 {kept}/9\n2027-01-01 ack 1 5/5\nack 0 4/4\ndisconnect\n"
  with_tool(() => {
    rows = run_command("--since 2027-01-01 -", input: input).stdout.lines()
    expect rows[rows.size - 2].starts_with("When") and rows[rows.size - 1].starts_with(label)
  })
}

test "--since says how current a site is, though its confirmed batches are left out"
    with scenarios {
  logs = [
    ("next.log", "2026-12-30 ack 1 5/5\n2027-01-02 send 2 0-4/10\n"),
    ("quiet.log", "ack 7 10/10\n2027-01-02 disconnect\n"),
  ]

  stdout = """
    Site   Current through  Newest  Backlog    Last heard  Status
    next                 1       2  1 batch    2027-01-02  batch 2: unfinished
    quiet                7       7  0 batches  2027-01-02  all confirmed

    == next ==
    Since 2027-01-01, from line 2.
    The log covers batch 2, with 0 disconnects.
    Bytes sent: 5 (0 resent). Kept: 0. Discarded: 0. Awaiting an answer: 5.

    Batch  Size  Kept  Sent  Resent  Discarded  Attempts  Verdict
        2    10     0     5       0          0         1  unfinished

    Batch 2 is unfinished, and it's too early to say why.

    Backlog history
    When        Current through  Progress  Resent  Disconnects  Bytes left  Backlog
    2027-01-02                1         0       0            0          10        1  #

    == quiet ==
    Since 2027-01-01, from line 2.
    No usable line from there on mentions a batch.

    Backlog history
    When        Current through  Progress  Resent  Disconnects  Bytes left  Backlog
    2027-01-02                7         0       0            1           0        0

    """

  with_tool(() => {
    expect run_on(logs, "--since 2027-01-01") == CommandResult { exit_code: 0, stdout }
  })
}

test "a damaged line before the start doesn't hide how current a site is" with scenarios {
  input = "2026-12-30 ack 1 5/5\n2026-12-31 send 2 0-\n2027-01-02 ack 3 5/5\n"
  stdout = """
    Site   Current through  Newest  Backlog  Last heard  Status
    stdin                1       3  1 batch  2027-01-02  batch 2: not in the log (1 line skipped)

    == stdin ==
    Since 2027-01-01, from line 3.
    The log covers batches 2 to 3, with 0 disconnects.
    No usable line mentions batch 2.
    Bytes sent: 0 (0 resent), and 5 that the log doesn't show. Kept: 5. Discarded: 0.

    Backlog history
    When        Current through  Progress  Resent  Disconnects  Bytes left  Backlog
    2027-01-02                1         5       0            0           0        1  #

    """

  stderr = "syncs: -:2: skipped: expected send BATCH FIRST-LAST/SIZE\n"
  with_tool(() => {
    expect run_command("--since 2027-01-01 -", input: input)
      == CommandResult { exit_code: 1, stdout, stderr }
  })
}

test "--since doesn't carry a site past a batch that got stuck before the start" with scenarios {
  input = "2026-12-20 send 41 0-9/10\nack 41 10/10\n"
    + "send 42 0-499/900\nack 42 300/900\ndisconnect\n".repeat(4)
    + "send 43 0-9/10\nack 43 10/10\n2027-01-02 send 44 0-99/100\nack 44 100/100\n"

  expected = """
    Site   Current through  Newest  Backlog  Last heard  Status
    stdin               41      44  1 batch  2027-01-02  batch 42: STUCK

    == stdin ==
    Since 2027-01-01, from line 17.
    The log covers batches 42 to 44, with 0 disconnects.
    Bytes sent: 100 (0 resent), and 300 that the log doesn't show. Kept: 400. Discarded: 0.

    Batch  Size  Kept  Sent  Resent  Discarded  Attempts  Verdict
       42   900   300     0       0          0         0  STUCK
       44   100   100   100       0          0         1  confirmed

    Batch 42 is stuck at byte 500, with 300 kept.
      Since line 6, 3 attempts have failed without getting any farther.
      3 of the last 3 broke off there, and none got past it.
      No other batch made progress meanwhile, so a link that's down could look the same.
      This verdict also counts 4 attempts before line 17.

    Backlog history
    When        Current through  Progress  Resent  Disconnects  Bytes left  Backlog
    2027-01-02               41       100       0            0         600        1  #

    """

  expect_report("--since 2027-01-01 --all -", input, expected)
}

test "--since doesn't carry a site past a missing or damaged batch" with scenarios {
  (earlier, row) = each(
    ("ack 1 5/5", "stdin 1 3 1 batch 2027-01-01 batch 2: not in the log"),
    ("ack 0 5/5; ack 2 5/5", "stdin 0 3 1 batch 2027-01-01 batch 1: not in the log"),
    ("send 2 0-", "stdin none 3 1 batch 2027-01-01 batch 2: not in the log (1 line skipped)"),
  )

  with_tool(() => {
    expect report_since("{earlier}; 2027-01-01 ack 3 5/5")[1] == row
  })
}

test "a missing batch isn't left out, even if no later line mentions a batch" with scenarios {
  with_tool(() => {
    expect report_since("ack 1 5/5; ack 3 5/5; 2027-01-02 disconnect")[5..7]
      == ["The log covers batches 2 to 3, with 1 disconnect.", "No usable line mentions batch 2."]
  })
}

test "the batches that are covered begin at the whole log's first, if a later line names it"
    with scenarios {
  with_tool(() => {
    report = report_since("ack 5 5/5; 2027-01-02 ack 6 5/5; {each("send 3 0-", "ack 3 5/5")}")
    expect report[5] == "The log covers batches 3 to 6, with 0 disconnects."
  })
}

test "a batch that was confirmed before the start isn't missing" with scenarios {
  with_tool(() => {
    expect report_since("ack 1 0/5; ack 2 5/5; 2027-01-01 ack 1 5/5; ack 3 5/5")[1]
      == "stdin 3 3 0 batches 2027-01-01 all confirmed"
  })
}

test "bytes that were kept before the start aren't progress when they're resent" with scenarios {
  with_tool(() => {
    report = report_since("send 1 0-9/10; ack 1 10/10; 2027-01-01 send 1 0-9/10; ack 1 10/10")
    expect report.has("1 10 10 10 10 10 1 confirmed")
    expect report.last() == "2027-01-01 1 0 10 0 0 0"
  })
}

test "a batch that's resumed after the start counts only its later bytes" with scenarios {
  lines = "send 1 0-299/1000; disconnect; "
    + "2027-01-01 ack 1 200/1000; send 1 200-599/1000; ack 1 450/1000; disconnect"

  with_tool(() => {
    report = report_since(lines)
    expect report.has(
      "Bytes sent: 400 (100 resent), and 200 that the log doesn't show. Kept: 450. Discarded: 150."
    )
    expect report.has("1 1,000 450 400 100 150 1 weak link, slow")
  })
}

test "failures on both sides of the start make a batch stuck" with scenarios {
  failure = "send 1 0-4/9; disconnect;"
  with_tool(() => {
    report = report_since("{failure.repeat(3)} 2027-01-01 {failure}", "--batch 1")
    expect report[1].ends_with("batch 1: STUCK")
    expect report[7..9] == ["7 0 5 5 5 0 no disconnected", ""]
    expect report.last() == "This verdict also counts 3 attempts before line 7."
  })
}

test "progress before the start still makes a stuck batch suspected" with scenarios {
  input = """
    2026-12-29 send 41 0-9/10
    ack 41 10/10
    send 42 0-499/900
    ack 42 300/900
    disconnect
    2026-12-30 send 42 300-499/900
    disconnect
    send 43 0-19/20
    ack 43 20/20
    2027-01-02 send 42 300-499/900
    disconnect
    2027-01-03 send 42 300-499/900
    disconnect

    """

  expected = """
    Site   Current through  Newest  Backlog  Last heard  Status
    stdin               41      43  1 batch  2027-01-03  batch 42: STUCK

    == stdin ==
    Since 2027-01-01, from line 10.
    The log covers batches 42 to 43, with 2 disconnects.
    Bytes sent: 400 (400 resent), and 300 that the log doesn't show. Kept: 300. Discarded: 400.

    Batch  Size  Kept  Sent  Resent  Discarded  Attempts  Verdict
       42   900   300   400     400        400         2  STUCK

    Batch 42 is stuck at byte 500, with 300 kept.
      Since line 6, 3 attempts have failed without getting any farther.
      3 of the last 3 broke off there, and none got past it.
      Other batches made progress meanwhile, so suspect this batch and not the link.
      This verdict also counts 2 attempts before line 10.

    Backlog history
    When        Current through  Progress  Resent  Disconnects  Bytes left  Backlog
    2027-01-02               41         0     200            1         600        1  #
    2027-01-03               41         0     200            1         600        1  #

    """

  expect_report("--since 2027-01-01 --all -", input, expected)
}

test "an attempt that goes on past the start is listed whole" with scenarios {
  with_tool(() => {
    report = report_since("send 1 0-4/9; 2027-01-01 send 1 5-7/9", "--batch 1")
    expect report[7] == "1 0 8 8 0 0 yes still open"
  })
}

test "--batch leaves out earlier attempts, and a batch that was confirmed earlier" with scenarios {
  midnight = """
    2026-12-31 send 1 0-99/900
    disconnect
    send 1 0-299/900
    ack 1 200/900
    2027-01-01 send 1 300-599/900
    ack 1 500/900

    """

  done = "2026-12-31 send 1 0-9/10\nack 1 10/10\n2027-01-01 send 2 0-9/10\nack 2 10/10\n"
  stdout = """
    Site      Current through  Newest  Backlog    Last heard  Status
    midnight             none       1  1 batch    2027-01-01  batch 1: weak link, slow
    done                    2       2  0 batches  2027-01-01  all confirmed

    == midnight ==
    Since 2027-01-01, from line 5.
    Batch 1 has 900 bytes.
    Line  From   To  Sent  Resent  Kept  Farther  End
       3     0  600   600     100   500  yes      still open

    Batch 1 is slow, as on a weak link.
      2 of its 2 attempts got farther than any before.
      This verdict also counts 1 attempt before line 5.

    == done ==
    Since 2027-01-01, from line 3.
    No usable line mentions batch 1.

    """

  with_tool(() => {
    expect run_on([("midnight.log", midnight), ("done.log", done)], "--since 2027-01-01 --batch 1")
      == CommandResult { exit_code: 0, stdout }
  })
}

test "an attempt that began before the start still fails when it goes back" with scenarios {
  three = "2026-12-31 send 1 0-99/1000\n2027-01-01 send 1 100-899/1000\nsend 1 0-99/1000\n"
  four = three + "send 1 100-199/1000\n"
  stdout = """
    Site   Current through  Newest  Backlog  Last heard  Status
    three             none       1  1 batch  2027-01-01  batch 1: unfinished
    four              none       1  1 batch  2027-01-01  batch 1: unfinished

    == three ==
    Since 2027-01-01, from line 2.
    The log covers batch 1, with 0 disconnects.
    Bytes sent: 900 (100 resent). Kept: 0. Discarded: 800. Awaiting an answer: 100.

    Batch   Size  Kept  Sent  Resent  Discarded  Attempts  Verdict
        1  1,000     0   900     100        800         2  unfinished

    Batch 1 is unfinished, and it's too early to say why.

    Backlog history
    When        Current through  Progress  Resent  Disconnects  Bytes left  Backlog
    2027-01-01             none         0     100            0       1,000        1  #

    == four ==
    Since 2027-01-01, from line 2.
    The log covers batch 1, with 0 disconnects.
    Bytes sent: 1,000 (200 resent). Kept: 0. Discarded: 800. Awaiting an answer: 200.

    Batch   Size  Kept   Sent  Resent  Discarded  Attempts  Verdict
        1  1,000     0  1,000     200        800         2  unfinished

    Batch 1 is unfinished, and it's too early to say why.

    Backlog history
    When        Current through  Progress  Resent  Disconnects  Bytes left  Backlog
    2027-01-01             none         0     200            0       1,000        1  #

    """

  with_tool(() => {
    expect run_on([("three.log", three[..]), ("four.log", four[..])], "--since 2027-01-01")
      == CommandResult { exit_code: 0, stdout }
  })
}

fn names_batch_0(step: Step) -> Bool {
  step is :send(0, _, _) | :retry(0, _, _, _) | :scatter(0, _, _, _) | :ack(0, _) | :confirm(0)
}

// Few logs have no backlog at the start by chance, so an orderly one confirms just batch 0 by then.
test "the report since a date agrees with the model" (
  before: List<Step>,
  day: Day,
  after: List<Step>,
  is_orderly: Bool,
  bulk: Bulk,
  drawn: DrawnRules,
) with scenarios {
  steps = if is_orderly {
    before.filter(step => names_batch_0(step))
      + [:confirm(0), :date(day)]
      + after.filter(step => not names_batch_0(step))
  } else {
    before + [:date(day)] + after
  }

  var whole = Model.new(bulk)
  for step in steps { whole.step(step) }
  found = model_since.excerpt(bulk, steps, day.label)

  arguments = "--all {drawn.options()}"
  with_tool(() => {
    usual = run_command("{arguments} -", input: whole.lines.join("\n"))
    result = run_command("--since {day.label} {arguments} -", input: whole.lines.join("\n"))
    expect squeezed_lines(result.stdout).filter(line => line != "")
      == model_report.render_since(whole, found, day.label, drawn.rules())
    expect result.stdout.lines()[..2] == usual.stdout.lines()[..2]
    expect result.stderr == usual.stderr and result.exit_code == usual.exit_code
  })
}

test "with no start, or one on the first line, --since only adds a line" (
  steps: List<Step>,
  bulk: Bulk,
  has_start: Bool,
) with scenarios {
  var written = Model.new(bulk)
  if has_start {
    written.step(:date(:monday))
    written.step(:disconnect)
  }

  for step in steps {
    if has_start or step is not :date(:far_off) { written.step(step) }
  }

  (since, added) = if has_start {
    ("2027-01-04", "Since 2027-01-04, from line 1.")
  } else {
    ("2027-01-12", "No line is dated 2027-01-12 or later, so this is the whole log.")
  }

  options = each("-", "--all -", "--batch 1 -")
  with_tool(() => {
    usual = run_command(options, input: written.lines.join("\n"))
    stdout = usual.stdout.replace("== stdin ==\n", "== stdin ==\n{added}\n")
    expect run_command("--since {since} {options}", input: written.lines.join("\n"))
      == CommandResult { ..usual, stdout }
  })
}
