// Runs the command on batches that are rebuilt with other sizes.
import server/scenarios { run_command }
import ./main { expect_report, with_tool }

// Each day, the client builds batch 42 again, 7 bytes larger, and it fails at the same place.
fn rebuilt_daily(days: Size) -> Text {
  var text = ""
  for day in 0..days {
    (date, size) = ("2027-01-{(day + 1).zero_pad(2)}", 90_000 + 7 * day)
    text += "{date} send 42 0-49999/{size}\n{date} ack 42 40000/{size}\n{date} disconnect\n"
  }

  text
}

test "a batch that's rebuilt for every retry is stuck" with scenarios {
  expected = """
    Site   Current through  Newest  Backlog  Last heard  Status
    stdin             none      42  1 batch  2027-01-04  batch 42: STUCK

    == stdin ==
    The log covers batch 42, with 4 disconnects.
    Bytes sent: 200,000 (150,000 resent). Kept: 40,000. Discarded: 160,000.

    Batch    Size    Kept     Sent   Resent  Discarded  Attempts  Verdict
       42  90,021  40,000  200,000  150,000    160,000         4  STUCK

    Batch 42 is stuck at byte 50,000, with 40,000 kept.
      Since line 4, 3 attempts have failed without getting any farther.
      3 of the last 3 broke off there, and none got past it.
      No other batch made progress meanwhile, so a link that's down could look the same.
      Its size changed 3 times, last on line 10.

    Backlog history
    When        Current through  Progress  Resent  Disconnects  Bytes left  Backlog
    2027-01-01             none    40,000       0            1      50,000        1  #
    2027-01-02             none         0  50,000            1      50,007        1  #
    2027-01-03             none         0  50,000            1      50,014        1  #
    2027-01-04             none         0  50,000            1      50,021        1  #

    """

  expect_report("-", rebuilt_daily(4), expected)
}

test "ten days of rebuilding are progress only on the first" with scenarios {
  with_tool(() => {
    report = run_command("-", input: rebuilt_daily(10)).stdout
    expect report.contains("42  90,063  40,000  500,000  450,000    460,000        10  STUCK\n")
    expect report.contains("\n  Its size changed 9 times, last on line 28.\n\n")
    progress = report.lines().last_items(10).map(row => "{row.words().list()[2]}")
    expect progress.join(" ") == "40,000" + " 0".repeat(9)
  })
}

test "a rebuilt batch's attempts are in one table" with scenarios {
  expected = """
    Site   Current through  Newest  Backlog  Last heard  Status
    stdin             none      42  1 batch  2027-01-04  batch 42: STUCK

    == stdin ==
    Batch 42 has 90,021 bytes.
    Line  From      To    Sent  Resent    Kept  Farther  End
       1     0  50,000  50,000       0  40,000  yes      disconnected
       4     0  50,000  50,000  50,000  40,000  no       disconnected
       7     0  50,000  50,000  50,000  40,000  no       disconnected
      10     0  50,000  50,000  50,000  40,000  no       disconnected

    Batch 42 is stuck at byte 50,000, with 40,000 kept.
      Since line 4, 3 attempts have failed without getting any farther.
      3 of the last 3 broke off there, and none got past it.
      No other batch made progress meanwhile, so a link that's down could look the same.
      Its size changed 3 times, last on line 10.

    """

  expect_report("--batch 42 -", rebuilt_daily(4), expected)
}

test "a batch that grows makes progress only past its old best" with scenarios {
  input = """
    2027-01-01 send 42 0-499/900
    2027-01-01 ack 42 400/900
    2027-01-01 disconnect
    2027-01-02 send 42 0-999/1200
    2027-01-02 ack 42 950/1200
    2027-01-02 disconnect

    """

  expected = """
    Site   Current through  Newest  Backlog  Last heard  Status
    stdin             none      42  1 batch  2027-01-02  batch 42: weak link, slow

    == stdin ==
    The log covers batch 42, with 2 disconnects.
    Bytes sent: 1,500 (500 resent). Kept: 950. Discarded: 550.

    Batch   Size  Kept   Sent  Resent  Discarded  Attempts  Verdict
       42  1,200   950  1,500     500        550         2  weak link, slow

    Batch 42 is slow, as on a weak link.
      2 of its 2 attempts got farther than any before.
      Its size changed 1 time, last on line 4.

    Backlog history
    When        Current through  Progress  Resent  Disconnects  Bytes left  Backlog
    2027-01-01             none       400       0            1         500        1  #
    2027-01-02             none       550     500            1         250        1  #

    """

  expect_report("-", input, expected)
}

test "a batch that shrinks below its old best is confirmed with no progress" with scenarios {
  input = """
    2027-01-01 send 42 0-499/900
    2027-01-01 ack 42 400/900
    2027-01-01 disconnect
    2027-01-02 send 42 0-299/300
    2027-01-02 ack 42 300/300

    """

  expected = """
    Site   Current through  Newest  Backlog    Last heard  Status
    stdin               42      42  0 batches  2027-01-02  all confirmed

    == stdin ==
    The log covers batch 42, with 1 disconnect.
    Bytes sent: 800 (300 resent). Kept: 300. Discarded: 500.

    Batch  Size  Kept  Sent  Resent  Discarded  Attempts  Verdict
       42   300   300   800     300        500         2  confirmed

    Backlog history
    When        Current through  Progress  Resent  Disconnects  Bytes left  Backlog
    2027-01-01             none       400       0            1         500        1  #
    2027-01-02               42         0     300            0           0        0

    """

  expect_report("--all -", input, expected)
}

test "a confirmed batch that grows isn't confirmed by its old size" with scenarios {
  input = """
    2027-01-01 send 42 0-499/500
    2027-01-01 ack 42 500/500
    2027-01-02 send 42 0-599/800
    2027-01-02 ack 42 500/800

    """

  expected = """
    Site   Current through  Newest  Backlog  Last heard  Status
    stdin             none      42  1 batch  2027-01-02  batch 42: unfinished

    == stdin ==
    The log covers batch 42, with 0 disconnects.
    Bytes sent: 1,100 (500 resent). Kept: 500. Discarded: 500. Awaiting an answer: 100.

    Batch  Size  Kept   Sent  Resent  Discarded  Attempts  Verdict
       42   800   500  1,100     500        500         2  unfinished

    Batch 42 is unfinished, and it's too early to say why.
      Its size changed 1 time, last on line 3.

    Backlog history
    When        Current through  Progress  Resent  Disconnects  Bytes left  Backlog
    2027-01-01               42       500       0            0           0        0
    2027-01-02             none         0     500            0         300        1  #

    """

  expect_report("-", input, expected)
}

// Each day, the client builds batch 42 again, 7 bytes larger, and sends all of it for nothing.
fn growing_daily(days: Size) -> Text {
  var text = ""
  for day in 0..days {
    size = 50_000 + 7 * day
    text += "2027-01-{(day + 1).zero_pad(2)} send 42 0-{size - 1}/{size}\ndisconnect\n"
  }

  text
}

test "a growing batch that never arrives is stuck" with scenarios {
  expected = """
    Site   Current through  Newest  Backlog  Last heard  Status
    stdin             none      42  1 batch  2027-01-04  batch 42: STUCK

    == stdin ==
    The log covers batch 42, with 4 disconnects.
    Bytes sent: 200,042 (150,021 resent). Kept: 0. Discarded: 200,042.

    Batch    Size  Kept     Sent   Resent  Discarded  Attempts  Verdict
       42  50,021     0  200,042  150,021    200,042         4  STUCK

    Batch 42 is stuck at byte 50,021, with 0 kept.
      Since line 3, 3 attempts have failed without getting any farther.
      3 of the last 3 broke off there, and none got past it.
      No other batch made progress meanwhile, so a link that's down could look the same.
      Its size changed 3 times, last on line 7.

    Backlog history
    When        Current through  Progress  Resent  Disconnects  Bytes left  Backlog
    2027-01-01             none         0       0            1      50,000        1  #
    2027-01-02             none         0  50,000            1      50,007        1  #
    2027-01-03             none         0  50,007            1      50,014        1  #
    2027-01-04             none         0  50,014            1      50,021        1  #

    """

  expect_report("-", growing_daily(4), expected)
}

test "a batch that has grown for 28 days is still stuck" with scenarios {
  with_tool(() => {
    expect run_command("-", input: growing_daily(28)).stdout.contains("batch 42: STUCK")
  })
}

test "a batch that was sent whole gets farther only when the server keeps more" with scenarios {
  input = """
    send 42 0-499/600
    ack 42 300/600
    disconnect
    send 42 0-699/700
    ack 42 300/700
    disconnect
    send 42 0-799/800
    ack 42 300/800
    disconnect
    send 42 0-899/900
    ack 42 400/900
    disconnect

    """

  expected = """
    Site   Current through  Newest  Backlog  Last heard  Status
    stdin             none      42  1 batch  unknown     batch 42: weak link, slow

    == stdin ==
    Batch 42 has 900 bytes.
    Line  From   To  Sent  Resent  Kept  Farther  End
       1     0  500   500       0   300  yes      disconnected
       4     0  700   700     500   300  yes      disconnected
       7     0  800   800     700   300  no       disconnected
      10     0  900   900     800   400  yes      disconnected

    Batch 42 is slow, as on a weak link.
      3 of its 4 attempts got farther than any before.
      Its size changed 3 times, last on line 10.

    """

  expect_report("--batch 42 -", input, expected)
}
