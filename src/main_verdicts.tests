// Runs the command on batches that keep failing, for their verdicts and the evidence.
import server/scenarios { CommandResult }
import ./helpers { confirmed_and_dropped, failure_at }
import ./main { expect_report, run_on, with_tool }

const scattered_failures = """
  2027-01-05 send 6 0-799/1000
  disconnect
  2027-01-06 send 6 0-299/1000
  disconnect
  send 6 0-349/1000
  disconnect
  send 6 0-319/1000
  disconnect
  2027-01-07 send 6 0-99/1000

  """

test "a batch that fails at different places is repeating" with scenarios {
  expected = """
    Site   Current through  Newest  Backlog  Last heard  Status
    stdin             none       6  1 batch  2027-01-07  batch 6: weak link, repeating

    == stdin ==
    The log covers batch 6, with 4 disconnects.
    Bytes sent: 1,870 (1,070 resent). Kept: 0. Discarded: 1,770. Awaiting an answer: 100.

    Batch   Size  Kept   Sent  Resent  Discarded  Attempts  Verdict
        6  1,000     0  1,870   1,070      1,770         5  weak link, repeating

    Batch 6 is getting nowhere, but fails at different places, as on a weak link.
      Since line 3, 3 attempts have failed without getting any farther.
      The last 3 broke off at byte 300 to 350, with 0 kept.
      The open attempt is at byte 100, with 0 kept.

    Backlog history
    When        Current through  Progress  Resent  Disconnects  Bytes left  Backlog
    2027-01-05             none         0       0            1       1,000        1  #
    2027-01-06             none         0     970            3       1,000        1  #
    2027-01-07             none         0     100            0       1,000        1  #

    """

  expect_report("-", scattered_failures, expected)
}

test "a wider --within makes those places one, and the batch stuck" with scenarios {
  expected = """
    Site   Current through  Newest  Backlog  Last heard  Status
    stdin             none       6  1 batch  2027-01-07  batch 6: STUCK

    == stdin ==
    Batch 6 has 1,000 bytes.
    Line  From   To  Sent  Resent  Kept  Farther  End
       1     0  800   800       0     0  yes      disconnected
       3     0  300   300     300     0  no       disconnected
       5     0  350   350     350     0  no       disconnected
       7     0  320   320     320     0  no       disconnected
       9     0  100   100     100     0  no       still open

    Batch 6 is stuck at byte 350, with 0 kept.
      Since line 3, 3 attempts have failed without getting any farther.
      3 of the last 3 broke off there, and none got past it.
      No other batch made progress meanwhile, so a link that's down could look the same.

    """

  expect_report("--within 50 --batch 6 -", scattered_failures, expected)
}

test "a batch is still suspected twelve failures after another got through" with scenarios {
  input = failure_at(599).repeat(3) + "ack 2 5/5\n" + failure_at(599).repeat(12)
  expected = """
    Site   Current through  Newest  Backlog  Last heard  Status
    stdin             none       2  1 batch  2027-01-07  batch 1: STUCK

    == stdin ==
    The log covers batches 1 to 2, with 15 disconnects.
    Bytes sent: 9,000 (8,400 resent), and 5 that the log doesn't show. Kept: 5. Discarded: 9,000.

    Batch   Size  Kept   Sent  Resent  Discarded  Attempts  Verdict
        1  1,000     0  9,000   8,400      9,000        15  STUCK

    Batch 1 is stuck at byte 600, with 0 kept.
      Since line 3, 14 attempts have failed without getting any farther.
      12 of the last 12 broke off there, and none got past it.
      Other batches made progress meanwhile, so suspect this batch and not the link.

    Backlog history
    When        Current through  Progress  Resent  Disconnects  Bytes left  Backlog
    2027-01-07             none         5   8,400           15       1,000        1  #

    """

  expect_report("-", input, expected)
}

test "the attempt that confirmed a batch fails when the server drops it" with scenarios {
  resent = """
    2027-01-07 send 1 0-999/1000
    ack 1 1000/1000
    send 1 0-999/1000
    ack 1 1000/1000
    disconnect
    ack 1 400/1000

    """

  stdout = """
    Site     Current through  Newest  Backlog  Last heard  Status
    dropped             none       1  1 batch  2027-01-07  batch 1: STUCK
    resent              none       1  1 batch  2027-01-07  batch 1: unfinished

    == dropped ==
    Batch 1 has 1,000 bytes.
    Line  From     To   Sent  Resent   Kept  Farther  End
       1     0  1,000  1,000       0  1,000  yes      dropped
       5     0  1,000  1,000   1,000  1,000  no       dropped
       9     0  1,000  1,000   1,000  1,000  no       dropped
      13     0  1,000  1,000   1,000  1,000  no       dropped

    Batch 1 is stuck at byte 1,000, with 1,000 kept.
      Since line 5, 3 attempts have failed without getting any farther.
      3 of the last 3 broke off there, and none got past it.
      No other batch made progress meanwhile, so a link that's down could look the same.
      The server dropped at least 4,000 bytes that it had acknowledged.

    == resent ==
    Batch 1 has 1,000 bytes.
    Line  From     To   Sent  Resent   Kept  Farther  End
       1     0  1,000  1,000       0  1,000  yes      dropped
       3     0  1,000  1,000   1,000  1,000  no       confirmed

    Batch 1 is unfinished, and it's too early to say why.
      The server dropped at least 600 bytes that it had acknowledged.

    """

  logs = [("dropped.log", confirmed_and_dropped.repeat(4)[..]), ("resent.log", resent)]
  with_tool(() => {
    expect run_on(logs, "--batch 1") == CommandResult { exit_code: 0, stdout }
  })
}

test "a resend ends a run of failures, a shrunk batch was sent whole, and an advance clears blame"
    with scenarios {
  resent = "send 1 0-9/10\nack 1 10/10\nsend 1 0-9/10\ndisconnect\nack 1 0/10\n".repeat(4)
  shrunk = ["599/1000", "49/100", "699/1000"].map(end => "send 1 0-{end}\ndisconnect\n").join("")
  carried = "send 1 0-49/90\ndisconnect\n".repeat(3)
    + "ack 2 5/5\nsend 1 0-89/90\nack 1 90/90\n"
    + "send 1 0-49/91\ndisconnect\n".repeat(3)

  stdout = """
    Site     Current through  Newest  Backlog  Last heard  Status
    resent              none       1  1 batch  unknown     batch 1: unfinished
    shrunk              none       1  1 batch  unknown     batch 1: unfinished
    carried             none       2  1 batch  unknown     batch 1: STUCK

    == resent ==
    Batch 1 has 10 bytes.
    Line  From  To  Sent  Resent  Kept  Farther  End
       1     0  10    10       0    10  yes      dropped
       3     0  10    10      10     0  no       confirmed
       6     0  10    10      10    10  no       dropped
       8     0  10    10      10     0  no       confirmed
      11     0  10    10      10    10  no       dropped
      13     0  10    10      10     0  no       confirmed
      16     0  10    10      10    10  no       dropped
      18     0  10    10      10     0  no       confirmed

    Batch 1 is unfinished, and it's too early to say why.
      The server dropped at least 40 bytes that it had acknowledged.

    == shrunk ==
    Batch 1 has 1,000 bytes.
    Line  From   To  Sent  Resent  Kept  Farther  End
       1     0  600   600       0     0  yes      disconnected
       3     0   50    50      50     0  no       disconnected
       5     0  700   700     600     0  no       disconnected

    Batch 1 is unfinished, and it's too early to say why.
      Its size changed 2 times, last on line 5.

    == carried ==
    Batch 1 has 91 bytes.
    Line  From  To  Sent  Resent  Kept  Farther  End
       1     0  50    50       0     0  yes      disconnected
       3     0  50    50      50     0  no       disconnected
       5     0  50    50      50     0  no       disconnected
       8     0  90    90      50    90  yes      confirmed
      10     0  50    50      50     0  no       disconnected
      12     0  50    50      50     0  no       disconnected
      14     0  50    50      50     0  no       disconnected

    Batch 1 is stuck at byte 50, with 0 kept.
      Since line 10, 3 attempts have failed without getting any farther.
      3 of the last 3 broke off there, and none got past it.
      No other batch made progress meanwhile, so a link that's down could look the same.
      Its size changed 1 time, last on line 10.

    """

  logs = [("resent.log", resent[..]), ("shrunk.log", shrunk[..]), ("carried.log", carried[..])]
  with_tool(() => {
    expect run_on(logs, "--batch 1") == CommandResult { exit_code: 0, stdout }
  })
}
