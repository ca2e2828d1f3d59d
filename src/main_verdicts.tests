// Runs the command on batches that keep failing, for their verdicts and the evidence.
import server/scenarios { CommandResult }
import ./helpers { confirmed_and_dropped, failure_at }
import ./main { expect_report, run_on, with_tool }

test "a batch is still suspected twelve failures after another got through" with scenarios {
  input = failure_at(599).repeat(3) + "ack 2 5/5\n" + failure_at(599).repeat(12)
  expected = """
    Site   Current through  Newest  Backlog  Last heard  Status
    stdin             none       2  1 batch  2027-01-07  batch 1: STUCK

    == stdin ==
    The log covers batches 1 to 2, with 15 disconnects.
    Bytes sent: 9,000 (8,400 resent), and 5 that the log doesn't show. Kept: 5. Discarded: 9,000.

    Batch   Size  Kept   Sent  Resent  Discarded  Attempts  Verdict
        1  1,000     0  9,000   8,400      9,000        15  STUCK

    Batch 1 is stuck at byte 600, with 0 kept.
      Since line 3, 14 attempts have failed without getting any farther.
      12 of the last 12 broke off there, and none got past it.
      Other batches made progress meanwhile, so suspect this batch and not the link.

    Backlog history
    When        Current through  Progress  Resent  Disconnects  Bytes left  Backlog
    2027-01-07             none         5   8,400           15       1,000        1  #

    """

  expect_report("-", input, expected)
}

test "the attempt that confirmed a batch fails when the server drops it" with scenarios {
  resent = """
    2027-01-07 send 1 0-999/1000
    ack 1 1000/1000
    send 1 0-999/1000
    ack 1 1000/1000
    disconnect
    ack 1 400/1000

    """

  stdout = """
    Site     Current through  Newest  Backlog  Last heard  Status
    dropped             none       1  1 batch  2027-01-07  batch 1: STUCK
    resent              none       1  1 batch  2027-01-07  batch 1: unfinished

    == dropped ==
    Batch 1 has 1,000 bytes.
    Line  From     To   Sent  Resent   Kept  Farther  End
       1     0  1,000  1,000       0  1,000  yes      dropped
       5     0  1,000  1,000   1,000  1,000  no       dropped
       9     0  1,000  1,000   1,000  1,000  no       dropped
      13     0  1,000  1,000   1,000  1,000  no       dropped

    Batch 1 is stuck at byte 1,000, with 1,000 kept.
      Since line 5, 3 attempts have failed without getting any farther.
      3 of the last 3 broke off there, and none got past it.
      No other batch made progress meanwhile, so a link that's down could look the same.
      The server dropped at least 4,000 bytes that it had acknowledged.

    == resent ==
    Batch 1 has 1,000 bytes.
    Line  From     To   Sent  Resent   Kept  Farther  End
       1     0  1,000  1,000       0  1,000  yes      dropped
       3     0  1,000  1,000   1,000  1,000  no       confirmed

    Batch 1 is unfinished, and it's too early to say why.
      The server dropped at least 600 bytes that it had acknowledged.

    """

  logs = [("dropped.log", confirmed_and_dropped.repeat(4)[..]), ("resent.log", resent)]
  with_tool(() => {
    expect run_on(logs, "--batch 1") == CommandResult { exit_code: 0, stdout }
  })
}
