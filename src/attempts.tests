import ./helpers { replay_of }

test "each attempt has a row, whatever size the batch had" {
  replayed = replay_of(
    "send 1 0-49/90; ack 1 40/90; disconnect; send 1 40-49/90; " + "send 1 0-19/20; ack 1 20/20"
  )

  expect render(replayed, 1, Rules {}) == """
    Batch 1 has 20 bytes.
    Line  From  To  Sent  Resent  Kept  Farther  End
       1     0  50    50       0    40  yes      disconnected
       4    40  50    10      10    40  no       went back
       5     0  20    20      20    20  no       confirmed

    Batch 1 is confirmed.
      Its size changed 1 time, last on line 5.

    """
}

test "a batch may have no attempts, or not be there" {
  replayed = replay_of("ack 1 0/9")
  expect render(replayed, 1, Rules {}).contains("The log shows no attempt to send it.")
  expect render(replayed, 2, Rules {}) == "No usable line mentions batch 2.\n"
}

test "only a drop fails the attempt that confirmed a batch, and nothing fails a resend" {
  resend = "send 1 0-8/9; ack 1 9/9"
  (later, ends) = each(
    ("ack 1 8/9", "dropped"),
    ("ack 1 8/9; ack 1 9/9", "confirmed"),
    ("ack 1 0/10; ack 1 5/10; ack 1 0/10", "confirmed"),
    ("ack 1 0/10; ack 1 10/10; ack 1 0/10", "dropped"),
    ("{resend}; ack 1 0/9; ack 1 9/9; ack 1 0/9", "dropped confirmed"),
    ("{resend}; ack 1 0/10; ack 1 10/10; ack 1 0/10", "confirmed confirmed"),
    ("send 1 0-8/9; ack 1 0/9; ack 1 9/9; ack 1 0/9", "dropped dropped"),
  )

  effort = replay_of("send 1 0-8/9; ack 1 9/9; {later}").site.efforts[1]
  expect effort.attempts.map(attempt => "{attempt.outcome.description}").join(" ") == ends
}
