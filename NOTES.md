# Notes

## Rules that must always hold
1. Resent bytes never count as progress. No position in a batch counts twice, however its size changes.
2. A site is current only through its last batch with no unconfirmed batch before it.
3. Only the server's latest word says what it has kept. A batch is confirmed only once the server
   acknowledges all of its latest size, and never by being sent.
4. A batch is called stuck only after repeated attempts fail without getting any farther. One that keeps
   failing at the same place is stuck, and one that fails at different places isn't.
5. A batch that was sent whole ends up STUCK or repeating if every later attempt fails or is dropped,
   and the server never keeps more.
6. A suspected batch that always fails at the very same place stays suspected, however often it's retried.
7. Every byte that was sent is accounted for: it's kept, discarded or still awaiting an answer.
8. A line that can't be used is never passed over in silence.
9. A log gives the same report whichever line ends it uses, and whether a T or a space comes before its
   times.
10. The worklist never says to wait while any batch in the backlog is STUCK, repeating or missing, and its
    next step is never `none` for a site with a backlog.
11. While a site waits on the same batch, no later line makes it fewer days behind, whether a retry, a
    rebuild or a wrong date.
12. `--since` never changes the top table. When its start is the log's first line, or there is no start,
    the whole report is the usual one but for the added line.

## Other rules

### Damaged lines
- A line with a number above 2^56 is skipped.
- An acknowledgment of 0 bytes of another size rebuilds a batch, as a send from byte 0 does, unless that
  size is 0. Any other line that changes a size is skipped, unless the batch was empty, and then it's a
  rebuild too. So the first size is believed until a rebuild, even if its line was cut off in its size.
  Skipped lines don't count toward "Its size changed".
- If a line is skipped for changing a confirmed batch's size, none of that batch counts as kept until the
  server acknowledges it again. That isn't a drop, and fails no attempt that has ended.
- That's the only kind of skipped line that the history, "Last heard" and the worklist use. No other ends a
  silence, starts the days behind or causes "check its clock".
- A line that doesn't parse names a batch if it has a number after `send` or `ack`, or before a word
  with a slash. It can only lower the log's first batch, and doesn't raise the newest. So after `ack 1 5/5`,
  either `ack 1 0/` or `send 2 0-` leaves "all confirmed (1 line skipped)".

### Batches and acknowledgments
- A batch number that the log skips counts as an unconfirmed batch. Batches below the log's lowest
  number are left out, and the report says where the log starts. Batches above its highest can't be
  seen, so the real backlog may be larger.
- A lower acknowledgment means that the server dropped bytes, even of a confirmed batch.
- An acknowledgment counts for the batch's latest attempt, even after its disconnect or a rebuild. It
  answers only for bytes that were sent before it.
- The server is believed when it acknowledges bytes that the log doesn't show being sent. The report
  counts them separately.

### Attempts
- Resending a confirmed batch isn't a failure, so it ends a run of failures. `--batch` gives such an
  attempt's end as `confirmed`. But one that's still open when the batch is dropped is like any other from
  then on.
- The attempt that confirmed a batch is the one that was latest when the server's copy became whole. There's
  none if that one only resent a confirmed batch. A dropped attempt is confirmed again if the server then
  acknowledges the whole batch before another attempt begins.
- A batch that shrinks to bytes that were all sent has been sent whole, even by a line that was cut off in
  its size. Passing an earlier, smaller size doesn't count.
- Winning back dropped bytes is neither progress nor getting farther. After enough such attempts, the
  batch is "weak link, repeating" until it passes its old best, even if each adds to the last.
- An attempt that got no answer has what the server last said that it kept. If the server's next word
  is lower, the attempt has no more than the byte that it started from. A rebuild isn't such a word, and
  the attempts after one have nothing kept until the server answers. So if a client rebuilds for every
  retry, and just one or two of the compared attempts are answered, the batch may be "weak link,
  repeating" though all broke off at one byte.

### Verdicts
- The failures that are compared are the last four times `--stuck-after`, so one that went farther than the
  rest hides a stuck batch until it's no longer among them.
- A failure is placed among other batches' progress by the line of its first send.
- Another batch's old progress doesn't count against a stuck batch once any of its attempts has got
  farther, even a confirmed one.

### The report and the worklist
- A site is named by its log's path, without `.log`.
- The top table names the batch with the worst verdict, and of those the earliest. Batches missing from
  the log come before one that's merely unfinished.
- In the report, the order of the lines decides everything. A date only labels a row of the history, as
  the clinic wrote it, and a line with no date has the one before's. "Last heard" is the last usable
  line's date, even if the worklist wouldn't believe it.
- The history has a row for each day with an event, or for each connection until a date appears.
- A line that's skipped for changing a size is well-formed, so it can be the start for `--since`. Its date
  then labels a row of the history only if it would without the option.
- With `--since`, a batch that's missing from the log is never left out. `--batch` lists an attempt whole
  if it has sends on both sides of the start.
- Progress on a line that has no day doesn't count toward the worklist's wait.
- Counts of days have no commas.
