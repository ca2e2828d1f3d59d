# Notes

## Open questions
- Should resending a confirmed batch break a run of failures? It isn't a failure, and STUCK needs failures
  in a row, so here it does. A batch that's confirmed, resent and then dropped in every round is therefore
  never STUCK or repeating.
- Has a batch been sent whole if it shrinks to bytes that were all sent at a larger size? Here it has,
  since a byte is known by its position. So a `send 1 0-49/100` that was cut from `/1000` can leave only
  acknowledgments to get that batch farther. Passing an earlier, smaller size doesn't count.
- Should another batch's progress still count against a stuck batch that has since got farther, in an
  attempt that was confirmed, and then been rebuilt? The ticket speaks only of failures that got farther.
  Here it doesn't count, since the link carried both batches then.

## Rules that must always hold
1. Resent bytes never count as progress.
2. A site is current only through its last batch with no unconfirmed batch before it.
3. A batch is called stuck only after repeated attempts fail without getting any farther.
4. A batch that keeps failing at the same place is called stuck, and one that fails at different
   places isn't.
5. Only the server's latest word says what it has kept. Sending a batch never confirms it.
6. Every byte that was sent is accounted for: it's kept, discarded or still awaiting an answer.
7. A line that can't be used is never passed over in silence.
8. No position in a batch counts as progress twice, however its size changes.
9. A rebuilt batch is confirmed only once the server acknowledges all of its latest size.
10. A log gives the same report whichever line ends it uses, and whether a T or a space comes before its
    times.
11. The worklist never says to wait while any batch in the backlog is STUCK, repeating or missing, and its
    next step is never `none` for a site with a backlog.
12. While a site waits on the same batch, no later line makes it fewer days behind, whether a retry, a
    rebuild or a wrong date.
13. `--since` changes no answer unless it's given. When its start is the log's first line, or there is no
    start, the report is the usual one but for the added line.
14. A suspected batch that always fails at the very same place stays suspected, however often it's retried.
15. A batch that was sent whole ends up STUCK or repeating if every later attempt fails or is dropped,
    and the server never keeps more.
16. `--since` never changes the top table.

## Other rules
- The log's format is the one in README.md, with just sends, acknowledgments and disconnects. A byte
  range names its batch's size, an acknowledgment says how much of the batch's start the server has
  stored, and dates are optional.
- A batch number that the log skips counts as an unconfirmed batch. Batches below the log's lowest
  number are left out, and the report says where the log starts. Batches above its highest can't be
  seen, so the real backlog may be larger.
- In the report, the order of the lines decides everything. A date only labels a row of the history, as
  the clinic wrote it, and a line with no date has the one before's. "Last heard" is the last usable
  line's date, even if the worklist wouldn't believe it.
- In the worklist, only the lines that the history uses have a day or name a batch. So a skipped line
  doesn't end a silence, start the days behind or cause "check its clock", unless it unconfirmed a batch.
- Progress on a line that has no day doesn't count toward the worklist's wait.
- Counts of days have no commas.
- The history has a row for each day with an event, or for each connection until a date appears.
- A site is named by its log's path, without `.log`.
- The overview names the batch with the worst verdict, and of those the earliest. Batches missing from
  the log come before one that's merely unfinished.
- A lower acknowledgment means that the server dropped bytes, even of a confirmed batch. The site then
  stops being current through that batch.
- A byte that was lost and sent again is progress once, when the server first acknowledges it.
- Winning back dropped bytes is neither progress nor getting farther. After enough such attempts, the
  batch is "weak link, repeating" until it passes its old best, even if each adds to the last.
- An acknowledgment counts for the batch's latest attempt, even after its disconnect or a rebuild.
- An acknowledgment answers only for bytes that were sent before it.
- The server is believed when it acknowledges bytes that the log doesn't show being sent. The report
  counts them separately.
- Sending a confirmed batch again counts as resent, and never as a failure. But an attempt that's still
  open when the batch is dropped is like any other from then on.
- The attempt that confirmed a batch is the one that was latest when the server's copy became whole. There's
  none if that one only resent a confirmed batch. A dropped attempt is confirmed again if the server then
  acknowledges the whole batch before another attempt begins.
- A skipped line that unconfirms a batch isn't a drop, and fails no attempt that has ended.
- By default, "repeated" is three attempts, and "the same place" is within 1% of the batch's latest size
  but no more than 65,536 bytes.
- A place is both how far an attempt sent and how much the server kept of the batch. The attempts that
  are compared are the last four times `--stuck-after`, so one that went farther than the rest hides a
  stuck batch until it's no longer among them.
- An attempt that got no answer has what the server last said that it kept. If the server's next word
  is lower, the attempt has no more than the byte that it started from. A rebuild isn't such a word, and
  the attempts after one have nothing kept until the server answers. So if a client rebuilds for every
  retry, and just one or two of the compared attempts are answered, the batch may be "weak link,
  repeating" though all broke off at one byte.
- A failure is placed among other batches' progress by the line of its first send.
- A send from byte 0 with another size rebuilds a batch, and so does an acknowledgment of 0 bytes of
  another size that isn't 0. Any other line that changes a size is skipped, unless the batch was empty,
  and then it's a rebuild too. Skipped lines don't count toward "Its size changed".
- So when lines disagree, the first size is believed until a rebuild. If that line was cut off in its
  size, the good lines that resume the batch are all skipped, and the site looks behind.
- If a line is skipped for changing a confirmed batch's size, none of that batch counts as kept until
  the server acknowledges it again. That line's date is used, for the history, "Last heard" and the
  worklist.
- A line that doesn't parse names a batch if it has a number after `send` or `ack`, or before a word
  with a slash. It can only lower the log's first batch: it doesn't raise the newest, and its date isn't
  used. So `send 4`, cut from `send 42`, holds a site back until it's mended, but after `ack 1 5/5`,
  either `ack 1 0/` or `send 2 0-` leaves "all confirmed (1 line skipped)".
- A line with a number above 2^56 is skipped.
- For `--since`, a line is well-formed if it parses. So one that's skipped for changing a size can be the
  start, though its date then labels a row of the history only if it would without the option.
- With `--since`, a batch that's missing from the log is never left out. `--batch` says of one that's left
  out that no usable line mentions it.
- A carried batch's kept bytes that were sent before the start count as bytes "that the log doesn't show".
  An attempt that has sends on both sides of the start is listed whole.
