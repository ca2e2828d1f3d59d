# Reviews

## 2027-01-07, at 923cf61

Two bugs, both in `--since`. None was found in the usual report or the worklist.

Tried:
- 20,000 random logs, with and without `--since`, against a separate model of the bytes sent, resent and
  awaited, progress, disconnects and "Current through". They had rebuilds, damaged lines and jumping dates.
- By hand: attempts, drops and skipped lines on each side of the start, the edges of STUCK and of the
  worklist, bad and extreme options, and the gaps that README.md and NOTES.md name.
- A byte-order mark, a log that's cut short, doubled, empty or linked, an odd file name, a full disk, and
  the report piped into the program.
- Five shapes of log with a million lines each. Every run took under 2 seconds.

### Bug 1: with `--since`, a failed attempt's bytes are still "awaiting an answer"

Run `--since 2027-01-01` on an upload that runs past midnight, and starts again with no disconnect
logged, as after a power cut:

    2026-12-31 send 1 0-99/1000
    2027-01-01 send 1 100-899/1000
    send 1 0-99/1000

- Right: `Bytes sent: 900 (100 resent). Kept: 0. Discarded: 800. Awaiting an answer: 100.` Line 3 goes back
  over the attempt's own bytes, so the attempt has failed, and line 2's 800 bytes are discarded (README.md,
  "What the words mean", and NOTES.md, rule 6).
- Got: `Bytes sent: 900 (100 resent). Kept: 0. Discarded: 0. Awaiting an answer: 900.`, 0 in the batch's
  Discarded column, and exit 0. Yet with `--batch 1` added, it says that the first attempt "went back" and
  the open one sent 100 bytes. Without `--since`, only 100 await an answer in the whole log.

It can be wrong the other way too. Add a fourth line, `send 1 100-199/1000`. The right answer is 800
discarded and 200 awaiting, and the program says 900 and 100.

### Bug 2 (minor): with `--since`, a damaged earlier line makes a site current through `none`

Run `--since 2027-01-01` on:

    2026-12-30 ack 1 5/5
    2026-12-31 send 2 0-
    2027-01-02 ack 3 5/5

- Right: current through 1. The later lines begin with batch 3, and not the next batch, so README.md and
  NOTES.md say that how current the site is goes by the whole log.
- Got: current through `none`. It says 1 without `--since`, and also with it if line 2 is blank.

### For the owner to decide

These aren't counted as bugs, and most are documented, but each was seen and could mislead a volunteer.
A `;` separates a log's lines.

With `--since`:
- A site that was up to date, and has logged only disconnects since DATE, reads like an empty log: current
  through `none`, and "no batches in the log". Try `ack 7 10/10; 2027-01-02 disconnect`.
- "Current through" comes and goes with DATE. For examples/lakeside.log it's 17 since 2027-01-04, `none`
  since 2027-01-05, and 17 since 2027-01-06. Should it always go by the whole log?
- A batch that was confirmed before the start gets the words for a missing one. On examples/hilltop.log,
  the report since 2027-01-06 "covers batches 42 to 44", but `--batch 43` says "No usable line mentions
  batch 43."
- "The server dropped at least 50 bytes" may be about a drop before the start, and doesn't say so.
- One old line that's dated 2036 brings in all the months after it. Only the start's line number and the
  history's dates show that.

Damaged or joined logs:
- If a new batch's only line, `ack 42 900/9000`, is cut short to `ack 42 900/900`, the site is "all
  confirmed", with exit 0. Should a last line with no line end get a warning?
- After `2027-01-07 ack 1 5/5; send 2 0-`, that day's next step is `none (1 line skipped)`.
- One `send 4`, cut from `send 42`, adds 37 batches to the backlog of a log that starts at 41, even if it's
  before `--since`. A first line that's cut in its size also holds a site back.
- Rotated logs that overlap count twice. Two failures at one place, piped in twice, are STUCK.
- If one log ends in a comment with no line end, piping in the next loses its first line, with exit 0.

Verdicts and advice:
- A batch of which the server always keeps just 300 bytes is "weak link, repeating", if the client gets to
  different bytes before each disconnect. So a batch that the server can't take is blamed on the link.
- It's also "weak link, repeating" if one of the compared failures went farther than the rest, or if the
  client rebuilds for every retry and few of them are answered.
- A batch that's steadily winning back dropped bytes is said to be "getting nowhere".
- `wait about 1 day` can be said of a batch that has never made progress, going by other batches' pace.
- A clock that starts the log at 2000-01-01 gives 9868 days behind, with no "check its clock".

Speed: 200,000 separate ranges in descending order took 32 seconds here, and 71 with `--since`, where
README.md says about 10.
