# Reviews

Each review is of the program as it was then. Bugs 1 to 3 have since been fixed, and so have the gaps on a
growing batch, on blame after twelve failures, and on how current a site is with `--since`.

## 2027-01-07, at 923cf61

Two bugs, both in `--since`. None was found in the usual report or the worklist.

Tried:
- 20,000 random logs, with and without `--since`, against a separate model of the bytes sent, resent and
  awaited, progress, disconnects and "Current through". They had rebuilds, damaged lines and jumping dates.
- By hand: attempts, drops and skipped lines on each side of the start, the edges of STUCK and of the
  worklist, bad and extreme options, and the gaps that README.md and NOTES.md name.
- A byte-order mark, a log that's cut short, doubled, empty or linked, an odd file name, a full disk, and
  the report piped into the program.
- Five shapes of log with a million lines each. Every run took under 2 seconds.

### Bug 1: with `--since`, a failed attempt's bytes are still "awaiting an answer"

Run `--since 2027-01-01` on an upload that runs past midnight, and starts again with no disconnect
logged, as after a power cut:

    2026-12-31 send 1 0-99/1000
    2027-01-01 send 1 100-899/1000
    send 1 0-99/1000

- Right: `Bytes sent: 900 (100 resent). Kept: 0. Discarded: 800. Awaiting an answer: 100.` Line 3 goes back
  over the attempt's own bytes, so the attempt has failed, and line 2's 800 bytes are discarded (README.md,
  "What the words mean", and NOTES.md, rule 6).
- Got: `Bytes sent: 900 (100 resent). Kept: 0. Discarded: 0. Awaiting an answer: 900.`, 0 in the batch's
  Discarded column, and exit 0. Yet with `--batch 1` added, it says that the first attempt "went back" and
  the open one sent 100 bytes. Without `--since`, only 100 await an answer in the whole log.

It can be wrong the other way too. Add a fourth line, `send 1 100-199/1000`. The right answer is 800
discarded and 200 awaiting, and the program says 900 and 100.

### Bug 2 (minor): with `--since`, a damaged earlier line makes a site current through `none`

Run `--since 2027-01-01` on:

    2026-12-30 ack 1 5/5
    2026-12-31 send 2 0-
    2027-01-02 ack 3 5/5

- Right: current through 1. The later lines begin with batch 3, and not the next batch, so README.md and
  NOTES.md say that how current the site is goes by the whole log.
- Got: current through `none`. It says 1 without `--since`, and also with it if line 2 is blank.

### For the owner to decide

These aren't counted as bugs, and most are documented, but each was seen and could mislead a volunteer.
A `;` separates a log's lines.

With `--since`:
- A site that was up to date, and has logged only disconnects since DATE, reads like an empty log: current
  through `none`, and "no batches in the log". Try `ack 7 10/10; 2027-01-02 disconnect`.
- "Current through" comes and goes with DATE. For examples/lakeside.log it's 17 since 2027-01-04, `none`
  since 2027-01-05, and 17 since 2027-01-06. Should it always go by the whole log?
- A batch that was confirmed before the start gets the words for a missing one. On examples/hilltop.log,
  the report since 2027-01-06 "covers batches 42 to 44", but `--batch 43` says "No usable line mentions
  batch 43."
- "The server dropped at least 50 bytes" may be about a drop before the start, and doesn't say so.
- One old line that's dated 2036 brings in all the months after it. Only the start's line number and the
  history's dates show that.

Damaged or joined logs:
- If a new batch's only line, `ack 42 900/9000`, is cut short to `ack 42 900/900`, the site is "all
  confirmed", with exit 0. Should a last line with no line end get a warning?
- After `2027-01-07 ack 1 5/5; send 2 0-`, that day's next step is `none (1 line skipped)`.
- One `send 4`, cut from `send 42`, adds 37 batches to the backlog of a log that starts at 41, even if it's
  before `--since`. A first line that's cut in its size also holds a site back.
- Rotated logs that overlap count twice. Two failures at one place, piped in twice, are STUCK.
- If one log ends in a comment with no line end, piping in the next loses its first line, with exit 0.

Verdicts and advice:
- A batch of which the server always keeps just 300 bytes is "weak link, repeating", if the client gets to
  different bytes before each disconnect. So a batch that the server can't take is blamed on the link.
- It's also "weak link, repeating" if one of the compared failures went farther than the rest, or if the
  client rebuilds for every retry and few of them are answered.
- A batch that's steadily winning back dropped bytes is said to be "getting nowhere".
- `wait about 1 day` can be said of a batch that has never made progress, going by other batches' pace.
- A clock that starts the log at 2000-01-01 gives 9868 days behind, with no "check its clock".

Speed: 200,000 separate ranges in descending order took 32 seconds here, and 71 with `--since`, where
README.md says about 10.

## 2027-01-08, at b59fea4

One more bug, in the verdicts. The code hasn't changed since the last review, so bugs 1 and 2 are still open.

Tried, with no other fault found:
- 20,000 random logs of repeated retries, 50 sites to a run, against a separate model of the verdicts,
  `--batch`, the dropped bytes, the history, and the worklist with its order. They varied `--stuck-after` and
  `--within`, and reached every verdict and next step. The model follows the program's own account of a
  failed attempt, so it agrees with it on bug 3.
- 10,000 more with `--since` and `--batch` together, and with every byte position multiplied by 2^44.
- 10,000 copies of the examples with random bytes damaged, under five sets of options. None panicked.
- By hand: clients and servers that misbehave, stray lines that resemble events, UTF-16, gzip, NUL bytes, a
  missing log, the years 0000 and 9999, and the edge of the 65,536 bytes for "the same place".
- 5,000 sites with 64 open files allowed, a million skipped lines to a slow reader, 350 MB with only CR line
  ends, a 50 MB line, and five more shapes of long log. Each took at most a few seconds.

### Bug 3: a batch that's confirmed and then dropped, over and over, is never seen to repeat

The server acknowledges the whole batch, and has lost it by the next connection, as when it throws away an
upload that it can't import. Repeat these four lines 50 times:

    2027-01-07 send 1 0-999/1000
    ack 1 1000/1000
    disconnect
    ack 1 0/1000

- Right: STUCK, or at least "weak link, repeating", and the worklist doesn't say to wait. The last 49 attempts
  only won back dropped bytes. NOTES.md says that after enough such attempts a batch is repeating, and SPEC.md
  is about "separating slow progress from endless repetition". With `999/1000` in the second line, the program
  does say STUCK and `check the link`.
- Got: `Batch 1 is unfinished, and it's too early to say why.`, beside 50 attempts, 49,000 bytes resent and 0
  kept, with exit 0. `--worklist 2027-01-07` says `wait about 7 days`. The only warning is the line on dropped
  bytes, which is in neither the top table nor the worklist.

Put `send 1 0-499/1000` and `disconnect` before the first round, and the endless repetition is called
"weak link, slow". If the log ends before its last `ack 1 0/1000`, the site is "all confirmed", and without
`--batch 1` nothing says that the server dropped the batch 49 times.

### For the owner to decide

These follow the written rules, and aren't in the last review's list. A `;` separates a log's lines.

Verdicts:
- A batch that grows a little at each rebuild, and is sent whole each time, always "gets farther". After 30
  rounds of `send 1 0-999/1000; ack 1 300/1000; disconnect`, with the size one larger each round and never more
  than 300 kept, it's "weak link, slow", and the next step is to wait.
- One byte clears STUCK, even within `--within`. After 20 failures at byte 600, one at 601 with no more kept
  gives "weak link, slow" and `wait about 17 days`.
- More failures can take the blame off a batch. Twelve retries after another batch last got through,
  `look at batch 1` becomes `check the link`. The report then says "Since line 3, 15 attempts have failed"
  and "No other batch made progress meanwhile", though one did after line 3.
- If a client sends a batch's end first, failures at bytes 700, 300 and 500 are "stuck at byte 1,000".
- Connections that break before any send aren't attempts. After one failed attempt and 20 rounds of
  `ack 1 300/1000; disconnect`, it's still "too early to say".

Logs:
- A stray line such as `speed 12 kB/s` is taken to name batch 12. In a log that starts at 41, the site is then
  current through `none`, 29 batches behind, and the next step is `find batch 12 (1 line skipped)`.
- A comment with a timestamp, `2027-01-07 08:00:00 # rebooted`, is a skipped line, so the exit code is 1.
- If a reinstalled client numbers its batches from 1 again, they count as the old ones. After a new batch 1
  is confirmed today, the site is current through the old 3, and 371 days behind with "no new batch".
- A line that's cut in its time runs into the next, as in `2026-12-20T08:02027-01-07T09:00:00Z ack 2 5/5`.
  That's read as December 20 with no warning, so the site is "silent for 18 days".

With `--since`:
- `--batch 1` says "The log shows no attempt to send it." if all the attempts came before the start, even
  just above the evidence that it's stuck.
- Discarded bytes may have been sent before the start. A confirmed batch of 1,000 bytes that's rebuilt after
  it shows 100 sent and 1,000 discarded.
