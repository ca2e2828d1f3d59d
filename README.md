# syncs

`syncs` is a command for volunteers who look after clinics' health records over unreliable connections.
A clinic uploads its records in numbered batches, and an upload may break off many times. `syncs` reads
each clinic's transfer log and says how current the site really is. It also says whether an unfinished
batch is getting through slowly on a weak link, or always fails at the same place.

## Running it

Build the program, and give it one log for each site:

    stet build
    tmp/main examples/hilltop.log

That prints this report:

    Site              Current through  Newest  Backlog  Last heard  Status
    examples/hilltop               41      44  1 batch  2027-01-06  batch 42: STUCK

    == examples/hilltop ==
    The log covers batches 41 to 44, with 5 disconnects.
    Bytes sent: 262,400 (53,248 resent). Kept: 192,768. Discarded: 69,632.

    Batch    Size    Kept     Sent  Resent  Discarded  Attempts  Verdict
       42  90,000  32,768  102,400  53,248     69,632         5  STUCK

    Batch 42 is stuck at byte 49,152, with 32,768 kept.
      Since line 8, 4 attempts have failed without getting any farther.
      3 of the last 4 broke off there, and none got past it.
      Other batches made progress meanwhile, so suspect this batch and not the link.

    Backlog history
    When        Current through  Progress  Resent  Disconnects  Bytes left  Backlog
    2027-01-04               41    84,768       0            1      57,232        1  #
    2027-01-05               41    61,000  32,768            2      57,232        1  #
    2027-01-06               41    47,000  20,480            2      57,232        1  #

## Reading the report

**The top table** says how each site stands. Hilltop has reached batch 44, and the server has confirmed 43
and 44. But it lacks part of batch 42, so the site is current only through 41.

**The byte counts** say where the site's bytes went. The server has stored those that are kept. Resent bytes
had been sent before, and discarded ones were sent for nothing. The table below them has the same counts for
each unconfirmed batch. Five attempts at batch 42 sent 102,400 bytes, and the server has only 32,768.

**The verdict** comes with its evidence. Batch 42 is STUCK because it keeps breaking off at byte 49,152.
Other batches got through meanwhile, so look at the batch and not the link. A batch that keeps getting
farther is "weak link, slow". One that gets no farther, but fails at different places, is "weak link,
repeating". If it's too early to say, the batch is "unfinished".

**The backlog history** has a row for each day. Progress, Resent and Disconnects count what happened on that
day. A byte is progress only the first time that the server keeps it. The other columns say how the site
stood at the day's end, and the bar shows how many batches it still had to upload. Hilltop made progress
every day, but always had the same 57,232 bytes left.

With several logs, as in `tmp/main examples/*.log`, the report begins with a row for each:

    Site                Current through  Newest  Backlog  Last heard  Status
    examples/hilltop                 41      44  1 batch  2027-01-06  batch 42: STUCK
    examples/lakeside                17      18  1 batch  2027-01-06  batch 18: weak link, slow
    examples/riverbend                5       6  1 batch  2027-01-06  batch 6: weak link, repeating

## What's proved, and what's only tested

The program is written in Stet, whose compiler proves these rules for every log, once its lines are parsed:

- A byte counts as progress only the first time that the server acknowledges it, however often it's resent.
- A site is current through a batch only if the server has confirmed it, and every batch before it back to
  the log's lowest.
- A batch is STUCK only after repeated attempts have failed without getting any farther.
- The worklist, which says what to do about each site, never says to wait for a batch that's STUCK,
  repeating or missing.

Parsing the lines and printing the report are only tested. So are whether a stuck batch is suspected, most
of the worklist, and the counts in a report that `--since` has shortened. The tests compare whole reports
with those of a slow model that follows every byte. [The last section](#the-proofs-and-tests-in-full) has
the full lists. To check it all, run `stet prove --thorough`, and then `stet test --thorough --scripts`.

## The log

A log has a line for each send, acknowledgment and disconnect:

    2027-01-04T08:00:00Z send 42 0-32767/90000  # batch 42 has 90000 bytes, and 0 to 32767 were sent
    2027-01-04 08:00:09 ack 42 16384/90000      # the server has durably stored its first 16384
    disconnect

Each file is one site's, and `-` is standard input. To join a site's rotated logs, pipe them in,
oldest first. LF, CR LF and a lone CR each end one line, even mixed in one log. A line may begin with a
date or a timestamp, and `#` starts a comment. The time of day is ignored. It follows a T, or else is
the one word straight after the date, if that begins with one or two digits and a colon.

## Options and exit codes

| Option | What it does |
|-|-|
| `--batch N` | Lists each attempt at batch N, as in `tmp/main --batch 42 examples/hilltop.log` |
| `--all` | Lists confirmed batches too, and the whole history and not just its last 14 rows |
| `--since DATE` | Reports on each log from that date on. It can't go with `--worklist` |
| `--worklist DATE` | Prints the worklist in place of the report. It can't go with `--batch` or `--all` |
| `--stuck-after N` | How many failures with no advance make a batch stuck (3) |
| `--within BYTES` | How far apart two failures at "the same place" may be (1% of the batch, up to 65,536) |

The program exits with 0, or with 1 if it skipped a line that it couldn't use, 2 for a wrong option or a log
that can't be read, and 3 if the report couldn't be written. Each skipped line is named on standard
error.

## What the words mean

- **Kept** is what the server last acknowledged. A batch is **confirmed** while that's all of it.
  A line that gives a confirmed batch another size takes that back.
- **Progress** counts a byte once, the first time that the server keeps it.
- **Resent** bytes had been sent or acknowledged before. **Discarded** bytes were sent for nothing:
  lost on the way, duplicates, or dropped by the server after it acknowledged them.
- An **attempt** fails at a disconnect or a rebuild, or when the client goes back over bytes that it
  sent in that attempt. When the server drops bytes of a confirmed batch, the attempt that confirmed it has
  failed after all. `--batch` gives its end as `dropped`, and it keeps its Kept and Farther.
- An attempt **gets farther** if it sends a new byte, or the server keeps more than it ever has. But once
  every byte of a nonempty batch has been sent or acknowledged, at any one of its sizes, it has been **sent
  whole**, and later sends never get farther. Added bytes still aren't resent.
- The **backlog** is the unconfirmed batches from the log's lowest number to its highest. The
  lowest may be on a line that was skipped.

| Verdict | When |
|-|-|
| STUCK | At least three attempts in a row have failed without getting farther. Of the last twelve of them, three or more stopped at the same place, and none got past it. Nor has an attempt that's still open. |
| weak link, repeating | The same, but they stopped at different places, or the batch has since got past them |
| weak link, slow | It has failed, but at least two attempts got farther, and it isn't one of the above |
| unfinished | It's too early to say |

However near a failure was to that place, it doesn't count if a later attempt resumed from what it had
left on the server, and the server then kept more.

A STUCK batch is **suspected**, and not the link, if another batch made progress between two of those last
twelve failures. Progress between any two of its failures also counts, however long ago, if from the first
of them on it got no farther, and every failure stopped within `--within` of where it's stuck. A place is
both bytes sent and bytes kept.

A batch that starts again from byte 0 with another size has been **rebuilt**. That ends any open attempt
and leaves nothing kept, but it isn't reported as the server dropping bytes. A byte is known by its
position, so progress, resent and discarded bytes, attempts and the verdict all run across the batch's
sizes. Its size, its bytes left, being confirmed and the default for `--within` go by the latest. The
last line under its verdict says how often the size changed.

## Reporting from a date

`tmp/main --since 2027-01-05 examples/*.log` leaves out each log's older lines. A log's **start** is its
first well-formed line that's dated DATE or later. Every line from there on counts, whatever its date,
and line numbers are still those of the whole file. The start is named under the site's heading:

    == examples/hilltop ==
    Since 2027-01-05, from line 8.

A log with no start is reported whole, and says so there. Skipped lines are named and counted wherever
they are, so the exit code is the same as without the option.

The top table, and the history's Current through, Bytes left and Backlog, always go by the whole log. A
batch is **carried over** the start if it's unconfirmed there, or a later line names it. The other earlier
batches are left out. If that's every batch, the site's part says `No usable line from there on mentions a
batch.` For a batch that's carried over:

- Its bytes sent, resent and discarded and its attempts are counted from the start.
- Its bytes awaiting an answer are those that await one in the whole log, and that their attempt sent from
  the start on.
- What's kept, what's progress, which bytes are resent and its verdict go by the whole log. The evidence
  for a verdict says how many earlier attempts it also counts.
- Its bytes that were kept before the start are among those "that the log doesn't show".

## The worklist

`tmp/main --worklist 2027-01-07 examples/*.log` says who is furthest behind and what to do, where that
DATE is today.

    Site                Days behind  Waiting on  Last progress  Next step
    examples/riverbend            4           6  2027-01-03     check the link, then batch 6
    examples/hilltop              3          42  2027-01-04     look at batch 42
    examples/lakeside             2          18  2027-01-06     wait about 3 days

Unknown days behind come first, and then the most days. Ties go to the backlog with more batches, and
then to the order given.

Only the lines that the history uses count. Taken in order, a date is believed unless it's after DATE,
before 2000, or earlier than the last believed one. A line's **day** is the date last believed, and lines
before any have no day. Every event still counts, whatever its date.

- **Days behind** run to DATE from the first line that names the waited-on batch or a higher one, or with
  no backlog, the newest batch. They're `unknown` if there's no such line, or it has no day.
- **Waiting on** is the backlog's lowest batch.
- **Last progress** is the day when that batch last made progress. It's `none` if it never has, and
  `unknown` if that line has no day.
- **Next step** is the first of these that applies, and names the lowest batch that fits. After it come
  the number of skipped lines, if any, and `(check its clock)` if a date wasn't believed.

| Next step | When |
|-|-|
| `call the site: silent for 9 days` | Its last line's day is more than 3 days before DATE |
| `look at batch 42` | That batch is STUCK, and the report would say to suspect it |
| `find batch 42` | That batch is in the backlog, but missing from the log |
| `check the link, then batch 42` | It's more than 3 days behind, and the waited-on batch made no progress on DATE or the 3 days before |
| `check the link` | Any batch is STUCK or "weak link, repeating" |
| `check the log` | Its days behind are unknown |
| `call the site: no new batch` | It has no backlog, and is more than 3 days behind |
| `none` | It has no backlog |
| `check the link` | It made no progress on DATE or the 6 days before |
| `wait about 5 days` | Otherwise. That's the backlog's bytes left, times 7, divided by the progress in those 7 days, rounded up |

## Limits

Damaged or joined logs can mislead it:
- A stray or cut line can name a low batch and hold a site back. `speed 12 kB/s` names batch 12, and
  `send 4`, cut from `send 42`, names batch 4.
- A batch's only line, cut in its size, can confirm it, as when `ack 42 900/9000` becomes `ack 42 900/900`.
- Logs that overlap count twice. A client that numbers its batches from 1 again is taken for the old one.

A verdict can only go by what the log shows:
- A sound batch on a weak link can be STUCK, and a bad one whose sends stop at different bytes can be
  "weak link, repeating".
- One new byte can clear STUCK.
- A connection that breaks before any send isn't an attempt.
- A log can't tell whether a rebuilt batch holds new data. So a batch that was really repaired shows no
  progress until it passes its old best, and may keep its old verdict until it gets farther or is
  confirmed.
- A batch that was sent whole, and grows by more than `--within` over the failures that are compared, may
  be "weak link, repeating" and not STUCK.
- A batch that's confirmed, resent and then dropped in every round is never STUCK or repeating.

Dates and days are only as good as the clinic's clock and its log:
- A clock that was reset shows in "Last heard".
- The worklist believes a wrong but plausible date, as from a clock that starts the log at 2000-01-01.
- A batch may be older than its first line, so a site may be more days behind than the worklist says.
- The worklist's wait leaves out batches that aren't yet logged.

`--since` has limits of its own:
- `--batch` says that no usable line mentions a batch that's left out. It also says that the log shows no
  attempt at a batch, if all of them came before the start.
- Dropped and discarded bytes may be from before the start.
- A clock that ran ahead makes the report start early, since one line that's dated DATE or later is enough.
- It still reads the whole log, and takes up to about twice the time and memory.

A million ordinary lines take under a second. But very many separate byte ranges in one batch are slow,
since the time can grow with the square of their number: 200,000 in descending order can take half a minute.

## The proofs and tests in full

The proofs start from each line as it was parsed, and stop at the numbers and verdicts that the
report is made from. They cover the runs that finish, and don't rule out a panic. For a report with
`--since`, only the last item is proved.

These rules are proved for any log:
- **Progress.** Only an acknowledgment adds to a site's progress, and only by the bytes that no earlier
  one of that batch covered, at any size. The history's latest row gains just those bytes, its earlier
  rows never change, and its rows add up to the site's progress.
- **Being current.** Every batch from the log's lowest to the one that a site is current through was
  acknowledged in full, and no later line that parses acknowledges less of it or gives it another size.
  The next batch isn't confirmed.
- **What a line changes.** Each parsed line is applied once. A send or an acknowledgment changes only
  its own batch, and a disconnect ends every open attempt. Neither a send nor a disconnect confirms a
  batch.
- **Rebuilds.** A rebuild leaves nothing kept, ends any open attempt, and keeps the batch's attempts,
  its progress and which bytes were sent. It adds nothing to the bytes that the server dropped. The
  batch is then confirmed only by an acknowledgment of all of its latest size.
- **Attempts.** A send begins one just when none is open, or when it repeats a byte of the open one. An
  attempt gets farther just when the server keeps more than it ever has, or it sends a new byte of a batch
  that hasn't been sent whole. An acknowledgment fails just one kind of attempt: the one that
  confirmed a batch of which it drops bytes.
- **STUCK.** A batch is stuck only if its last three finished attempts (or `--stuck-after`) all failed
  without getting farther. After such a run, an unconfirmed batch is STUCK or "weak link, repeating" as
  the table of verdicts says, unless an open attempt has got farther. Places count as the same if they're
  no more than `--within` apart. An attempt before that run may have got past where the batch is stuck.
- **Bytes.** A batch's sent and resent counts are exact. Its discarded bytes are its resent ones, plus
  each byte that was sent and is neither kept nor awaiting an answer, so they're never negative. A
  site's bytes left are the sum of what isn't kept, with nothing for a batch that's missing from the log.
- **Skipped lines.** A line that the parser refuses is put on the list of skipped lines. So is one that
  changes a nonempty batch's size without starting it again. If that batch was confirmed, it no longer
  is, and otherwise the line changes nothing.
- **The next step.** The worklist never says to wait while a batch in the backlog is STUCK, repeating or
  missing, and never says `none` for a site with a backlog. A site waits on its backlog's lowest batch.
- **Days behind.** The worklist believes just those of the history's dates that its rule allows. As a log
  is read, no line changes a site's days behind while it waits on the same batch. That a second run on a
  longer log gives the same days is only tested.
- **`--since`.** The start is the first line that parses and is dated DATE or later, if there is one. The
  skipped lines, and all that the top table is made from, are those of the usual report. If there's no
  start, or no line before it parses, nothing is left out.

These jobs are only tested:
- Splitting a log into lines, parsing each, and finding the batch that a skipped line names.
- That the lines are applied in order, and that one skipped for its size is still on the list at the end.
- How many bytes the server dropped, how often a batch's size changed, and on which line.
- Telling the attempt that confirmed a batch from one that only resent it.
- That a batch that was sent whole ends up STUCK or repeating, and that a suspected one stays suspected.
- The number of batches in the backlog, and which are missing from the log.
- Where the history's rows begin and end, their dates, and their Resent and Disconnects columns.
- "Slow" against "unfinished", the evidence for each verdict, whether a stuck batch is suspected, and
  which batch the overview names.
- The rest of the worklist: the count of days behind, the last progress, which step applies, the progress
  that a wait is estimated from, the note on the clock, and the order of the rows.
- The rest of `--since`: which batches are carried over, and the counts, evidence and history in a site's
  part of a report that leaves lines out.
- The options, the exit code, adding up a site's byte counts, and all printing, including that of the
  skipped lines.

On generated logs, the whole `--all` report is compared with that of a model that follows every byte.
Those logs have up to four batches of up to 200 bytes, with rebuilt batches, damaged lines, dates that
jump, `--within` and `--stuck-after`. The report with `--since` is compared too, and so is a site's row
of the worklist, for twelve DATEs. `--batch`, the shorter report, several sites and large numbers are
tested by examples. Other generated logs must give the same report with any mix of line ends, and just one
more line when `--since` starts on their first line or finds no start. Generated lines must read the same
with a T or a space before their time.
