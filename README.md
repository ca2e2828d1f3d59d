# syncs

Reads clinics' transfer logs, and shows how current each site really is. It joins a batch's attempts
into one effort, counts what was kept, resent and discarded, and tells a weak link from a batch that
always fails at the same place.

    stet build                 # writes tmp/main
    tmp/main examples/*.log

The report begins with a row for each site. Below that, each site has its byte counts, the evidence
for each verdict, and its backlog history.

    Site                Current through  Newest  Backlog  Last heard  Status
    examples/hilltop                 41      44  1 batch  2027-01-06  batch 42: STUCK
    examples/lakeside                17      18  1 batch  2027-01-06  batch 18: weak link, slow
    examples/riverbend                5       6  1 batch  2027-01-06  batch 6: weak link, repeating

| Option | What it does |
|-|-|
| `--batch N` | Lists each attempt at batch N, as in `tmp/main --batch 42 examples/hilltop.log` |
| `--all` | Lists confirmed batches too, and the whole history and not just its last 14 rows |
| `--stuck-after N` | How many failures with no advance make a batch stuck (3) |
| `--within BYTES` | How far apart two failures at "the same place" may be (1% of the batch, up to 65,536) |

It exits with 0, or with 1 if it skipped a line that it couldn't use, 2 for a wrong option or a log
that can't be read, and 3 if the report couldn't be written. Each skipped line is named on standard
error.

## The log

Each file is one site's, and `-` is standard input. To join a site's rotated logs, pipe them in,
oldest first. A line may begin with a date or a timestamp, and `#` starts a comment.

    2027-01-04T08:00:00Z send 42 0-32767/90000  # batch 42 has 90000 bytes, and 0 to 32767 were sent
    2027-01-04T08:00:09Z ack 42 16384/90000     # the server has durably stored its first 16384
    disconnect

## What the words mean

- **Kept** is what the server last acknowledged. A batch is **confirmed** while that's all of it.
- **Progress** counts a byte once, the first time that the server keeps it.
- **Resent** bytes had been sent or acknowledged before. **Discarded** bytes were sent for nothing:
  lost on the way, duplicates, or dropped by the server after it acknowledged them.
- An **attempt** fails at a disconnect, or when the client goes back over bytes that it sent in that
  attempt. It **gets farther** if it sends a new byte, or the server keeps more than it ever has.
- The **backlog** is the unconfirmed batches from the log's lowest number to its highest.

| Verdict | When |
|-|-|
| STUCK | At least three attempts in a row have failed without getting farther. Of the last twelve of them, three or more stopped at the same place, and none got past it |
| weak link, repeating | The same, but they stopped at different places |
| weak link, slow | It has failed, but at least two attempts got farther, and it isn't one of the above |
| unfinished | It's too early to say |

## What's proved, and what's tested

Proved, for any sends and acknowledgments:
- A send never adds to a batch's progress or to what's kept, and its resent count is exact. Sending
  only old bytes never counts as getting farther. A batch's progress is its highest acknowledgment.
- Every batch from the log's first to the one that a site is current through is wholly kept, and the
  next one isn't. The bytes in its backlog are the sum of what isn't kept.
- A batch is stuck only if its last three finished attempts (or `--stuck-after`) all failed without
  getting farther. An unconfirmed batch is stuck if it has had that many attempts or more since it
  last got farther, and every one of them failed at exactly the same place.

Only tested: reading the log, finding its first batch, passing each line to its batch, where attempts
begin and end, discarded bytes, the tolerance for "the same place", the other verdicts, the
history, and the printed report. Most of the counts and the verdicts are compared with a model that follows every byte.
