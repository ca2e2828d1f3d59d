# Notes

## Open questions
- **What do the real logs look like?** The spec gives no format, so README.md defines one, with just
  sends, acknowledgments and disconnects. It supposes that a byte range names its batch's size, as
  HTTP's Content-Range does, and that an acknowledgment says how much of the batch's start the server
  has stored. Dates are optional.
- **Are batches numbered without gaps, and what about those before the log?** A number that the log
  skips counts as an unconfirmed batch. Batches below the log's lowest number are left out, and the
  report says where the log starts. Batches above its highest can't be seen, so the real backlog may
  be larger.
- **Is a byte progress if it was lost, sent again and then kept?** It counts once, when the server
  first acknowledges it. Sending it again adds nothing, and neither does a second acknowledgment.
- **How many attempts are "repeated", and how near is "the same place"?** Three, and within 1% of the
  batch's size but no more than 65,536 bytes. Both are guesses, so both have an option.

## Rules that must always hold
1. Resent bytes never count as progress.
2. A site is current only through its last batch with no unconfirmed batch before it.
3. A batch is called stuck only after repeated attempts fail without getting any farther.
4. A batch that keeps failing at the same place is called stuck, and one that fails at different
   places isn't.
5. Only the server's latest word says what it has kept. Sending a batch never confirms it.
6. Every byte that was sent is accounted for: it's kept, discarded or still awaiting an answer.
7. A line that can't be used is never passed over in silence.
