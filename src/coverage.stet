// What a site's part of the report covers. That's the whole log, unless `--since` has cut it.
part of replay

pub data Coverage {
  first_batch: Int,  // It's past the newest if every batch is left out.
  disconnects: Int,
  batches: List<CoveredBatch>,
  history: read History,
}

// A batch's bytes and attempts in the lines that are covered.
pub data CoveredBatch {
  number: BatchNumber,
  size: Size,
  kept: Size,
  sent: Total,
  resent: Total,    // A byte is resent even if it was first sent before the start.
  unlogged: Total,  // These include the bytes that were kept before the start.
  awaiting: Size,
  discarded: Total,
  attempts: [Attempt],
}

// It leaves out nothing of the effort.
spec fn CoveredBatch.is_all_of(self, effort: Effort) -> Bool {
  (@size, @kept, @unlogged) == (effort.size, effort.kept, effort.unlogged)
    and (@sent, @resent) == (effort.sent(), effort.resent())
    and (@awaiting, @discarded) == (effort.awaiting(), effort.discarded())
    and @attempts == effort.attempts
}

pub fn Replay.coverage(self) -> Coverage {
  claim if @cut is none {
    (result.first_batch, result.disconnects) == (@site.first_batch(), @site.disconnects)
      and result.history == @history
      and result.batches.map(batch => batch.number) == @site.efforts.keys()
      and every batch in result.batches { batch.is_all_of(@site.efforts[batch.number]) }
  }

  if @cut is some(cut) { return cut.coverage(@site) }
  Coverage {
    first_batch: @site.first_batch(),
    disconnects: @site.disconnects,
    batches: @site.efforts.map((number, effort) => whole_batch(number, effort)),
    history: @history,
  }
}

// Returns none if the batch is left out, or no usable line mentions it.
pub fn Replay.covered_batch(self, number: BatchNumber) -> CoveredBatch? {
  claim if @cut is none {
    (result is none) == (not @site.efforts.has(number))
      and if result is some(batch) { batch.is_all_of(@site.efforts[number]) }
  }

  effort = try @site.efforts.get(number)
  cut = @cut else return whole_batch(number, effort)
  cut.batch(number, effort, try cut.later.efforts.get(number))
}

fn whole_batch(number: BatchNumber, effort: Effort) -> CoveredBatch {
  CoveredBatch {
    number,
    size: effort.size,
    kept: effort.kept,
    sent: effort.sent(),
    resent: effort.resent(),
    unlogged: effort.unlogged,
    awaiting: effort.awaiting(),
    discarded: effort.discarded(),
    attempts: effort.attempts,
  }
}

fn Cut.coverage(self, whole: Site) -> Coverage {
  // The site may have been waiting on a batch that's missing from the log, which isn't left out.
  waited_on = @earlier.first_gap()
  lowest_later = @later.efforts.keys().min()
  Coverage {
    first_batch: if lowest_later is some(lowest) { min(waited_on, lowest) } else { waited_on },
    disconnects: @later.disconnects,
    batches: @later.efforts.map((number, later) => @batch(number, whole.efforts[number], later)),
    history: @history,
  }
}

// Takes a batch's effort in the whole log, and its effort in the later lines.
fn Cut.batch(self, number: BatchNumber, whole: Effort, later: Effort) -> CoveredBatch {
  earlier = @earlier.efforts.get(number) else return whole_batch(number, whole)

  // The later lines can't tell when a send goes back over bytes from before the start, so they only
  // decide what awaits an answer if no attempt has begun since.
  has_new_attempt = whole.attempts.size > earlier.attempts.size
  awaiting = if has_new_attempt { whole.awaiting() } else { later.awaiting() }
  CoveredBatch {
    number,
    size: later.size,
    kept: later.kept,
    sent: later.sent(),
    resent: whole.resent() - earlier.resent(),
    unlogged: later.unlogged,
    awaiting,
    // Whatever isn't kept and doesn't await an answer was discarded.
    discarded: later.discarded() + later.awaiting() - awaiting,
    attempts: attempts_since(whole.attempts, earlier.attempts),
  }
}

// The attempts that sent anything from the start on, given the attempts as they stood there.
fn attempts_since(attempts: [Attempt], earlier: [Attempt]) -> [Attempt] {
  has_gone_on = earlier.last() is some(last) and attempts[earlier.size - 1].sent > last.sent
  attempts[earlier.size - Int(has_gone_on)..]
}
