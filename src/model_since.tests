// What the model expects `--since` to cover. It follows README.md and NOTES.md.
import ./model { Bulk, Model, ModelAttempt, ModelBatch, Step }

pub data Excerpt {
  start: Int,
  earlier: Model,  // The lines before the start.
  later: Model,    // The rest, going on from what was held and which attempts were open there.
}

// Returns none if the log has no start.
pub fn excerpt(bulk: Bulk, steps: [Step], since: Str) -> Excerpt? {
  var earlier = Model.new(bulk)
  for at, step in steps {
    if earlier.next_day is some(day) and day.label >= since and is_well_formed(step, earlier) {
      return split(earlier, steps[at..])
    }

    earlier.step(step)
  }

  none
}

// Whether the step writes a line, and the first that it writes parses.
fn is_well_formed(step: Step, site: Model) -> Bool {
  match step {
    :send(number, _, _) | :retry(number, _, _, _) | :scatter(number, _, _, _) =>
      site.sizes[number] > 0
    :ack(_, _) | :confirm(_) | :disconnect => true
    :resize(_, _) | :damaged(_, _) | :noise | :comment | :date(_) => false
  }
}

fn split(earlier: Model, steps: [Step]) -> Excerpt {
  var later = Model { sizes: earlier.sizes, lines: earlier.lines, next_day: earlier.next_day }
  for number, batch in earlier.batches {
    attempts = batch.attempts.filter(attempt => attempt.is_open)
    later.batches[number] = ModelBatch {
      size: batch.size,
      held: batch.held,
      seen: batch.held,
      attempts,
    }
  }

  for step in steps { later.step(step) }

  done = earlier.standing().confirmed
  later.batches.retain(
    (number, _) => not done.has(number) or later.used.any(line => line.batch == number)
  )

  Excerpt { start: earlier.lines.size + 1, earlier, later }
}

// The batch after the last that the site was current through at the start.
fn Excerpt.next_batch(self, whole: Model) -> Int {
  first = whole.first_batch()
  @earlier.standing().current_through(first).map(last => last + 1) else first
}

pub fn Excerpt.first_batch(self, whole: Model) -> Int {
  next = @next_batch(whole)
  min(next, @later.batches.keys().min() else next)
}

pub fn Excerpt.resent(self, whole: Model, number: Int) -> Int {
  whole.batches[number].resent - (@earlier.batches.get(number)?.resent else 0)
}

pub fn Excerpt.attempts(self, whole: Model, number: Int) -> List<ModelAttempt> {
  before = @earlier.batches.get(number)?.attempts else []
  whole.batches[number].attempts.filter(
    attempt => not before.any(was => was.line == attempt.line and was.bytes == attempt.bytes)
  )
}

// With no `--since`, everything is covered.
pub fn everything(whole: Model) -> Excerpt {
  Excerpt { start: 1, earlier: Model { sizes: whole.sizes }, later: whole }
}
