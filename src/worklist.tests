import ./helpers { DrawnRules, date_of, reader_of, replay_of, squeezed_lines }
import ./model { Bulk, Day, Kept, Model, Step }
import ./model_worklist

const today = date_of("2027-01-07")

// The worklist's rows for these logs, with no names and no alignment.
fn rows_of(logs: [Str]) -> List<Text> {
  printed = render(logs.map(lines => replay_of(lines)), Rules {}, today)
  squeezed_lines(printed)[1..].map(line => "{line.trim_prefix("clinic ")}")
}

test "unknown days behind come first, then the most days, the most batches and the order given" {
  rows = rows_of([
    "2027-01-07 ack 1 0/9; ack 9 0/9",
    "2027-01-06 ack 3 0/9",
    "2027-01-06 ack 2 0/900",
    "2027-01-06 ack 4 0/1; ack 5 0/1",
    "ack 6 0/9",
    "ack 7 0/9; ack 8 0/9",
  ])

  expect rows.map(each => "{each.words().list()[1]}") == ["7", "6", "4", "3", "2", "1"]
}

test "the last progress is that of the batch that's waited on" {
  (lines, expected) = each(
    ("2027-01-05 ack 1 9/9; 2027-01-06 ack 2 9/9; 2027-01-07 ack 2 9/9", "1 - -"),
    ("2027-01-05 ack 1 0/9; ack 2 9/9", "2 1 none"),
    (
      "2027-01-04 ack 1 3/9; 2027-01-05 ack 1 4/9; 2027-01-06 ack 1 4/9; ack 2 9/9",
      "3 1 2027-01-05",
    ),
    ("ack 1 3/9; 2027-01-05 disconnect", "unknown 1 unknown"),
  )

  expect rows_of([lines])[0].starts_with(expected)
}

test "counts of days have no commas" {
  expect rows_of(["2000-01-01 ack 1 9/9", "2027-01-07 ack 1 1/1001"])
    == ["9868 - - call the site: silent for 9868 days", "0 1 2027-01-07 wait about 7000 days"]
}

test "the batch to look at is the lowest that's suspected, and needn't be the one waited on" {
  link_down = "send 1 0-4/9; disconnect;".repeat(4)
  link_up =
    List.filled_by(4, at => "send 3 0-4/9; send 2 0-4/9; ack 4 {at}/9; disconnect;").join("")
  expect rows_of(["2027-01-01 {link_down} 2027-01-07 {link_up}"]) == ["6 1 none look at batch 2"]
}

test "a moving site isn't told to wait if a later batch is stuck, repeating or missing" {
  (later, step) = each(
    ("send 2 0-4/9; disconnect;".repeat(4), "check the link"),
    ([8, 2, 6, 4].map(last => "send 2 0-{last}/9; disconnect;").join(""), "check the link"),
    ("ack 5 9/9; ack 3 9/9", "find batch 2"),
  )

  expect rows_of(["2027-01-07 ack 1 5/9; {later}"]) == ["0 1 2027-01-07 {step}"]
}

// Some logs begin with a date and progress on batch 0, or else few sites would be told to wait.
table Opening | has_date: Bool | has_batch: Bool {
  bare        | false          | false
  dated       | true           | false
  with_batch  | true           | true
}

test "a worklist agrees with the model after every step, on each of twelve days" (
  opening: Opening,
  steps: List<(Day?, Step)>,
  bulk: Bulk,
  drawn: DrawnRules,
) {
  var expected = Model.new(bulk)
  if opening.has_date { expected.step(:date(:monday)) }
  if opening.has_batch { expected.step(:ack(0, 1)) }
  for (day, step) in steps {
    if day is some(given) { expected.step(:date(given)) }
    expected.step(step)
    compare(expected, drawn.rules())
  }
}

// A site that takes its batches in order gets the last of the next steps, which others seldom
// reach.
test "an orderly site's worklist agrees with the model" (answers: List<(Day?, Kept)>, bulk: Bulk) {
  var expected = Model.new(bulk), batch = 0
  for (day, kept) in answers {
    if day is some(given) { expected.step(:date(given)) }
    expected.step(:ack(batch, kept))
    if expected.batches[batch].is_confirmed() and batch < 3 { batch += 1 }
    compare(expected, Rules {})
  }
}

test "a longer log never has a site fewer days behind on the same batch" (
  steps: List<(Day?, Step)>,
  bulk: Bulk,
) {
  var written = Model.new(bulk), first_answers = Map<Int, Int?>()
  for (day, step) in steps {
    if day is some(given) { written.step(:date(given)) }
    written.step(step)
    replayed = reader_of(written.lines).replay("clinic")
    batch = replayed.site.waiting_on() else continue
    behind = days_behind(replayed.site, Calendar.new(replayed.history, today))
    expect first_answers.get_or_insert(batch, behind) == behind
  }
}

fn compare(expected: Model, rules: Rules) {
  replays = [reader_of(expected.lines).replay("clinic")]
  for date in date_of("2027-01-04").through(date_of("2027-01-15")) {
    printed = squeezed_lines(render(replays, rules, date))[1]
    expect printed == "clinic {model_worklist.row(expected, rules, date)}"
  }
}
