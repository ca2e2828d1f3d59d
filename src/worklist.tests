import ./helpers { date_of, replay_of }

const today = date_of("2027-01-07")

// The worklist's rows for these logs, with no names and no alignment.
fn rows_of(logs: [Str]) -> List<Text> {
  printed = render(logs.map(lines => replay_of(lines)), today)
  printed.lines()[1..].map(line => line.words().list()[1..].join(" "))
}

test "unknown days behind come first, then the most days, the most batches and the order given" {
  rows = rows_of([
    "2027-01-07 ack 1 0/9; ack 9 0/9",
    "2027-01-06 ack 3 0/9",
    "2027-01-06 ack 2 0/900",
    "2027-01-06 ack 4 0/1; ack 5 0/1",
    "ack 6 0/9",
    "ack 7 0/9; ack 8 0/9",
  ])

  expect rows.map(each => "{each.words().list()[1]}") == ["7", "6", "4", "3", "2", "1"]
}

test "the last progress is that of the batch that's waited on" {
  (lines, expected) = each(
    ("2027-01-05 ack 1 9/9; 2027-01-06 ack 2 9/9; 2027-01-07 ack 2 9/9", "1 - -"),
    ("2027-01-05 ack 1 0/9; ack 2 9/9", "2 1 none"),
    (
      "2027-01-04 ack 1 3/9; 2027-01-05 ack 1 4/9; 2027-01-06 ack 1 4/9; ack 2 9/9",
      "3 1 2027-01-05",
    ),
    ("ack 1 3/9; 2027-01-05 disconnect", "unknown 1 unknown"),
  )

  expect rows_of([lines])[0].starts_with(expected)
}
