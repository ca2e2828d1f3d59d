import time { Date }
import ./replay { Replay }

// Replays a log whose lines end in semicolons.
pub fn replay_of(lines: Str) -> Replay {
  var reader = replay.Reader.new()
  for line in lines.split(';') { reader.add_line(line) }
  result = reader.replay("clinic")
  expect result.skipped.is_empty()
  result
}

pub fn date_of(text: Str) -> Date { Date.parse(text) else panic("a test's date is valid") }
