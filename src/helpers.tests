// Helpers that the tests of several modules share.
import time { Date }
import ./model { Within }
import ./replay { Reader, Replay }
import ./verdict { Rules }

pub fn reader_of(lines: [Text]) -> Reader {
  var reader = Reader.new()
  for line in lines { reader.add_line(line) }
  reader
}

// Replays a log whose lines end in semicolons.
pub fn replay_of(lines: Str) -> Replay {
  result = reader_of(lines.split(';').map(line => "{line}")).replay("clinic")
  expect result.skipped.is_empty()
  result
}

pub fn date_of(text: Str) -> Date { Date.parse(text) else panic("a test's date is valid") }

// A report's lines, without the spaces that line them up.
pub fn squeezed_lines(report: Str) -> List<Text> {
  report.lines().map(line => line.words().list().join(" "))
}

// The rules that a generated test draws. They're small, so that short logs reach every verdict.
pub data DrawnRules { is_strict: Bool, within: Within? }

pub fn DrawnRules.rules(self) -> Rules {
  Rules { stuck_after: if @is_strict { 2 } else { 3 }, within: @within }
}

// The same rules on a command line, which leaves out the defaults.
pub fn DrawnRules.options(self) -> Text {
  var options = ""
  if @is_strict { options += " --stuck-after 2" }
  if @within is some(bytes) { options += " --within {bytes}" }
  options
}

// One attempt at batch 1, which has 1,000 bytes. It sends from byte 0 to `last`, and gets no
// answer.
pub fn failure_at(last: Int) -> Text { "2027-01-07 send 1 0-{last}/1000\ndisconnect\n" }

pub const confirmed_and_dropped = """
  2027-01-07 send 1 0-999/1000
  ack 1 1000/1000
  disconnect
  ack 1 0/1000

  """
