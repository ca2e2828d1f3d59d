// The row that the model expects in a worklist, with no name and no alignment. It goes line by
// line, where the program goes by the rows of the history.
import time { Date }
import ./model { Model }
import ./model_report
import ./verdict { Rules }

data Line { day: Date?, age: Int?, is_doubted: Bool, batch: Int?, progress: Int }

fn dated_lines(site: Model, today: Date) -> List<Line> {
  var lines = List<Line>(), believed = List<Date>()
  for at, used in site.used {
    var is_doubted = false
    if used.is_dated and used.date is some(written) {
      date = Date.parse(written) else panic("a used line's date is valid")
      is_doubted = date > today or written < "2000" or believed.any(earlier => date < earlier)
      if not is_doubted { believed.push(date) }
    }

    lines.push(Line {
      day: believed.last(),
      age: believed.last().map(day => day.through(today).size - 1),
      is_doubted,
      batch: used.batch,
      progress: used.after.progress - (site.used.get(at - 1)?.after.progress else 0),
    })
  }

  lines
}

fn backlog(site: Model) -> List<Int> {
  newest = site.standing().newest else return []
  List
    .filled_by(newest + 1 - site.first_batch(), at => site.first_batch() + at)
    .filter(number => not site.standing().confirmed.has(number))
}

fn days_behind(site: Model, lines: [Line]) -> Int? {
  if backlog(site).first() is some(waited) {
    return lines.first_where(line => line.batch is some(named) and named >= waited)?.age
  }

  newest = try site.standing().newest
  lines.first_where(line => line.batch == newest)?.age
}

fn within_days(lines: [Line], days: Int) -> List<Line> {
  lines.filter(line => line.age is some(age) and age <= days)
}

fn next_step(site: Model, lines: [Line], rules: Rules) -> Text {
  if lines.last()?.age is some(age) and age > 3 { return "call the site: silent for {age} days" }

  waiting = backlog(site)
  for number in waiting {
    is_stuck = site.batches.get(number) is some(batch) and batch.verdict(rules) is :stuck
    if is_stuck and model_report.is_suspected(site, number, rules) {
      return "look at batch {number}"
    }
  }

  for number in waiting {
    if not site.batches.has(number) { return "find batch {number}" }
  }

  if days_behind(site, lines) is some(days)
      and days > 3
      and waiting.first() is some(number)
      and within_days(lines, 3).all(line => line.batch != number or line.progress == 0) {
    return "check the link, then batch {number}"
  }

  for _, batch in site.batches {
    if batch.verdict(rules) is :stuck | :repeating { return "check the link" }
  }

  behind = days_behind(site, lines) else return "check the log"
  if waiting.is_empty() {
    return if behind > 3 { "call the site: no new batch" } else { "none" }
  }

  weekly = within_days(lines, 6).sum(line => line.progress)
  if weekly == 0 { return "check the link" }
  wait = (site.standing().bytes_left * 7).ceil_div(weekly)
  "wait about {wait.with_noun("day").replace(",", "")}"
}

pub fn row(site: Model, rules: Rules, today: Date) -> Text {
  lines = dated_lines(site, today)
  var cells: List<Text> = [days_behind(site, lines).map(days => "{days}") else "unknown"]
  if backlog(site).first() is some(waited) {
    cells.push("{waited}")
    cells.push(match lines.last_where(line => line.batch == waited and line.progress > 0) {
      some(line) => line.day.map(day => "{day}") else "unknown"
      none => "none"
    })
  } else {
    cells.push("- -")
  }

  cells.push(next_step(site, lines, rules))
  if not site.skipped.is_empty() {
    cells.push("({site.skipped.size.with_noun("line")} skipped)")
  }

  if lines.any(line => line.is_doubted) { cells.push("(check its clock)") }
  cells.join(" ")
}
