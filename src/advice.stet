// Decides how far behind a site is, and what a volunteer should do about it.
import time { Date }
import ./calendar { Calendar }
import ./effort { Total }
import ./log { BatchNumber }
import ./replay { Replay }
import ./site { Site }
import ./suspicion
import ./verdict { Rules }

// A site may be silent, behind or without progress for this many days before it needs help.
const grace_days = 3

// A wait is estimated from the progress in this many days.
const pace_days = 7

pub type NextStep =
  | call_silent(days: Int)
  | look_at(batch: Int)
  | find(batch: Int)
  | check_link_then(batch: Int)
  | check_link
  | check_log
  | call_no_new_batch
  | nothing
  | wait(days: Total)

pub fn days_behind(state: Site, days: Calendar) -> Int? {
  batch = state.waiting_on() else try state.newest_batch
  days.days_since(try days.day_reaching(batch))
}

// While a site waits on the same batch, later lines don't change how many days behind it is.
// Replay.record claims that every line continues the history.
pub proof fn days_behind_are_kept(earlier: Replay, later: Replay, today: Date) {
  require later.history.continues(earlier.history)
  require earlier.site.waiting_on() is not none
  require later.site.waiting_on() == earlier.site.waiting_on()

  claim days_behind(later.site, Calendar.new(later.history, today))
    == days_behind(earlier.site, Calendar.new(earlier.history, today))

  if earlier.site.waiting_on() is some(batch) {
    calendar.day_reaching_is_kept(earlier.history, later.history, today, batch)
  }
}

pub fn next_step(state: Site, days: Calendar, rules: Rules) -> NextStep {
  // Nobody is told to wait for a batch that's missing or getting nowhere, or to ignore a backlog.
  claim every batch: BatchNumber {
    if result is :wait(_) and state.has_in_backlog(batch) {
      state.efforts.get(batch) is some(effort)
        and verdict.judge(effort, rules) is :slow | :unfinished
    }
  }

  claim every batch: Int {
    if state.has_in_backlog(batch) { result is not :nothing }
  }

  if days.last_day() is some(last) and days.days_since(last) > grace_days {
    return :call_silent(days.days_since(last))
  }

  if suspicion.lowest_suspect(state, rules) is some(batch) { return :look_at(batch) }
  if state.missing_batches().first() is some((batch, _)) { return :find(batch) }

  behind = days_behind(state, days)
  is_late = behind is some(count) and count > grace_days
  if is_late and state.waiting_on() is some(batch) and not is_moving(state, days, batch) {
    return :check_link_then(batch)
  }

  if state.efforts.any((_, effort) => verdict.judge(effort, rules) is :stuck | :repeating) {
    return :check_link
  }

  if behind is none { return :check_log }
  if state.waiting_on() is none {
    return if is_late { :call_no_new_batch } else { :nothing }
  }

  estimate_wait(state.backlog().bytes, days.recent_progress(pace_days))
}

fn is_moving(state: Site, days: Calendar, batch: Int) -> Bool {
  state.last_progress_line(batch) is some(line)
    and days.day_of_line(line) is some(day)
    and days.days_since(day) <= grace_days
}

fn estimate_wait(bytes_left: Total, recent_progress: Total) -> NextStep {
  // It's the fewest whole days that would clear the bytes, at the pace of the last week.
  claim if bytes_left >= 0 and recent_progress > 0 {
    result is :wait(days)
      and (days - 1) * recent_progress < bytes_left * 7 <= days * recent_progress
  }

  if recent_progress == 0 { return :check_link }
  :wait((bytes_left * pace_days + recent_progress - 1) / recent_progress)
}
