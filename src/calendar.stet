// Gives a site's history the days that can be believed, since clinics' clocks go wrong. All the
// lines of a period have one date, so they have one day too.
import time { Date }
import ./effort { Total }
import ./history { History, Period }

const first_believable_year = 2000

pub type Calendar {
  pub readonly today: Date,
  pub readonly past: read History,
  days: List<Date?>,  // For each period, the date that was last believed.
}
  claim @days.size == @past.periods.size
  claim every at, day in @days { day == believed_day(@past.periods, at, @today) }

spec fn believed_day(periods: [Period], at: Int, today: Date) -> Date? {
  claim if result is some(day) { day.year >= 2000 and day <= today }

  period = try periods.get(at)
  before = believed_day(periods, at - 1, today)
  date = period.date else return before
  is_wrong = date > today or date.year < 2000 or (before is some(last) and date < last)
  if is_wrong { before } else { date }
}

pub fn Calendar.new(past: History, today: Date) -> Calendar {
  claim result.today == today and result.past == past

  var days = List<Date?>(), believed: Date? = none
  for at, period in past.periods {
    invariant days.size == at and believed == believed_day(past.periods, at - 1, today)

    if period.date is some(date) and is_believable(date, believed, today) { believed = date }
    days.push(believed)
  }

  Calendar { today, past, days }
}

fn is_believable(date: Date, last_believed: Date?, today: Date) -> Bool {
  if last_believed is some(last) and date < last { return false }
  date.year >= first_believable_year and date <= today
}

pub fn Calendar.has_wrong_date(self) -> Bool {
  any at, period in @past.periods { period.date != @days[at] }
}

pub fn Calendar.days_since(self, day: Date) -> Int { @today.day_number() - day.day_number() }

pub fn Calendar.last_day(self) -> Date? { try @days.last() }

pub fn Calendar.day_of_line(self, line: Size) -> Date? {
  @days[@past.periods.partition_point(period => period.last_line < line)]
}

// The day of the first line that names this batch or a higher one.
pub fn Calendar.day_reaching(self, batch: Int) -> Date? {
  claim every at, period in @past.periods {
    if period.has_reached(batch)
        and every before in @past.periods[..at] { not before.has_reached(batch) } {
      result == believed_day(@past.periods, at, @today)
    }
  }

  first =
    @past.periods.find_where(period => period.newest_batch is some(newest) and newest >= batch)
  @days[try first]
}

pub proof fn day_reaching_is_kept(earlier: History, later: History, today: Date, batch: Int) {
  require later.continues(earlier)
  require earlier.periods.last() is some(last) and last.has_reached(batch)

  claim Calendar.new(later, today).day_reaching(batch)
    == Calendar.new(earlier, today).day_reaching(batch)

  prove every at in 0..earlier.periods.size {
    believed_day(later.periods, at, today) == believed_day(earlier.periods, at, today)
  }
}

// The site's progress in the last `day_count` days, of which today is one.
pub fn Calendar.recent_progress(self, day_count: Int) -> Total {
  start = @days.find_where(each => each is some(day) and @days_since(day) < day_count) else return 0
  @past.counts_in(start, @days.size - 1).progress
}
