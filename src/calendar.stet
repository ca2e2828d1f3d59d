// Gives a site's history the days that can be believed, since clinics' clocks go wrong. All the
// lines of a period have one date, so they have one day too.
import time { Date }
import ./effort { Total }
import ./history { History, Period }

const first_believable_year = 2000

pub type Calendar {
  today: Date,
  periods: [Period],
  days: List<Date?>,  // For each period, the date that was last believed.
}

pub fn Calendar.new(past: History, today: Date) -> Calendar {
  var days = List<Date?>(), believed: Date? = none
  for period in past.periods {
    if period.date is some(date) and is_believable(date, believed, today) { believed = date }
    days.push(believed)
  }

  Calendar { today, periods: past.periods, days }
}

fn is_believable(date: Date, last_believed: Date?, today: Date) -> Bool {
  if last_believed is some(last) and date < last { return false }
  date.year >= first_believable_year and date <= today
}

pub fn Calendar.has_wrong_date(self) -> Bool {
  any at, period in @periods { period.date != @days[at] }
}

pub fn Calendar.days_since(self, day: Date) -> Int { @today.day_number() - day.day_number() }

pub fn Calendar.last_day(self) -> Date? { try @days.last() }

pub fn Calendar.day_of_line(self, line: Size) -> Date? {
  @days[@periods.partition_point(period => period.last_line < line)]
}

// The day of the first line that names this batch or a higher one.
pub fn Calendar.day_reaching(self, batch: Int) -> Date? {
  @days[try @periods.find_where(period => period.newest_batch is some(newest) and newest >= batch)]
}

// The site's progress in the last `day_count` days, of which today is one.
pub fn Calendar.recent_progress(self, day_count: Int) -> Total {
  start = @days.find_where(each => each is some(day) and @days_since(day) < day_count) else return 0
  @periods[@periods.size - 1].progress - (@periods.get(start - 1)?.progress else 0)
}
