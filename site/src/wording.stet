// Phrases that several screens use.
import locale
import time { Date }
import ../../src/outlook { Countdown }

pub fn short_date(day: Date) -> Text { locale.date(day, :month_and_day) }

// Two weeks' weather says little about what's further off than this.
const furthest_forecast = 30

// As in "about 3 days". If there's no telling how many days it will take, this gives the warmth.
pub fn how_long(countdown: Countdown) -> Text {
  if countdown.days is some(days) and days <= furthest_forecast {
    return "about {days.with_noun("day", "days")}"
  }

  countdown.warmth.with_noun("degree day", "degree days")
}

// Joins days that follow one another, as in "Feb 3, Feb 10 to Feb 12".
pub fn list_of_days(days: [Date]) -> Text {
  var runs = List<(Date, Date)>()
  for day in days {
    if runs.last() is some((_, last)) and time.days_between(last, day) == 1 {
      runs[runs.size - 1].1 = day
    } else {
      runs.push((day, day))
    }
  }

  runs
    .map(((first, last)) => {
      if first == last { short_date(first) } else { "{short_date(first)} to {short_date(last)}" }
    })
    .join(", ")
}
