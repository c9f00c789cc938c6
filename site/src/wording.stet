// Phrases that several screens use.
import locale
import time { Date }
import ../../src/outlook { Countdown, ExpectedDate }

// A field can be on the board for years, so only this year's days go without theirs.
pub fn short_date(day: Date, today: Date) -> Text {
  locale.date(day, if day.year == today.year { :month_and_day } else { :medium })
}

pub const pace_mark = "at the recent pace"

// As in "around Mar 9".
pub fn around_day(day: Date, today: Date) -> Text { "around {short_date(day, today)}" }

// When a tip is expected, as in "Due around Mar 9", with its mark if it needs one.
pub fn due_around(date: ExpectedDate, today: Date) -> Text {
  mark = if date.is_at_recent_pace { ", {pace_mark}" } else { "" }
  "Due {around_day(date.day, today)}{mark}"
}

// As in "about 3 days". What's further off is less certain, so that's given in weeks, and then only
// in warmth.
pub fn how_long(countdown: Countdown) -> Text {
  match countdown.days {
    some(days) if days <= 21 => "about {days.with_noun("day", "days")}"
    some(days) if days <= 84 => "about {(days + 3) / 7} weeks"
    else => countdown.warmth.with_noun("degree day", "degree days")
  }
}

expect how_long(Countdown { warmth: 420, days: 21 }) == "about 21 days"
expect how_long(Countdown { warmth: 500, days: 25 }) == "about 4 weeks"
expect how_long(Countdown { warmth: 1_700, days: 85 }) == "1,700 degree days"

// Joins days that follow one another, as in "Feb 3, Feb 10 to Feb 12".
pub fn list_of_days(days: [Date], today: Date) -> Text {
  var runs = List<(Date, Date)>()
  for day in days {
    if runs.last() is some((_, last)) and time.days_between(last, day) == 1 {
      runs[runs.size - 1].1 = day
    } else {
      runs.push((day, day))
    }
  }

  runs
    .map(((first, last)) => {
      start = short_date(first, today)
      if first == last { start } else { "{start} to {short_date(last, today)}" }
    })
    .join(", ")
}
