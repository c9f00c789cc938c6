// The warmth that the coming days are expected to add. It's only for dates and countdowns, and has
// no say in a field's stage.
import time { Date, Day, Month }
import ../share/crop { Crop }
import ./growth { Warmth, Weather }
import ./outlook { Outlook }
import ./state { State }

const years_of_history = 10
const max_counted_days = 365
const earliest_date = Date { year: 0, month: 1, day: 1 }

// ## Expected warmth

// The last ten times that this month and day came round before today, leaving out those with no
// temperature.
pub fn history_of(weather: Weather, today: Date, month: Month, day: Day) -> List<Date> {
  spec same_day = if (month, day) == (2, 29) { 28 } else { Int(day) }
  claim every past: Date {
    result.has(past)
      == (past.month == month
        and past.day == same_day
        and past < today
        and (past.year + 10, past.month, past.day) >= (today.year, today.month, today.day)
        and weather.row(past) is not none)
  }

  claim result.all_distinct(past => past.year)

  // Most years have no February 29, so it goes by the day before.
  usual_day = if month == 2 and day == 29 { 28 } else { day }
  has_come = (month, usual_day) < (today.month, today.day)
  last_year = if has_come { today.year } else { today.year - 1 }
  var history = List<Date>()
  for years_back in 0..years_of_history {
    invariant history.all_distinct(past => past.year)
    invariant every past: Date {
      history.has(past)
        == (past.month == month
          and past.day == usual_day
          and last_year - years_back < past.year <= last_year
          and weather.row(past) is not none)
    }

    past = Date.of(last_year - years_back, month, usual_day) else continue
    if weather.has(past) { history.push(past) }
  }

  history
}

// The days of the last two weeks that have a temperature. Today is one of the fourteen.
fn recent_days(weather: Weather, today: Date) -> List<Date> {
  claim every day: Date {
    result.has(day) == (0 <= time.days_between(day, today) < 14 and weather.row(day) is not none)
  }

  claim every i in 1..result.size { result[i - 1] < result[i] }

  (today.plus_days(-13) else earliest_date).through(today).filter(day => weather.has(day))
}

// The average warmth of those days, or 0 if there are none.
fn recent_pace(crop: Crop, weather: Weather, today: Date) -> Warmth {
  spec count = recent_days(weather, today).size
  spec total = recent_days(weather, today).sum(day => growth.warmth_on(crop, weather, day))
  claim result >= 0 and if count == 0 { result == 0 }

  // It's rounded to the nearest hundredth, and up from halfway.
  claim if count > 0 { -count < 2 * (result.units * count - total.units) <= count }

  known = recent_days(weather, today)
  if known.is_empty() { return 0 }
  known.sum(day => growth.warmth_on(crop, weather, day)).div(known.size, :half_up)
}

pub data Expected { warmth: Warmth, has_history: Bool } where warmth >= 0

// The average warmth of a day's history, or else the recent pace.
fn expected_on(crop: Crop, weather: Weather, today: Date, month: Month, day: Day) -> Expected {
  spec count = history_of(weather, today, month, day).size
  spec sum =
    history_of(weather, today, month, day).sum(past => growth.warmth_on(crop, weather, past))
  claim result.has_history == (count > 0)
  claim if count == 0 { result.warmth == recent_pace(crop, weather, today) }

  // It's rounded to the nearest hundredth, and up from halfway.
  claim if count > 0 {
    -count < 2 * (result.warmth.units * count - sum.units) <= count
  }

  history = history_of(weather, today, month, day)
  if history.is_empty() {
    return Expected { warmth: recent_pace(crop, weather, today), has_history: false }
  }

  total = history.sum(past => growth.warmth_on(crop, weather, past))
  Expected { warmth: total.div(history.size, :half_up), has_history: true }
}

// ## The days that are counted for a field

// The first 365 days from today on that come after `since` and have no temperature. A later day can
// only have one if today has moved back, and it's then already in the field's warmth.
fn counted_days(weather: Weather, since: Date, today: Date) -> List<Date> {
  claim result.size <= 365 and are_in_order(result)
  claim every date: Date {
    result.has(date)
      == (could_count(weather, since, today, date) and (result.size < 365 or date <= result[364]))
  }

  last_entered = weather.all().reversed().limit(1).keys().first() else today
  var days = List<Date>()
  proof nothing_is_between(since)
  var day = max(today, since.plus_days(1) else return [])
  while days.size < max_counted_days {
    invariant days.size <= 365 and are_in_order(days) and today <= day and since < day
    invariant every date: Date {
      days.has(date) == (could_count(weather, since, today, date) and date < day)
    }

    invariant if days.size == 365 {
      every date: Date { (date < day) == (date <= days[364]) }
    }

    if day > last_entered or not weather.has(day) { days.push(day) }
    proof nothing_is_between(day)
    day = day.plus_days(1) else break
  }

  days
}

proof fn nothing_is_between(day: Date) {
  claim every date: Date {
    (day < date) == (day.plus_days(1) is some(next) and next <= date)
  }
}

spec fn could_count(weather: Weather, since: Date, today: Date, day: Date) -> Bool {
  today <= day and since < day and weather.row(day) is none
}

spec fn are_in_order(days: [Date]) -> Bool {
  every later in 0..days.size {
    every earlier in 0..later { days[earlier] < days[later] }
  }
}

pub data ComingDay { day: Date, expected: Expected }

// What's expected of each of those days. `Almanac.coming_days` gives the same, and faster.
pub spec fn coming_days(crop: Crop, weather: Weather, since: Date, today: Date) -> [ComingDay] {
  counted_days(weather, since, today)
    .map(day => ComingDay { day, expected: expected_on(crop, weather, today, day.month, day.day) })
}

// Remembers each crop's expected year for the length of a query, since a farmer can have 2,000
// fields of it. A year is a list of months, each with room for 31 days.
pub type Almanac { years: Map<Text, List<List<Expected>>> = Map() }

pub fn Almanac.new() -> Almanac { Almanac {} }

// Whether all that it remembers is right, by the saved crops and the saved weather.
pub spec fn Almanac.is_up_to_date(self, db: State, today: Date) -> Bool {
  every crop_id, year in @years {
    db.crops.row(crop_id) is some(saved) and is_year_of(year, saved.crop, db.temperatures, today)
  }
}

spec fn is_year_of(year: [List<Expected>], crop: Crop, weather: Weather, today: Date) -> Bool {
  year.size == 12 and every month, days in year {
    days.size == 31
      and every day, it in days { it == expected_on(crop, weather, today, month + 1, day + 1) }
  }
}

fn expected_year(crop: Crop, weather: Weather, today: Date) -> List<List<Expected>> {
  claim is_year_of(result, crop, weather, today)

  List.filled_by(12, month => {
    List.filled_by(31, day => expected_on(crop, weather, today, month + 1, day + 1))
  })
}

// A harvested field has none.
pub fn Almanac.coming_days(edit self, db: State, outlook: Outlook, today: Date) -> List<ComingDay> {
  proved require @is_up_to_date(db, today) and outlook.is_up_to_date(db, today)
  claim @is_up_to_date(db, today)
  claim if outlook.status is :harvested {
    result.is_empty()
  } else {
    result == coming_days(outlook.crop, db.temperatures, outlook.estimate.since, today)
  }

  if outlook.status is :harvested { return [] }
  crop_id = outlook.field.crop_id
  if not @years.has(crop_id) {
    @years[crop_id] = expected_year(outlook.crop, db.temperatures, today)
  }

  year = @years.get(crop_id) else panic("it was just added")
  counted_days(db.temperatures, outlook.estimate.since, today)
    .map(day => ComingDay { day, expected: year[day.month - 1][day.day - 1] })
}
