// The warmth that the coming days are expected to add. It's only for dates and countdowns, and has
// no say in a field's stage.
import time { Date, Day, Month }
import ../share/crop { Crop }
import ./growth { Warmth, Weather }
import ./outlook { Outlook }
import ./state { State }

const years_of_history = 10
const max_counted_days = 365

// ## Expected warmth

// The last ten times that this month and day came round before today, leaving out those with no
// temperature.
pub fn history_of(weather: Weather, today: Date, month: Month, day: Day) -> List<Date> {
  // Most years have no February 29, so it goes by the day before.
  usual_day = if month == 2 and day == 29 { 28 } else { day }
  has_come = (month, usual_day) < (today.month, today.day)
  last_year = if has_come { today.year } else { today.year - 1 }
  List
    .filled_by(years_of_history, years_back => last_year - years_back)
    .filter_map(year => Date.of(year, month, usual_day))
    .filter(past => weather.has(past))
}

pub data Expected { warmth: Warmth, has_history: Bool } where warmth >= 0

// The average warmth of a day's history, or else the recent pace.
fn expected_on(crop: Crop, weather: Weather, today: Date, month: Month, day: Day) -> Expected {
  history = history_of(weather, today, month, day)
  if history.is_empty() {
    return Expected { warmth: outlook.recent_pace(crop, weather, today), has_history: false }
  }

  total = history.sum(past => growth.warmth_on(crop, weather, past))
  Expected { warmth: total.div(history.size, :half_up), has_history: true }
}

// ## The days that are counted for a field

// The first 365 days from today on that come after `since` and have no temperature. A later day can
// only have one if today has moved back, and it's then already in the field's warmth.
fn counted_days(weather: Weather, since: Date, today: Date) -> List<Date> {
  last_entered = weather.all().reversed().limit(1).keys().first() else today
  var days = List<Date>()
  var day = max(today, since.plus_days(1) else return [])
  while days.size < max_counted_days {
    if day > last_entered or not weather.has(day) { days.push(day) }
    day = day.plus_days(1) else break
  }

  days
}

pub data ComingDay { day: Date, expected: Expected }

// What's expected of each of those days. `Almanac.coming_days` gives the same, and faster.
pub spec fn coming_days(crop: Crop, weather: Weather, since: Date, today: Date) -> [ComingDay] {
  counted_days(weather, since, today)
    .map(day => ComingDay { day, expected: expected_on(crop, weather, today, day.month, day.day) })
}

// Remembers each crop's expected year for the length of a query, since a farmer can have 2,000
// fields of it. A year is a list of months, each with room for 31 days.
pub type Almanac { years: Map<Text, List<List<Expected>>> = Map() }

pub fn Almanac.new() -> Almanac { Almanac {} }

fn expected_year(crop: Crop, weather: Weather, today: Date) -> List<List<Expected>> {
  List.filled_by(12, month => {
    List.filled_by(31, day => expected_on(crop, weather, today, month + 1, day + 1))
  })
}

// A harvested field has none.
pub fn Almanac.coming_days(edit self, db: State, found: Outlook, today: Date) -> List<ComingDay> {
  if found.status is :harvested { return [] }
  crop_id = found.field.crop_id
  if not @years.has(crop_id) {
    @years[crop_id] = expected_year(found.crop, db.temperatures, today)
  }

  year = @years.get(crop_id) else panic("it was just added")
  counted_days(db.temperatures, found.estimate.since, today)
    .map(day => ComingDay { day, expected: year[day.month - 1][day.day - 1] })
}
