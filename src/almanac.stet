// What past years say about the days to come.
import time { Date, Day, Month }
import ./growth { Weather }

const years_of_history = 10

// The last ten times that this month and day came round before today, leaving out those with no
// temperature.
pub fn history_of(weather: Weather, today: Date, month: Month, day: Day) -> List<Date> {
  // Most years have no February 29, so it goes by the day before.
  usual_day = if month == 2 and day == 29 { 28 } else { day }
  has_come = (month, usual_day) < (today.month, today.day)
  last_year = if has_come { today.year } else { today.year - 1 }
  List
    .filled_by(years_of_history, years_back => last_year - years_back)
    .filter_map(year => Date.of(year, month, usual_day))
    .filter(past => weather.has(past))
}
