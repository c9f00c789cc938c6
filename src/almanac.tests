import server/store
import ../share/temperature { Degrees, Reading }
import ./helpers { date, february, march, quick_corn, warm_february }
import ./state { Temperature }

// Each of these days has the same low and high.
fn weather_of(days: [(Date, Degrees)]) -> Weather {
  var weather: Weather = store.Table()
  for (day, degrees) in days {
    weather.put(day, Temperature {
      reading: Reading { low: degrees, high: degrees },
      adviser_id: "",
    })
  }

  weather
}

// The years of a day's history, if every day from 2010 to 2030 has a temperature.
fn years_of(month: Month, day: Day, today: Date) -> List<Int> {
  weather = weather_of(date(2010, 1, 1).through(date(2030, 12, 31)).map(it => (it, 70)))
  history_of(weather, today, month, day).map(past => Int(past.year)).sorted()
}

test "a day's history is the last ten times that it came round before today" {
  today = date(2027, 6, 15)
  expect years_of(6, 14, today) == List.filled_by(10, i => 2018 + i)
  expect years_of(5, 16, today) == List.filled_by(10, i => 2018 + i)
  expect years_of(6, 15, today) == List.filled_by(10, i => 2017 + i)
  expect years_of(7, 14, today) == List.filled_by(10, i => 2017 + i)
}

test "February 29 has February 28's history, and none of its own" {
  weather = weather_of([(date(2024, 2, 29), 70), (date(2025, 2, 28), 70), (date(2028, 2, 28), 70)])
  expect history_of(weather, date(2028, 2, 28), 2, 29) == [date(2025, 2, 28)]
  expect history_of(weather, date(2028, 2, 29), 2, 29) == [date(2028, 2, 28), date(2025, 2, 28)]
}

// Gives the pace on February 20, if one day added 34 degree days and the others 20.
fn pace_with_hot_day(day: Int, missing: [Int] = []) -> Warmth {
  var weather = warm_february(missing)
  weather.put(february(day), Temperature { reading: Reading { low: 84, high: 84 }, adviser_id: "" })
  recent_pace(quick_corn, weather, february(20))
}

test "the pace is taken from today and the thirteen days before it" {
  expect pace_with_hot_day(each(7, 20)) == 21
  expect pace_with_hot_day(each(6, 21)) == 20
}

test "a day with no temperature doesn't slow the pace" {
  expect pace_with_hot_day(7, missing: [8, 9, 10, 11, 12, 13, 20]) == 22
  expect pace_with_hot_day(7, missing: [20]) == 21.08
  expect pace_with_hot_day(6, missing: List.filled_by(14, i => 7 + i)) == 0
}

// What March 2 is expected to add on March 1, if the recent pace is 10.
fn expected_after(years: [(Int, Degrees)]) -> Expected {
  history: List<(Date, Degrees)> = years.map(((year, degrees)) => (date(year, 3, 2), degrees))
  expected_on(quick_corn, weather_of(history + [(march(1), 60)]), march(1), 3, 2)
}

test "a day is expected to add the average warmth of the years that have a temperature" {
  expect expected_after([(2017, 65), (2026, 75)]) == Expected { warmth: 20, has_history: true }

  // It's each year's warmth that's averaged, so frost adds 0 and a heat wave 36.
  expect expected_after([(2020, 10), (2021, 110)]).warmth == 18
  expect expected_after([(2020, 10)]) == Expected { warmth: 0, has_history: true }
  expect expected_after([(2016, 80)]) == Expected { warmth: 10, has_history: false }
}

test "expected warmth is rounded to a hundredth, up from halfway" {
  expect expected_after([(2020, 50.1), (2021, 50), (2022, 50)]).warmth == 0.03
  expect expected_after([(2020, 50.1), (2021, 50), (2022, 50), (2023, 50)]).warmth == 0.03
  expect expected_after([(2020, 50.2), (2021, 50), (2022, 50)]).warmth == 0.07
}

test "365 days are counted, from the first that would count and has no temperature" {
  (since, entered, first, last) = each(
    (february(1), february(2), march(1), date(2028, 2, 28)),
    (february(1), march(1), march(2), date(2028, 2, 29)),
    (march(1), february(2), march(2), date(2028, 2, 29)),
    (date(2028, 2, 28), march(1), date(2028, 2, 29), date(2029, 2, 27)),
  )

  expect counted_days(weather_of([(entered, 70)]), since, march(1)) == first.through(last)
}

test "a day after today that already has a temperature isn't counted again" {
  days = counted_days(weather_of([(march(1), 70)]), february(1), february(28))
  expect days[..2] == [february(28), march(2)] and days.size == 365
}
