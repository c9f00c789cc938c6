import server/store
import ../share/temperature { Degrees, Reading }
import ./helpers { date }
import ./state { Temperature }

// Each of these days has the same low and high.
fn weather_of(days: [(Date, Degrees)]) -> Weather {
  var weather: Weather = store.Table()
  for (day, degrees) in days {
    weather.put(day, Temperature {
      reading: Reading { low: degrees, high: degrees },
      adviser_id: "",
    })
  }

  weather
}

// The years of a day's history, if every day from 2010 to 2030 has a temperature.
fn years_of(month: Month, day: Day, today: Date) -> List<Int> {
  weather = weather_of(date(2010, 1, 1).through(date(2030, 12, 31)).map(it => (it, 70)))
  history_of(weather, today, month, day).map(past => Int(past.year)).sorted()
}

test "a day's history is the last ten times that it came round before today" {
  today = date(2027, 6, 15)
  expect years_of(6, 14, today) == List.filled_by(10, i => 2018 + i)
  expect years_of(5, 16, today) == List.filled_by(10, i => 2018 + i)
  expect years_of(6, 15, today) == List.filled_by(10, i => 2017 + i)
  expect years_of(7, 14, today) == List.filled_by(10, i => 2017 + i)
}

test "February 29 has February 28's history, and none of its own" {
  weather = weather_of([(date(2024, 2, 29), 70), (date(2025, 2, 28), 70), (date(2028, 2, 28), 70)])
  expect history_of(weather, date(2028, 2, 28), 2, 29) == [date(2025, 2, 28)]
  expect history_of(weather, date(2028, 2, 29), 2, 29) == [date(2028, 2, 28), date(2025, 2, 28)]
}
