// Plain values for tests. A scene starts on Monday, March 1, 2027, just after 09:00 UTC.
import calls { Edit }
import time { Date }
import server/store
import ../share/crop { Crop, Stage }
import ../share/keyed_crop { KeyedCrop, with_keys }
import ../share/temperature { Reading }
import ./growth { Weather }
import ./state { Temperature }

pub fn date(year: Int, month: Int, day: Int) -> Date {
  Date.of(year, month, day) else panic("no such day")
}

pub fn february(day: Int) -> Date { date(2027, 2, day) }
pub fn march(day: Int) -> Date { date(2027, 3, day) }

// A day from 60° to 80° adds 20 to either crop, so a test can work out its totals by hand. This one
// goes through all its stages in February.
pub const quick_corn = Crop {
  name: "Corn",
  base: 50,
  cap: 86,
  stages: [
    Stage { name: "Planted", starts_at: 0 },
    Stage { name: "Emerged", starts_at: 50 },
    Stage { name: "Six leaves", starts_at: 150 },
    Stage { name: "Silking", starts_at: 300 },
    Stage { name: "Mature", starts_at: 500 },
  ],
}

// This one still has stages ahead in March.
pub const slow_corn = Crop {
  name: "Corn",
  base: 50,
  cap: 86,
  stages: [
    Stage { name: "Planted", starts_at: 0 },
    Stage { name: "Emerged", starts_at: 100 },
    Stage { name: "Three leaves", starts_at: 300 },
    Stage { name: "Six leaves", starts_at: 600 },
  ],
}

pub fn crop_edit(was: Crop, now: Crop) -> Edit<KeyedCrop> {
  Edit.of(with_keys(was), with_keys(now))
}

// Every day of February adds 20 degree days to either crop, apart from those in `missing`.
pub fn warm_february(missing: [Int] = []) -> Weather {
  var weather: Weather = store.Table()
  for day in 1..=28 {
    if missing.has(day) { continue }
    weather.put(february(day), Temperature {
      reading: Reading { low: 60, high: 80 },
      adviser_id: "",
    })
  }

  weather
}
