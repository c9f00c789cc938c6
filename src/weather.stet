// The district's daily temperatures. Everyone reads them, and advisers enter them.
import calls { Edit, Seen }
import time { Date, YearMonth }
import server/backend { Now, Staff, Tx, User }
import ../share/temperature { Reading, Unit, show_degrees }
import ./account
import ./almanac
import ./pasted_readings
import ./state { State, Temperature }

// A day only counts as missing once it's over.
pub data WeatherDay { key date: Date, reading: Reading?, entered_by: Text?, is_missing: Bool }

pub data WeatherMonth { month: YearMonth, days: List<WeatherDay> }

fn weather_on(db: State, date: Date, today: Date) -> WeatherDay {
  saved = db.temperatures.get(date)
  WeatherDay {
    date,
    reading: saved?.reading,
    entered_by: saved.map(it => account.name_of(db, it.adviser_id)),
    is_missing: saved is none and date < today,
  }
}

// Gives this month unless another is asked for.
export query month(_user: User, db: State, now: Now, wanted: YearMonth?) -> WeatherMonth {
  today = db.district.date_at(now)
  shown = wanted else today.year_month()
  days = shown.first_day().through(shown.last_day()).map(date => weather_on(db, date, today))
  WeatherMonth { month: shown, days }
}

// Today and the six days before it.
export query last_week(_user: User, db: State, now: Now) -> List<WeatherDay> {
  today = db.district.date_at(now)
  (today.plus_days(-6) else today).through(today).map(date => weather_on(db, date, today))
}

pub data Gap { key month: YearMonth, missing_days: Int }

// The months of the past year that have days missing. This starts at the first temperature, so that
// a new board isn't blamed for the time before it.
export query gaps(_user: User, db: State, now: Now) -> List<Gap> {
  today = db.district.date_at(now)
  first = db.temperatures.all().limit(1).keys().first() else return []
  var missing = Map<YearMonth, Int>()
  for date in max(first, today.plus_months(-12) else first).through(today) {
    if weather_on(db, date, today).is_missing { missing.get_or_insert(date.year_month(), 0) += 1 }
  }

  missing.map((gap_month, missing_days) => Gap { month: gap_month, missing_days })
}

// How many of the 365 days after today have no history.
export query days_without_history(_adviser: Staff, db: State, now: Now) -> Int {
  today = db.district.date_at(now)
  List
    .filled_by(365, i => i + 1)
    .filter_map(days => today.plus_days(days))
    .count(it => almanac.history_of(db.temperatures, today, it.month, it.day).is_empty())
}

// Says why a reading can't be right, or gives none if it can.
fn objection(day: Date, reading: Reading, today: Date, unit: Unit) -> Text? {
  if day > today { return "That day hasn't come yet." }
  if reading.high <= unit.hottest { return none }
  "{show_degrees(reading.high)} is too hot to be in {unit.symbol}."
}

// The Edit begins from none for a day that had no temperature. So if two advisers fill in the same
// day, the second is shown what the first entered.
export mutation record(
  _adviser: Staff,
  edit db: State,
  edit tx: Tx,
  day: Date,
  change: Edit<Reading?>,
) -> Reading? {
  reading = change.over(db.temperatures.get(day)?.reading)
    else fail calls.invalid("Enter the day's low and its high.")

  if objection(day, reading, db.district.date_at(tx.now), db.district.unit) is some(reason) {
    fail calls.invalid(reason)
  }

  db.temperatures.put(day, Temperature { reading, adviser_id: tx.user_id })
  reading
}

// The day goes back to being missing.
export mutation remove(_adviser: Staff, edit db: State, day: Date, seen: Seen<Reading?>) {
  saved = db.temperatures.get(day) else return
  seen.check_unchanged(some(saved.reading))
  db.temperatures.remove(day)
}

pub type PastedText = Text where it.size <= 100_000, "Paste up to ten years at a time."

pub data Pasted { added: Int, kept: Int }

// A day that already has a temperature keeps it, since the adviser can't see what they'd replace.
export mutation paste(_adviser: Staff, edit db: State, edit tx: Tx, text: PastedText) -> Pasted {
  today = db.district.date_at(tx.now)
  readings = pasted_readings.read(text, db.district.unit)
  var added = 0
  for day, reading in readings {
    invariant every date: Date {
      date <= today or db.temperatures.row(date) == (old db).temperatures.row(date)
    }

    if objection(day, reading, today, db.district.unit) is some(reason) {
      fail pasted_readings.mistake("{day}: {reason}")
    }

    if db.temperatures.has(day) { continue }
    db.temperatures.insert(day, Temperature { reading, adviser_id: tx.user_id })
    added += 1
  }

  Pasted { added, kept: readings.size - added }
}
