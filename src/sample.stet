// A made-up season, for trying the app. It ends today, whatever the time of year.
import calls
import time { Date }
import server/backend { Tx, User }
import ../share/observation { Observation }
import ../share/temperature { Degrees, Reading, Tenths, Unit }
import ../share/usual_crops
import ./access
import ./growth { Planting }
import ./roles
import ./sample_tips { SampleTip }
import ./state { Field, SavedCrop, SavedTip, State, Temperature, max_fields_each }

const season_days = 70

// This is left out, to show what a missing day looks like.
const days_since_gap = 33

// The board has to be empty, so that made-up temperatures never mix with real ones.
export mutation load(user: User, edit db: State, edit tx: Tx) {
  roles.check_at_least(user.role, :admin)
  if db.has_degrees() {
    fail calls.invalid("The sample can only be loaded into an empty board.")
  }

  (corn_id, soybeans_id) = (tx.new_id(), tx.new_id())
  db.crops.insert(corn_id, SavedCrop {
    crop: usual_crops.in_unit(usual_crops.corn, db.district.unit),
  })

  db.crops.insert(soybeans_id, SavedCrop {
    crop: usual_crops.in_unit(usual_crops.soybeans, db.district.unit),
  })

  for sample in SampleTip.all {
    invariant every id: Text {
      db.tips.row(id) == (old db).tips.row(id)
        or (db.tips.row(id) is some(saved)
          and saved.tip.last_stage < db.stage_count(saved.tip.crop_id))
    }

    tip = sample.for_crop(if sample.is_for_corn { corn_id } else { soybeans_id })
    db.tips.insert(tx.new_id(), SavedTip { tip, author_id: tx.user_id })
  }

  today = db.district.date_at(tx.now)
  add_weather(edit db, tx.user_id, today)
  add_fields(edit db, user, edit tx, fields(corn_id, soybeans_id, today))
}

fn add_fields(edit db: State, user: User, edit tx: Tx, all: [Field]) {
  claim every id: Text {
    identical(db.fields.row(id), (old db).fields.row(id))
      or (db.fields.row(id)?.owner == user.id
        and db.field(id) is some(field)
        and any it in all { identical(it, field) })
  }

  claim if succeeds and all.size > 0 {
    db.fields.rows_with(it => it.farmer, user.id).size() <= max_fields_each
  }

  for done, field in all {
    invariant done == 0 or db.fields.rows_with(it => it.farmer, user.id).size() <= max_fields_each
    invariant every id: Text {
      identical(db.fields.row(id), (old db).fields.row(id))
        or (db.fields.row(id)?.owner == user.id
          and db.field(id) is some(saved)
          and any it in all { identical(it, saved) })
    }

    access.add_field(edit db, user, tx.new_id(), field)
  }
}

fn days_before(today: Date, days: Size) -> Date {
  claim result <= today

  today.plus_days(-days) else panic("today is long after the year 0")
}

fn add_weather(edit db: State, adviser_id: Str, today: Date) {
  for day in days_before(today, season_days).through(today) {
    invariant every date: Date {
      date <= today or db.temperatures.row(date) == (old db).temperatures.row(date)
    }

    days_ago = time.days_between(day, today)
    if day >= today or days_ago == days_since_gap { continue }
    db.temperatures.put(day, Temperature {
      reading: reading_of(days_ago, db.district.unit),
      adviser_id,
    })
  }
}

// A spring that warms steadily, with a spell of warmer and cooler days every so often.
fn reading_of(days_ago: Int, unit: Unit) -> Reading {
  spell = [0, 3, 6, 4, -1, -6, -8, -4, 1, 5, 2][days_ago % 11]
  high = 85 - days_ago / 4 + spell
  Reading { low: degrees(high - 19 - days_ago % 4, unit), high: degrees(high, unit) }
}

fn degrees(fahrenheit: Int, unit: Unit) -> Degrees {
  exact = Tenths.units(10 * fahrenheit)
  if unit is :celsius { usual_crops.to_celsius(exact) } else { exact }
}

// The two corn fields were planted three weeks apart.
fn fields(corn_id: Str, soybeans_id: Str, today: Date) -> List<Field> {
  claim every field in result {
    (field.crop_id == corn_id or field.crop_id == soybeans_id)
      and field.harvested_on is none
      and every seen in field.planting.observations { seen.day <= today and seen.stage <= 2 }
  }

  seen = Observation { day: days_before(today, 9), stage: 2, note: "Slow start in the wet end." }
  [
    Field {
      name: "North forty",
      crop_id: corn_id,
      planting: Planting { planted_on: days_before(today, 42) },
    },
    Field {
      name: "Creek bottom",
      crop_id: corn_id,
      planting: Planting { planted_on: days_before(today, 21) },
    },
    Field {
      name: "Home quarter",
      crop_id: soybeans_id,
      planting: Planting { planted_on: days_before(today, 40), observations: [seen] },
    },
  ]
}
