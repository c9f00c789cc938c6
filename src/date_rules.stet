// What the dates that a farmer is given have to be, in terms of just the saved rows and today's
// date, and why they come true. None of it runs.
import time { Date }
import ../share/crop { Crop, StageNumber }
import ./advice_rules { estimate_of }
import ./almanac { ComingDay }
import ./growth { Planting, Weather, days_after, estimate, warmth_on }
import ./outlook { ExpectedDate, gain_of }
import ./state { State }

// The date on which a saved field is expected to begin a stage.
pub spec fn expected_date(db: State, today: Date, field_id: Str, stage: Int) -> ExpectedDate? {
  opaque

  field = try db.field(field_id)
  grown = try db.crops.row(field.crop_id)?.crop
  if field.harvested_on is not none or not (0 <= stage < grown.stages.size) { return none }
  present = try estimate_of(db, field, grown, today)
  if stage > present.stage {
    coming = almanac.coming_days(grown, db.temperatures, present.since, today)
    return outlook.date_of_gain(coming, growth.start_of(grown, stage) - present.warmth)
  }

  if field.planting.planted_on <= today { return none }
  ExpectedDate { day: field.planting.planted_on, is_at_recent_pace: false }
}

// Say that `day` has come, and `later` is the weather by then. If each day that was counted up to
// it has added what was expected, the field has reached the stage just if its date has come.
pub proof fn a_date_comes_true(
  crop: Crop,
  planting: Planting,
  weather: Weather,
  today: Date,
  stage: StageNumber,
  date: ExpectedDate,
  later: Weather,
  day: Date,
) {
  require planting.fits(crop) and today <= day

  spec latest = planting.latest_day(weather, today)
  spec present = estimate(crop, planting, weather, latest)
  spec coming = almanac.coming_days(crop, weather, present.since, today)

  require present.stage < stage < crop.stages.size
  require outlook.date_of_gain(coming, growth.start_of(crop, stage) - present.warmth) == date
  require every it in coming {
    if it.day <= day { warmth_on(crop, later, it.day) == it.expected.warmth }
  }

  require every other: Date {
    later.row(other) == weather.row(other)
      or (other <= day and any it in coming { it.day == other })
  }

  claim (estimate(crop, planting, later, planting.latest_day(later, day)).stage >= stage)
    == (date.day <= day)

  last = planting.latest_day(later, day)
  prove latest <= last
  prove planting.last_seen(last) == planting.last_seen(latest)
  (days, more_days) = (days_after(present.since, latest), days_after(present.since, last))
  prove days == more_days[..days.size]
  prove more_days[days.size..].sum(it => warmth_on(crop, weather, it).units) == 0

  prove are_in_order(coming)
  done = coming.find_where(it => it.day > day) else coming.size
  prove every i, it in coming { (i < done) == (it.day <= day) }
  entered = coming[..done]
  prove every it in entered { more_days.has(it.day) and weather.row(it.day) is none }
  entered_days_add_up(crop, weather, more_days, entered)
  sum_same(
    more_days,
    it => warmth_on(crop, later, it).units,
    it => warmth_with(crop, weather, entered, it),
  )
  prove estimate(crop, planting, later, last).warmth.units
    == present.warmth.units + gain_of(entered)

  // So the stage has begun just if the days that it takes are among those.
  left = growth.start_of(crop, stage) - present.warmth
  prove every count in 1..=coming.size {
    if outlook.takes(coming, left.units, count) {
      (gain_of(entered) >= left.units) == (count <= done)
    }
  } by {
    if count <= done {
      gain_never_falls(coming, count, done)
    } else {
      gain_never_falls(coming, done, count - 1)
    }
  }

  prove (gain_of(entered) >= left.units) == (date.day <= day)
}

spec fn are_in_order(coming: [ComingDay]) -> Bool {
  every later in 0..coming.size {
    every earlier in 0..later { coming[earlier].day < coming[later].day }
  }
}

// What a day adds, once each of `entered` has added what was expected.
spec fn warmth_with(crop: Crop, weather: Weather, entered: [ComingDay], day: Date) -> Int {
  (entered.last_where(it => it.day == day)?.expected.warmth
    else warmth_on(crop, weather, day)).units
}

proof fn entered_days_add_up(crop: Crop, weather: Weather, days: [Date], entered: [ComingDay]) {
  require days.all_distinct(it => it) and are_in_order(entered)
  require every it in entered { days.has(it.day) and weather.row(it.day) is none }
  claim days.sum(it => warmth_with(crop, weather, entered, it))
    == days.sum(it => warmth_on(crop, weather, it).units) + gain_of(entered)

  if entered.last() is some(last) and days.find(last.day) is some(at) {
    earlier = entered[..entered.size - 1]
    entered_days_add_up(crop, weather, days, earlier)
    sum_differs_at(
      days,
      at,
      it => warmth_with(crop, weather, entered, it),
      it => warmth_with(crop, weather, earlier, it),
    )
  }
}

pub proof fn gain_never_falls(coming: [ComingDay], fewer: Int, more: Int) {
  require 0 <= fewer <= more <= coming.size
  claim gain_of(coming[..fewer]) <= gain_of(coming[..more])

  if fewer < more { gain_never_falls(coming, fewer, more - 1) }
}
