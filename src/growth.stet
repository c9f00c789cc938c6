// Works out a field's stage from its planting date, the weather and what its farmer has seen.
import time { Date }
import server/store
import ../share/crop { Crop, StageNumber }
import ../share/observation { Observation, go_forward }
import ../share/temperature { Reading }
import ./state { Temperature }

// In degree days. Half of the sum of two temperatures has two decimals, so nothing is rounded.
pub type Warmth = Decimal(2)

pub type Weather = store.Table<Date, Temperature>

pub data Planting { planted_on: Date, observations: List<Observation> = [] }
  where go_forward(observations) and observations.all(seen => planted_on <= seen.day)

pub fn Planting.fits(self, crop: Crop) -> Bool {
  @observations.all(seen => seen.stage < crop.stages.size)
}

// The furthest stage that the farmer has seen, or the first if they've reported none.
pub fn Planting.furthest_seen(self) -> StageNumber {
  claim every seen in @observations { seen.stage <= result }
  claim result == 0 or any seen in @observations { seen.stage == result }

  @observations.last()?.stage else 0
}

// The day that the field has reached. That's today, unless a change of time zone has moved today
// back before an observation or a temperature, which mustn't undo the crop's growth.
pub fn Planting.latest_day(self, weather: Weather, today: Date) -> Date {
  claim today <= result and every seen in @observations { seen.day <= result }
  claim every day: Date { weather.row(day) is none or day <= result }
  claim result == today
    or weather.row(result) is not none
    or any seen in @observations { seen.day == result }

  last_entered = weather.all().reversed().limit(1).keys().first() else today
  last_observed = @observations.last()?.day else today
  max(today, max(last_entered, last_observed))
}

// ## Warmth

// The day's average above the crop's base, with the low and the high each held between the base and
// the cap. So a frosty night doesn't cancel a warm afternoon.
pub fn warmth_of(crop: Crop, reading: Reading) -> Warmth {
  // A cold day never takes warmth away, and a heat wave counts for no more than the cap.
  claim 0 <= result.units <= 10 * (crop.cap.units - crop.base.units)
  claim (result == 0) == (reading.high <= crop.base)

  // It's the average of the degrees above the base, up to the cap, at the low and at the high.
  spec span = crop.cap.units - crop.base.units
  claim result.units
    == 5 * min(span, max(0, reading.low.units - crop.base.units))
      + 5 * min(span, max(0, reading.high.units - crop.base.units))

  low = reading.low.units.clamp(crop.base.units, crop.cap.units)
  high = reading.high.units.clamp(crop.base.units, crop.cap.units)
  Warmth.units(5 * (low + high) - 10 * crop.base.units)
}

pub fn warmth_on(crop: Crop, weather: Weather, day: Date) -> Warmth {
  claim result == if weather.row(day) is some(saved) { warmth_of(crop, saved.reading) } else { 0 }

  saved = weather.get(day) else return 0
  warmth_of(crop, saved.reading)
}

// ## Stages

pub fn start_of(crop: Crop, stage: StageNumber) -> Warmth {
  require stage < crop.stages.size

  Warmth.units(100 * crop.stages[stage].starts_at)
}

// The last stage has no end.
pub fn end_of(crop: Crop, stage: StageNumber) -> Warmth? {
  if stage + 1 < crop.stages.size { start_of(crop, stage + 1) } else { none }
}

pub fn stage_at(crop: Crop, warmth: Warmth) -> StageNumber {
  require warmth >= 0
  claim result < crop.stages.size
  claim every number, stage in crop.stages {
    (number <= result) == (100 * stage.starts_at <= warmth.units)
  }

  crop.stages.find_last_where(stage => 100 * stage.starts_at <= warmth.units)
    else panic("the first stage begins at 0")
}

// The total of warmth that an observation stands for.
pub fn warmth_seen(crop: Crop, seen: Observation) -> Warmth {
  require seen.stage < crop.stages.size
  claim result >= 0 and stage_at(crop, result) == seen.stage

  // It's 0%, 50% or 80% of the way through the stage. The last stage has no length.
  spec begins = crop.stages[seen.stage].starts_at
  spec length = (crop.stages.get(seen.stage + 1)?.starts_at else begins) - begins
  claim result.units
    == 100 * begins + match seen.progress {
      :just_begun => 0
      :halfway => 50 * length
      :nearly_over => 80 * length
    }

  start = start_of(crop, seen.stage)
  end = end_of(crop, seen.stage) else return start
  start + Warmth.units((end - start).units * seen.progress.percent / 100)
}

// ## Estimates

// The observation that overrides the estimate on `day`, which is the latest one up to then.
pub fn Planting.last_seen(self, day: Date) -> Observation? {
  claim (result is none) == (every seen in @observations { seen.day > day })
  claim if result is some(last) {
    @observations.has(last)
      and last.day <= day
      and every seen in @observations { seen.day > day or seen.day <= last.day }
  }

  @observations.last_where(seen => seen.day <= day)
}

// The days whose warmth counts, which begin with the one after `since`.
pub fn days_after(since: Date, through: Date) -> List<Date> {
  claim every day: Date { result.has(day) == (since < day <= through) }
  claim every i in 1..result.size { result[i - 1] < result[i] }
  claim result.size == max(0, time.days_between(since, through))
  claim every i, day in result { time.days_between(since, day) == i + 1 }

  first = since.plus_days(1) else return []
  first.through(through)
}

// `since` is the day that the count starts from: that of the planting, or of `last_seen`.
pub data Estimate { stage: StageNumber, warmth: Warmth, since: Date, last_seen: Observation? }

// Where a field stands on `day`, counting that day's warmth if it has been entered.
pub fn estimate(crop: Crop, planting: Planting, weather: Weather, day: Date) -> Estimate {
  require planting.fits(crop)
  claim result.warmth >= 0 and result.stage == stage_at(crop, result.warmth)

  // The count starts from the latest observation, so no earlier weather has a say in it.
  spec last = planting.last_seen(day)
  claim result.last_seen == last and result.since == (last?.day else planting.planted_on)
  claim result.warmth
    == (if last is some(seen) { warmth_seen(crop, seen) } else { 0 })
      + days_after(result.since, day).sum(it => warmth_on(crop, weather, it))

  // The app never contradicts a farmer. On the day that they looked, the stage is the one that they
  // saw, and it's never an earlier one afterward.
  claim every seen in planting.observations {
    if seen.day == day { result.stage == seen.stage }
  }

  claim every seen in planting.observations {
    if seen.day <= day { result.stage >= seen.stage }
  }

  last_seen = planting.last_seen(day)
  since = last_seen?.day else planting.planted_on
  head_start: Warmth = if last_seen is some(seen) { warmth_seen(crop, seen) } else { 0 }
  warmth = head_start + days_after(since, day).sum(it => warmth_on(crop, weather, it))
  Estimate { stage: stage_at(crop, warmth), warmth, since, last_seen }
}

// The days after `since` and up to `through` that have no temperature. Today isn't over, so it
// isn't missing yet.
pub fn missing_days(weather: Weather, since: Date, through: Date, today: Date) -> List<Date> {
  claim every day: Date {
    result.has(day) == (since < day <= through and day < today and weather.row(day) is none)
  }

  days_after(since, through).filter(day => day < today and not weather.has(day))
}

// ## How estimates compare

// A passed stage doesn't come round again as the days go by and missing ones are filled in. That
// takes a correction, or a new observation.
pub proof fn a_field_never_goes_back(
  crop: Crop,
  planting: Planting,
  weather: Weather,
  day: Date,
  later_weather: Weather,
  later_day: Date,
) {
  require planting.fits(crop) and day <= later_day
  require every seen in planting.observations { seen.day <= day or later_day < seen.day }
  require every date: Date {
    weather.row(date) is none or weather.row(date) == later_weather.row(date)
  }

  claim estimate(crop, planting, weather, day).stage
    <= estimate(crop, planting, later_weather, later_day).stage

  prove planting.last_seen(day) == planting.last_seen(later_day)

  since = planting.last_seen(day)?.day else planting.planted_on
  (days, more_days) = (days_after(since, day), days_after(since, later_day))
  prove days == more_days[..days.size]
  sum_le(
    days,
    it => warmth_on(crop, weather, it).units,
    it => warmth_on(crop, later_weather, it).units,
  )
  sum_join(days, more_days[days.size..], it => warmth_on(crop, later_weather, it).units)
  prove more_days[days.size..].sum(it => warmth_on(crop, later_weather, it).units) >= 0
  (now, later) =
    (estimate(crop, planting, weather, day), estimate(crop, planting, later_weather, later_day))
  prove now.warmth <= later.warmth
}

// Once the last observation and the last temperature are counted, no day since that observation
// has the field any further on.
pub proof fn the_latest_day_is_the_furthest(
  crop: Crop,
  planting: Planting,
  weather: Weather,
  latest: Date,
  day: Date,
) {
  require planting.fits(crop)
  require every seen in planting.observations { seen.day <= latest and seen.day <= day }
  require every date: Date { weather.row(date) is none or date <= latest }
  claim estimate(crop, planting, weather, day).stage
    <= estimate(crop, planting, weather, latest).stage

  if day <= latest {
    a_field_never_goes_back(crop, planting, weather, day, weather, latest)
  } else {
    prove planting.last_seen(day) == planting.last_seen(latest)

    since = planting.last_seen(day)?.day else planting.planted_on
    (days, more_days) = (days_after(since, latest), days_after(since, day))
    prove days == more_days[..days.size]
    prove more_days[days.size..].sum(it => warmth_on(crop, weather, it).units) == 0
  }
}

// An observation changes nothing before its date.
pub proof fn later_observations_have_no_say(
  crop: Crop,
  one: Planting,
  other: Planting,
  weather: Weather,
  day: Date,
) {
  require one.fits(crop) and other.fits(crop) and one.planted_on == other.planted_on
  require every seen in one.observations { day < seen.day or other.observations.has(seen) }
  require every seen in other.observations { day < seen.day or one.observations.has(seen) }
  claim estimate(crop, one, weather, day) == estimate(crop, other, weather, day)

  prove one.last_seen(day) == other.last_seen(day)
}

// From one day to the next, a field gains that day's warmth, unless the farmer saw it then.
pub proof fn one_more_day(crop: Crop, planting: Planting, weather: Weather, eve: Date, day: Date) {
  require planting.fits(crop) and planting.planted_on <= eve and time.days_between(eve, day) == 1
  require every seen in planting.observations { seen.day != day }
  claim estimate(crop, planting, weather, day).warmth
    == estimate(crop, planting, weather, eve).warmth + warmth_on(crop, weather, day)

  prove planting.last_seen(eve) == planting.last_seen(day)

  since = planting.last_seen(day)?.day else planting.planted_on
  prove days_after(since, day) == days_after(since, eve) + [day]
}
