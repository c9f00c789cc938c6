// Where a field stands today, and how far off its stages are. Every screen that shows a stage
// starts here.
import time { Date }
import ../share/crop { Crop, Stage, StageNumber }
import ./access { Visible }
import ./almanac { ComingDay }
import ./crops
import ./growth { Estimate, Warmth }
import ./state { Field, State }

pub type FieldStatus = planned | growing | harvested

// `last_day` is the day of the harvest, or else the planting's `latest_day`.
pub type Outlook {
  pub readonly id: Text,
  pub readonly field: Field,
  pub readonly crop: Crop,
  pub readonly status: FieldStatus,
  pub readonly last_day: Date,
  pub readonly estimate: Estimate,
}
  claim @estimate.warmth >= 0 and @estimate.stage == growth.stage_at(@crop, @estimate.warmth)
  claim every seen in @field.planting.observations {
    if seen.day <= @last_day { seen.stage <= @estimate.stage }
  }

pub fn Outlook.new(db: State, visible: Visible, today: Date) -> Outlook {
  claim succeeds == (db.crops.row(visible.field.crop_id) is not none)
  claim if succeeds {
    result.id == visible.id and identical(result.field, visible.field)
  }

  claim if succeeds { result.is_up_to_date(db, today) }

  Visible { id, field, .. } = visible
  crop = copy crops.find(db, field.crop_id).crop
  last_day = field.harvested_on else field.planting.latest_day(db.temperatures, today)
  Outlook {
    id,
    field,
    crop,
    status: field_status(field, today),
    last_day,
    estimate: growth.estimate(crop, field.planting, db.temperatures, last_day),
  }
}

// Whether this is where its field stands today, by the saved crop and the saved weather.
pub spec fn Outlook.is_up_to_date(self, db: State, today: Date) -> Bool {
  db.crops.row(@field.crop_id) is some(saved)
    and identical(@crop, saved.crop)
    and @field.planting.fits(@crop)
    and @status == field_status(@field, today)
    and @last_day == (@field.harvested_on else @field.planting.latest_day(db.temperatures, today))
    and @estimate == growth.estimate(@crop, @field.planting, db.temperatures, @last_day)
}

pub fn field_status(field: Field, today: Date) -> FieldStatus {
  claim (result is :harvested) == (field.harvested_on is not none)
  claim (result is :growing) == (field.harvested_on is none and field.planting.planted_on <= today)

  if field.harvested_on is not none { return :harvested }
  if field.planting.planted_on > today { :planned } else { :growing }
}

// Whether it takes just `count` of the coming days to add `left`.
pub spec fn takes(coming: [ComingDay], left: Int, count: Int) -> Bool {
  1 <= count <= coming.size and gain_of(coming[..count - 1]) < left <= gain_of(coming[..count])
}

pub spec fn gain_of(days: [ComingDay]) -> Int { days.sum(it => it.expected.warmth.units) }

// How many of the coming days it takes to add `left`, or none if all of them don't.
fn days_to_gain(coming: [ComingDay], left: Warmth) -> Int? {
  require left > 0
  claim if result is some(count) {
    takes(coming, left.units, count)
  } else {
    gain_of(coming) < left.units
  }

  var gained: Warmth = 0
  for done, it in coming {
    gained += it.expected.warmth
    if gained >= left { return done + 1 }
  }

  none
}

// How far off something is, in degree days and in counted days. Both are rounded up, so neither is
// 0 while there's any way to go. `days` is none if it's too far off to have a date.
pub data Countdown { warmth: Int, days: Int? }

// Whether this has the fewest degree days, and the fewest of the coming days, that take a field
// from `warmth` to the start of `stage`.
pub spec fn Countdown.leads_to(self, stage: Stage, warmth: Warmth, coming: [ComingDay]) -> Bool {
  left = 100 * stage.starts_at - warmth.units
  are_days_right = match @days {
    some(days) => takes(coming, left, days)
    none => gain_of(coming) < left
  }

  100 * (@warmth - 1) < left <= 100 * @warmth and are_days_right
}

pub fn Outlook.until_start_of(self, stage: StageNumber, coming: [ComingDay]) -> Countdown {
  require @estimate.stage < stage < @crop.stages.size
  claim result.leads_to(@crop.stages[stage], @estimate.warmth, coming)

  // Nobody is told that there's no time left in a stage that hasn't ended.
  claim result.warmth >= 1 and (result.days else 1) >= 1

  left = growth.start_of(@crop, stage) - @estimate.warmth
  Countdown { warmth: left.units.ceil_div(100), days: days_to_gain(coming, left) }
}

// It's at the recent pace if any day that was counted for it had no history.
pub data ExpectedDate { day: Date, is_at_recent_pace: Bool }

// The day on which the coming days will have added `left`, or none if all of them don't.
pub fn date_of_gain(coming: [ComingDay], left: Warmth) -> ExpectedDate? {
  require left > 0
  claim (result is none) == (gain_of(coming) < left.units)
  claim if result is some(date) {
    any count in 1..=coming.size {
      takes(coming, left.units, count)
        and date.day == coming[count - 1].day
        and date.is_at_recent_pace == (any i in 0..count { not coming[i].expected.has_history })
    }
  }

  count = try days_to_gain(coming, left)
  ExpectedDate {
    day: coming[count - 1].day,
    is_at_recent_pace: coming[..count].any(it => not it.expected.has_history),
  }
}

// The day on which a stage is expected to begin. A planned field's first stage begins with its
// planting, as does any other that it had reached before a change of time zone moved today back.
pub fn Outlook.date_of(self, stage: StageNumber, coming: [ComingDay]) -> ExpectedDate? {
  require stage < @crop.stages.size

  if stage <= @estimate.stage {
    if @status is not :planned { return none }
    return ExpectedDate { day: @field.planting.planted_on, is_at_recent_pace: false }
  }

  date_of_gain(coming, growth.start_of(@crop, stage) - @estimate.warmth)
}
