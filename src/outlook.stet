// Where a field stands today, and how fast it's moving. Every screen that shows a stage starts
// here.
import time { Date }
import ../share/crop { Crop, StageNumber }
import ./access { Visible }
import ./crops
import ./growth { Estimate, Warmth, Weather }
import ./state { Field, State }

pub type Status = planned | growing | harvested

// `last_day` is the day of the harvest, or else the planting's `latest_day`. `pace` is the warmth
// of a recent day.
pub type Outlook {
  pub readonly id: Text,
  pub readonly field: Field,
  pub readonly crop: Crop,
  pub readonly status: Status,
  pub readonly last_day: Date,
  pub readonly estimate: Estimate,
  pub readonly pace: Warmth,
}
  claim @estimate.warmth >= 0 and @estimate.stage == growth.stage_at(@crop, @estimate.warmth)
  claim every seen in @field.planting.observations {
    if seen.day <= @last_day { seen.stage <= @estimate.stage }
  }

pub fn Outlook.new(db: State, visible: Visible, today: Date) -> Outlook {
  Visible { id, field, .. } = visible
  crop = copy crops.find(db, field.crop_id).crop
  last_day = field.harvested_on else field.planting.latest_day(today)
  Outlook {
    id,
    field,
    crop,
    status: status_of(field, today),
    last_day,
    estimate: growth.estimate(crop, field.planting, db.temperatures, last_day),
    pace: recent_pace(crop, db.temperatures, today),
  }
}

pub fn status_of(field: Field, today: Date) -> Status {
  if field.harvested_on is not none { return :harvested }
  if field.planting.planted_on > today { :planned } else { :growing }
}

// The average of the last two weeks' days that have a temperature, or 0 if none has.
fn recent_pace(crop: Crop, weather: Weather, today: Date) -> Warmth {
  known = (today.plus_days(-13) else today).through(today).filter(day => weather.has(day))
  if known.is_empty() { return 0 }
  known.sum(day => growth.warmth_on(crop, weather, day)).div(known.size, :half_up)
}

// How far off something is, in degree days and in days at the recent pace. Both are rounded up, so
// neither is 0 while there's any way to go. `days` is none if the crop hasn't been growing lately.
pub data Countdown { warmth: Int, days: Int? }

pub fn Outlook.until_start_of(self, stage: StageNumber) -> Countdown {
  require @estimate.stage < stage < @crop.stages.size

  left = growth.start_of(@crop, stage) - @estimate.warmth
  Countdown {
    warmth: left.units.ceil_div(100),
    days: if @pace > 0 { left.units.ceil_div(@pace.units) } else { none },
  }
}
