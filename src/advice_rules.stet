// What the advice that a farmer is sent has to be, in terms of just the saved rows and today's
// date. The queries in advice.stet claim these. None of it runs.
import time { Date }
import ../share/crop { Crop }
import ./almanac
import ./growth { Estimate }
import ./outlook { Countdown }
import ./state { Field, State }
import ./timing { Advice }

pub spec fn is_right(db: State, today: Date, advice: Advice) -> Bool {
  opaque

  is_due(db, today, advice.field_id, advice.posted.id)
    and is_accurate(db, today, advice)
    and is_in_time(db, advice.field_id, advice.posted.tip.last_stage)
}

// The list leaves out no tip that's due in this field.
pub spec fn has_all_due(db: State, today: Date, field_id: Str, all: [Advice]) -> Bool {
  every tip_id: Text {
    if is_due(db, today, field_id, tip_id) {
      any advice in all { advice.field_id == field_id and advice.posted.id == tip_id }
    }
  }
}

pub spec fn estimate_of(db: State, field: Field, crop: Crop, today: Date) -> Estimate? {
  if not field.planting.fits(crop) { return none }
  day = field.planting.latest_day(db.temperatures, today)
  growth.estimate(crop, field.planting, db.temperatures, day)
}

// A tip is due in a growing field of its crop, while that's at one of the tip's stages.
pub spec fn is_due(db: State, today: Date, field_id: Str, tip_id: Str) -> Bool {
  opaque

  db.field(field_id) is some(field)
    and field.planting.planted_on <= today
    and field.harvested_on is none
    and db.tips.row(tip_id) is some(saved)
    and saved.tip.crop_id == field.crop_id
    and db.crops.row(field.crop_id) is some(grown)
    and estimate_of(db, field, grown.crop, today) is some(estimate)
    and saved.tip.first_stage <= estimate.stage <= saved.tip.last_stage
}

// It has the saved tip and its author, the field's name and mark, and the time that's really left.
pub spec fn is_accurate(db: State, today: Date, advice: Advice) -> Bool {
  db.field(advice.field_id) is some(field)
    and advice.field_name == field.name
    and advice.is_done == field.done_tips.has(advice.posted.id)
    and advice.posted.is_saved(db)
    and is_time_left(advice.expires_in, db, today, advice.field_id, advice.posted.id)
}

// Whether this is how long the tip has left in the field, where none says that it doesn't expire.
pub spec fn is_time_left(
  left: Countdown?,
  db: State,
  today: Date,
  field_id: Str,
  tip_id: Str,
) -> Bool {
  db.field(field_id) is some(field)
    and db.tips.row(tip_id) is some(saved)
    and db.crops.row(field.crop_id) is some(grown)
    and estimate_of(db, field, grown.crop, today) is some(estimate)
    and timing.is_expiry(
      left,
      saved.tip,
      grown.crop,
      estimate.warmth,
      almanac.coming_days(grown.crop, db.temperatures, estimate.since, today),
    )
}

// The harm to avoid is advice that comes too late. So the field hasn't been harvested, its farmer
// has never seen it at a later stage, and on no day since they last looked does the saved weather
// take it to one. This doesn't ask what today is, since the time zone or the clock can move that.
pub spec fn is_in_time(db: State, field_id: Str, last_stage: Int) -> Bool {
  opaque

  db.field(field_id) is some(field)
    and field.harvested_on is none
    and (every seen in field.planting.observations { seen.stage <= last_stage })
    and db.crops.row(field.crop_id) is some(grown)
    and field.planting.fits(grown.crop)
    and every day: Date {
      if field.planting.observations.all(seen => seen.day <= day) {
        growth.estimate(grown.crop, field.planting, db.temperatures, day).stage <= last_stage
      }
    }
}

// The rule never does the harm: a tip that's due is also in time.
pub proof fn a_due_tip_is_right(db: State, today: Date, advice: Advice) {
  require is_due(db, today, advice.field_id, advice.posted.id) and is_accurate(db, today, advice)
  require if db.field(advice.field_id) is some(it) {
    it.planting.latest_day(db.temperatures, today) returns _
  }

  claim is_right(db, today, advice)

  a_stage_not_passed_is_in_time(db, today, advice.field_id, advice.posted.tip.last_stage)
}

pub proof fn a_stage_not_passed_is_in_time(db: State, today: Date, field_id: Str, last_stage: Int) {
  require db.field(field_id) is some(it)
    and it.harvested_on is none
    and it.planting.latest_day(db.temperatures, today) returns _
    and db.crops.row(it.crop_id) is some(saved)
    and estimate_of(db, it, saved.crop, today) is some(estimate)
    and estimate.stage <= last_stage

  claim is_in_time(db, field_id, last_stage)

  if db.field(field_id) is some(field) and db.crops.row(field.crop_id) is some(grown) {
    latest = field.planting.latest_day(db.temperatures, today)
    prove every day: Date {
      if field.planting.observations.all(seen => seen.day <= day) {
        growth.estimate(grown.crop, field.planting, db.temperatures, day).stage <= last_stage
      }
    } by {
      growth.the_latest_day_is_the_furthest(
        grown.crop, field.planting, db.temperatures, latest, day,
      )
    }
  }
}
