// What the tips that are ahead have to be, in terms of just the saved rows and today's date. The
// queries in upcoming.stet claim these. None of it runs.
import time { Date }
import ./advice_rules { estimate_of, is_due, is_in_time }
import ./date_rules { expected_date }
import ./outlook { ExpectedDate }
import ./state { State }

// A tip is ahead in a field of its crop that hasn't been harvested, unless it's done there. That
// lasts until its first stage, or while the field is planned, for as long as it hasn't passed.
pub spec fn is_ahead(db: State, today: Date, field_id: Str, tip_id: Str) -> Bool {
  opaque

  db.field(field_id) is some(field)
    and field.harvested_on is none
    and not field.done_tips.has(tip_id)
    and db.tips.row(tip_id) is some(saved)
    and saved.tip.crop_id == field.crop_id
    and db.crops.row(field.crop_id) is some(grown)
    and estimate_of(db, field, grown.crop, today) is some(estimate)
    and (estimate.stage < saved.tip.first_stage
      or (field.planting.planted_on > today and estimate.stage <= saved.tip.last_stage))
}

// A tip has the date of its first stage.
pub spec fn date_of(db: State, today: Date, field_id: Str, tip_id: Str) -> ExpectedDate? {
  saved = try db.tips.row(tip_id)
  expected_date(db, today, field_id, saved.tip.first_stage)
}

// Whether it belongs on Today.
pub spec fn is_soon(db: State, today: Date, field_id: Str, tip_id: Str) -> Bool {
  is_ahead(db, today, field_id, tip_id)
    and date_of(db, today, field_id, tip_id) is some(date)
    and time.days_between(today, date.day) <= 14
}

// The harm to avoid is telling a farmer to wait for a tip that's due now, or that's too late.
pub spec fn is_still_to_come(db: State, today: Date, field_id: Str, tip_id: Str) -> Bool {
  opaque

  not is_due(db, today, field_id, tip_id)
    and db.tips.row(tip_id) is some(saved)
    and is_in_time(db, field_id, saved.tip.last_stage)
}

// The rule never does the harm.
pub proof fn a_tip_ahead_is_still_to_come(db: State, today: Date, field_id: Str, tip_id: Str) {
  require is_ahead(db, today, field_id, tip_id)
  require if db.field(field_id) is some(it) {
    it.planting.latest_day(db.temperatures, today) returns _
  }

  claim is_still_to_come(db, today, field_id, tip_id)

  if db.tips.row(tip_id) is some(saved) {
    advice_rules.a_stage_not_passed_is_in_time(db, today, field_id, saved.tip.last_stage)
  }
}
