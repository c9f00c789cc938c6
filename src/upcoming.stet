// The tips that are still ahead in a farmer's fields, and when each is expected to fall due.
import time { Date }
import unicode
import server/backend { Now, User }
import ./access { Visible, is_farmer_of }
import ./almanac { Almanac }
import ./date_rules { expected_date }
import ./outlook { ExpectedDate, Outlook }
import ./posted_tips { PostedTip }
import ./state { State }
import ./upcoming_rules { date_of, is_ahead, is_soon, is_still_to_come }

// Where a field stands, and the date on which each of its crop's stages is expected.
pub data Schedule { outlook: Outlook, dates: List<ExpectedDate?> }

pub spec fn Schedule.is_up_to_date(self, db: State, today: Date) -> Bool {
  opaque

  db.field(@outlook.id) is some(saved)
    and identical(saved, @outlook.field)
    and @outlook.is_up_to_date(db, today)
    and (saved.harvested_on is not none
      or saved.planting.latest_day(db.temperatures, today) returns _)
    and @dates.size == @outlook.crop.stages.size
    and every stage, date in @dates { date == expected_date(db, today, @outlook.id, stage) }
}

pub fn schedule_of(db: State, visible: Visible, today: Date, edit expected: Almanac) -> Schedule {
  proved require visible.is_saved(db) and expected.is_up_to_date(db, today)
  claim expected.is_up_to_date(db, today)
  claim if db.fields_have_stages() { succeeds }
  claim if succeeds {
    result.outlook.id == visible.id and result.is_up_to_date(db, today)
  }

  outlook = Outlook(db, visible, today)
  coming = expected.coming_days(db, outlook, today)
  dates = List.filled_by(outlook.crop.stages.size, stage => outlook.date_of(stage, coming))
  Schedule { outlook, dates }
}

// A planned field is only past a stage if a change of time zone has moved today back before its
// planting.
fn Schedule.awaits(self, posted: PostedTip) -> Bool {
  Outlook { field, status, estimate, .. } = @outlook
  if posted.tip.crop_id != field.crop_id or field.done_tips.has(posted.id) { return false }
  match status {
    :planned => estimate.stage <= posted.tip.last_stage
    :growing => estimate.stage < posted.tip.first_stage
    :harvested => false
  }
}

// Whether what this says about a tip is what the rules do.
pub spec fn Schedule.agrees_about(self, db: State, today: Date, posted: PostedTip) -> Bool {
  @awaits(posted) == is_ahead(db, today, @outlook.id, posted.id)
    and (@dates.get(posted.tip.first_stage) else none) == date_of(db, today, @outlook.id, posted.id)
    and if @awaits(posted) { is_still_to_come(db, today, @outlook.id, posted.id) }
}

pub proof fn follows_the_rules(db: State, today: Date, schedule: Schedule, posted: PostedTip) {
  require schedule.is_up_to_date(db, today) and posted.is_saved(db)
  claim schedule.agrees_about(db, today, posted)

  if schedule.awaits(posted) {
    upcoming_rules.a_tip_ahead_is_still_to_come(db, today, schedule.outlook.id, posted.id)
  }
}

// ## A field's own screen

// `date` and `stage_name` are those of the tip's first stage. `field_name` is how the access test
// would recognize a list that went to the wrong person.
pub data TipAhead { field_name: Text, posted: PostedTip, stage_name: Text, date: ExpectedDate? }

fn ahead_in(schedule: Schedule, tips: [PostedTip]) -> List<TipAhead> {
  claim every it in result {
    tips.has(it.posted)
      and schedule.awaits(it.posted)
      and it.date == (schedule.dates.get(it.posted.tip.first_stage) else none)
  }

  claim every posted in tips {
    if schedule.awaits(posted) {
      any it in result { it.posted == posted }
    }
  }

  claim if tips.all_distinct(it => it.id) { result.all_distinct(it => it.posted.id) }

  all = tips.filter(it => schedule.awaits(it)).map(posted => TipAhead {
    field_name: schedule.outlook.field.name,
    posted,
    stage_name: schedule.outlook.crop.stages[posted.tip.first_stage].name,
    date: schedule.dates[posted.tip.first_stage],
  })

  all.sorted_by(it => (it.posted.tip.first_stage, unicode.name_key(it.posted.tip.title)))
}

export query for_field(user: User, db: State, now: Now, id: Text) -> List<TipAhead> {
  spec day = db.district.date_at(now)
  claim if db.fields_have_stages() { succeeds == access.may_see(db, user, id) }
  claim if succeeds {
    every it in result {
      it.posted.is_saved(db)
        and is_ahead(db, day, id, it.posted.id)
        and it.date == date_of(db, day, id, it.posted.id)
        and is_still_to_come(db, day, id, it.posted.id)
    }
  }

  claim if succeeds {
    every tip_id: Text {
      if is_ahead(db, day, id, tip_id) {
        any it in result { it.posted.id == tip_id }
      }
    }
  }

  claim if succeeds { result.all_distinct(it => it.posted.id) }

  var expected = Almanac()
  visible = access.visible_field(db, user, id)
  schedule = schedule_of(db, visible, db.district.date_at(now), edit expected)
  tips = posted_tips.for_crop(db, schedule.outlook.field.crop_id)
  prove every posted in tips { schedule.agrees_about(db, day, posted) } by {
    follows_the_rules(db, day, schedule, posted)
  }

  ahead_in(schedule, tips)
}

// ## Today

const days_shown = 14

pub data FieldDate { key field_id: Text, field_name: Text, date: ExpectedDate }

// A tip is sent once, however many fields it's coming up in. Its soonest field comes first.
pub data Upcoming { posted: PostedTip, rows: List<FieldDate> } where not rows.is_empty()

fn own_schedules(db: State, user: User, today: Date) -> List<Schedule> {
  claim if db.fields_have_stages() { succeeds }
  claim if succeeds {
    every it in result {
      is_farmer_of(db, user, it.outlook.id) and it.is_up_to_date(db, today)
    }
  }

  claim if succeeds {
    every id: Text {
      if is_farmer_of(db, user, id) {
        any it in result { it.outlook.id == id }
      }
    }
  }

  own = access.own_fields(db, user)
  var all = List<Schedule>(), expected = Almanac()
  for done, visible in own {
    invariant all.size == done and expected.is_up_to_date(db, today)
    invariant every i, it in all { it.outlook.id == own[i].id and it.is_up_to_date(db, today) }

    all.push(schedule_of(db, visible, today, edit expected))
  }

  all
}

// A tip's date in this field, if it's ahead there and near enough to be shown on Today.
pub fn Schedule.date_if_soon(self, posted: PostedTip, today: Date) -> ExpectedDate? {
  if not @awaits(posted) { return none }
  date = try @dates[posted.tip.first_stage]
  if time.days_between(today, date.day) <= days_shown { date } else { none }
}

fn row_for(schedule: Schedule, posted: PostedTip, today: Date) -> FieldDate? {
  date = try schedule.date_if_soon(posted, today)
  FieldDate { field_id: schedule.outlook.id, field_name: schedule.outlook.field.name, date }
}

// Whether this is a saved tip, with a row for just those of the user's fields where it's soon due.
spec fn Upcoming.is_right(self, db: State, user: User, today: Date) -> Bool {
  opaque

  are_rows_right = every row in @rows {
    is_farmer_of(db, user, row.field_id)
      and is_soon(db, today, row.field_id, @posted.id)
      and row.date == date_of(db, today, row.field_id, @posted.id)
      and is_still_to_come(db, today, row.field_id, @posted.id)
  }

  has_all_rows = every id: Text {
    if is_farmer_of(db, user, id) and is_soon(db, today, id, @posted.id) {
      any row in @rows { row.field_id == id }
    }
  }

  @posted.is_saved(db) and are_rows_right and has_all_rows
}

spec fn is_soon_for(db: State, user: User, today: Date, tip_id: Str) -> Bool {
  opaque

  any id: Text {
    is_farmer_of(db, user, id) and is_soon(db, today, id, tip_id)
  }
}

export query mine(user: User, db: State, now: Now) -> List<Upcoming> {
  spec day = db.district.date_at(now)
  claim if db.fields_have_stages() { succeeds }
  claim if succeeds {
    every it in result { it.is_right(db, user, day) }
  }

  claim if succeeds {
    every tip_id: Text {
      if is_soon_for(db, user, day, tip_id) {
        any it in result { it.posted.id == tip_id }
      }
    }
  }

  claim if succeeds { result.all_distinct(it => it.posted.id) }

  today = db.district.date_at(now)
  (schedules, tips) = (own_schedules(db, user, today), posted_tips.all(db))
  var all = List<Upcoming>()
  for done, posted in tips {
    invariant every it in all { it.is_right(db, user, day) }
    invariant every it in all {
      any i in 0..done { tips[i].id == it.posted.id }
    }

    invariant all.all_distinct(it => it.posted.id)
    invariant every i in 0..done {
      if is_soon_for(db, user, day, tips[i].id) {
        any it in all { it.posted.id == tips[i].id }
      }
    }

    prove every schedule in schedules { schedule.agrees_about(db, day, posted) } by {
      follows_the_rules(db, day, schedule, posted)
    }

    rows = schedules.filter_map(schedule => row_for(schedule, posted, today))
    prove if rows.is_empty() { not is_soon_for(db, user, day, posted.id) }
    if rows.is_empty() { continue }
    soon = Upcoming { posted, rows: rows.sorted_by(row => row.date.day) }
    prove soon.is_right(db, user, day)
    all.push(soon)
  }

  all.sorted_by(it => (it.rows[0].date.day, unicode.name_key(it.posted.tip.title)))
}
