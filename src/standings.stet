// What the screens say about a field's stage.
import time { Date }
import unicode
import server/backend { Now, User }
import ../share/crop { Stage }
import ../share/observation { Observation }
import ./access { is_farmer_of }
import ./account
import ./almanac { Almanac, ComingDay }
import ./growth
import ./outlook { Countdown, FieldStatus, Outlook, field_status }
import ./state { State }

pub data NextStage { name: Text, countdown: Countdown }

// `warmth` is rounded down, so it never shows a stage's total before the stage has begun. `missing`
// has the days that the estimate would have counted if they'd had a temperature.
pub data Standing {
  key id: Text,
  name: Text,
  crop_name: Text,
  status: FieldStatus,
  planted_on: Date,
  harvested_on: Date?,
  stage: Int,
  stage_count: Int,
  stage_name: Text,
  warmth: Int,
  next: NextStage?,
  observed_on: Date?,
  missing: List<Date>,
}

// Whether this is what the saved rows say about its field today.
spec fn Standing.is_right(self, db: State, today: Date) -> Bool {
  opaque

  field = db.field(@id) else return false
  crop = db.crops.row(field.crop_id)?.crop else return false
  if not field.planting.fits(crop) { return false }
  last_day = field.harvested_on else field.planting.latest_day(db.temperatures, today)
  estimate = growth.estimate(crop, field.planting, db.temperatures, last_day)
  are_missing_days_right = every day: Date {
    @missing.has(day)
      == (estimate.since < day <= last_day and day < today and db.temperatures.row(day) is none)
  }

  @status == field_status(field, today)
    and @stage == estimate.stage
    and @stage_name == crop.stages.get(estimate.stage)?.name
    and 100 * @warmth <= estimate.warmth.units < 100 * (@warmth + 1)
    and @observed_on == estimate.last_seen?.day
    and are_missing_days_right
}

fn standing_of(db: State, outlook: Outlook, today: Date, edit expected: Almanac) -> Standing {
  proved require db.field(outlook.id) is some(saved) and identical(saved, outlook.field)
  proved require outlook.is_up_to_date(db, today) and expected.is_up_to_date(db, today)
  claim expected.is_up_to_date(db, today)
  claim result.id == outlook.id and result.is_right(db, today)

  Outlook { id, field, crop, status, last_day, estimate, .. } = outlook
  Standing {
    id,
    name: field.name,
    crop_name: crop.name,
    status,
    planted_on: field.planting.planted_on,
    harvested_on: field.harvested_on,
    stage: estimate.stage,
    stage_count: crop.stages.size,
    stage_name: crop.stages[estimate.stage].name,
    warmth: estimate.warmth.to_int(:down),
    next: next_stage(outlook, expected.coming_days(db, outlook, today)),
    observed_on: estimate.last_seen?.day,
    missing: growth.missing_days(db.temperatures, estimate.since, last_day, today),
  }
}

fn next_stage(outlook: Outlook, coming: [ComingDay]) -> NextStage? {
  if outlook.status is not :growing { return none }
  number = outlook.estimate.stage + 1
  stage = try outlook.crop.stages.get(number)
  NextStage { name: stage.name, countdown: outlook.until_start_of(number, coming) }
}

// Growing fields come first, and harvested ones last.
export query mine(user: User, db: State, now: Now) -> List<Standing> {
  claim if db.fields_have_stages() { succeeds }
  claim if succeeds {
    every it in result {
      is_farmer_of(db, user, it.id) and it.is_right(db, db.district.date_at(now))
    }
  }

  claim if succeeds {
    every id: Text {
      if is_farmer_of(db, user, id) {
        any it in result { it.id == id }
      }
    }
  }

  today = db.district.date_at(now)
  own = access.own_fields(db, user)
  var all = List<Standing>(), expected = Almanac()
  for done, field in own {
    invariant all.size == done and expected.is_up_to_date(db, today)
    invariant every i, it in all { it.id == own[i].id and it.is_right(db, today) }

    all.push(standing_of(db, Outlook(db, field, today), today, edit expected))
  }

  all.sorted_by(it => (it.status is :harvested, it.status is :planned, unicode.name_key(it.name)))
}

pub data FieldPage {
  standing: Standing,
  farmer: Text,
  may_change: Bool,
  is_shared: Bool,
  notes: Text,
  crop_id: Text,
  stages: List<Stage>,
  observations: List<Observation>,
}

export query one(user: User, db: State, now: Now, id: Text) -> FieldPage {
  claim if db.fields_have_stages() { succeeds == access.may_see(db, user, id) }
  claim if succeeds {
    result.standing.id == id and result.standing.is_right(db, db.district.date_at(now))
  }

  today = db.district.date_at(now)
  visible = access.visible_field(db, user, id)
  outlook = Outlook(db, visible, today)
  var expected = Almanac()
  FieldPage {
    standing: standing_of(db, outlook, today, edit expected),
    farmer: account.name_of(db, visible.farmer_id),
    may_change: visible.may_change,
    is_shared: outlook.field.is_shared,
    notes: outlook.field.notes,
    crop_id: outlook.field.crop_id,
    stages: outlook.crop.stages,
    observations: outlook.field.planting.observations,
  }
}
