// What the screens say about a field's stage.
import time { Date }
import unicode
import server/backend { Now, User }
import ../share/crop { Stage }
import ../share/observation { Observation }
import ./access
import ./account
import ./growth
import ./outlook { Countdown, Outlook, Status }
import ./state { State }

pub data NextStage { name: Text, countdown: Countdown }

// `warmth` is rounded down, so it never shows a stage's total before the stage has begun. `missing`
// has the days that the estimate would have counted if they'd had a temperature.
pub data Standing {
  key id: Text,
  name: Text,
  crop_name: Text,
  status: Status,
  planted_on: Date,
  harvested_on: Date?,
  stage: Int,
  stage_count: Int,
  stage_name: Text,
  warmth: Int,
  next: NextStage?,
  observed_on: Date?,
  missing: List<Date>,
}

fn standing_of(db: State, found: Outlook, today: Date) -> Standing {
  Outlook { id, field, crop, status, last_day, estimate, .. } = found
  Standing {
    id,
    name: field.name,
    crop_name: crop.name,
    status,
    planted_on: field.planting.planted_on,
    harvested_on: field.harvested_on,
    stage: estimate.stage,
    stage_count: crop.stages.size,
    stage_name: crop.stages[estimate.stage].name,
    warmth: estimate.warmth.to_int(:down),
    next: next_stage(found),
    observed_on: estimate.last_seen?.day,
    missing: growth.missing_days(db.temperatures, estimate.since, last_day, today),
  }
}

fn next_stage(found: Outlook) -> NextStage? {
  if found.status is not :growing { return none }
  number = found.estimate.stage + 1
  stage = try found.crop.stages.get(number)
  NextStage { name: stage.name, countdown: found.until_start_of(number) }
}

// Growing fields come first, and harvested ones last.
export query mine(user: User, db: State, now: Now) -> List<Standing> {
  today = db.district.date_at(now)
  access.own_fields(db, user)
    .map(field => standing_of(db, Outlook(db, field, today), today))
    .sorted_by(it => (it.status is :harvested, it.status is :planned, unicode.name_key(it.name)))
}

pub data FieldPage {
  standing: Standing,
  farmer: Text,
  may_change: Bool,
  is_shared: Bool,
  notes: Text,
  crop_id: Text,
  stages: List<Stage>,
  observations: List<Observation>,
}

export query one(user: User, db: State, now: Now, id: Text) -> FieldPage {
  today = db.district.date_at(now)
  visible = access.visible_field(db, user, id)
  found = Outlook(db, visible, today)
  FieldPage {
    standing: standing_of(db, found, today),
    farmer: account.name_of(db, visible.farmer_id),
    may_change: visible.may_change,
    is_shared: found.field.is_shared,
    notes: found.field.notes,
    crop_id: found.field.crop_id,
    stages: found.crop.stages,
    observations: found.field.planting.observations,
  }
}
