// A farmer reports the stage that they see, which overrides the estimate from that day on.
import calls { Seen }
import time { Date }
import zone
import server/backend { Tx, User }
import ../share/crop { Crop }
import ../share/observation { Observation }
import ./access
import ./crops
import ./growth { Planting }
import ./state { Field, State }

// `crop_id` is the crop whose stages the farmer chose from. A second report for a day replaces the
// first.
export mutation report(
  user: User,
  edit db: State,
  edit tx: Tx,
  id: Text,
  crop_id: Text,
  seen: Observation,
) {
  // The rules would all hold if every report were refused, so this says just when one is accepted.
  claim succeeds
    == (access.is_farmer_of(old db, user, id)
      and (old db).field(id) is some(was)
      and was.crop_id == crop_id
      and seen.stage < (old db).stage_count(crop_id)
      and could_be_true(was, seen, (old db).district.date_at(old tx.now)))

  claim if succeeds {
    (old db).field(id) is some(was)
      and db.field(id) is some(saved)
      and identical(saved, Field { ..was, planting: saved.planting })
      and has_gained(saved.planting, was.planting, seen)
  }

  claim db.has_marks_of(old db)

  var field = access.own_field(db, user, id)
  crop = copy crops.find(db, field.crop_id).crop
  if crop_id != field.crop_id or seen.stage >= crop.stages.size {
    fail calls.invalid("That isn't a stage of this field's crop. Choose the stage again.")
  }

  today = db.district.date_at(tx.now)
  check_day(field, seen.day, today)
  for other in field.planting.observations {
    if other.day != seen.day { check_agrees(crop, seen, other, today) }
  }

  field.planting = with_observation(field.planting, seen)
  access.save_field(edit db, user, id, field)
}

spec fn could_be_true(field: Field, seen: Observation, today: Date) -> Bool {
  field.planting.planted_on <= seen.day <= today
    and seen.day <= (field.harvested_on else today)
    and every other in field.planting.observations { not contradicts(seen, other) }
}

spec fn contradicts(one: Observation, other: Observation) -> Bool {
  (one.day < other.day and one.stage > other.stage)
    or (one.day > other.day and one.stage < other.stage)
}

// It has this observation, and otherwise just those that it had for other days.
spec fn has_gained(planting: Planting, was: Planting, seen: Observation) -> Bool {
  planting.planted_on == was.planted_on and every it: Observation {
    planting.observations.has(it)
      == (it == seen or (it.day != seen.day and was.observations.has(it)))
  }
}

fn with_observation(planting: Planting, seen: Observation) -> Planting {
  proved require planting.planted_on <= seen.day
  proved require every other in planting.observations { not contradicts(seen, other) }
  claim has_gained(result, planting, seen)
  claim never panics  // A Planting tests that its observations are in order.

  var observations = without_day(planting, seen.day).observations
  observations.insert(observations.find_where(it => it.day > seen.day) else observations.size, seen)
  Planting { ..planting, observations }
}

fn without_day(planting: Planting, day: Date) -> Planting {
  claim result.planted_on == planting.planted_on
  claim result.observations == planting.observations.filter(it => it.day != day)
  claim never panics

  Planting { ..planting, observations: planting.observations.filter(it => it.day != day) }
}

fn check_day(field: Field, day: Date, today: Date) {
  claim succeeds
    == (field.planting.planted_on <= day <= today and day <= (field.harvested_on else today))

  if day > today {
    fail calls.invalid("That day hasn't come yet.", field: "day")
  }

  if day < field.planting.planted_on {
    fail calls.invalid("That's before the field was planted.", field: "day")
  }

  if field.harvested_on is some(harvest) and day > harvest {
    fail calls.invalid("That's after the field was harvested.", field: "day")
  }
}

// One of two observations is wrong if the later one has the earlier stage. Only the farmer can say
// which.
fn check_agrees(crop: Crop, seen: Observation, other: Observation, today: Date) {
  require seen.day != other.day
  claim fails == contradicts(seen, other)

  (earlier, later) = if seen.day < other.day {
    (seen.stage, other.stage)
  } else {
    (other.stage, seen.stage)
  }

  if earlier <= later { return }
  year = if other.day.year == today.year { "" } else { ", {other.day.year}" }
  on_day = zone.format("%b %-d", other.day.start_of_day()) + year
  fail calls.invalid(
    "You saw {crop.stages[other.stage].name} on {on_day}, and a crop can't go back a stage. If that was a mistake, remove it first."
  )
}

export mutation remove(user: User, edit db: State, id: Text, shown: Seen<Observation>) {
  claim db.has_marks_of(old db)

  var field = access.own_field(db, user, id)
  day = shown.value.day
  saved = copy (field.planting.observations.first_where(it => it.day == day) else return)
  shown.check_unchanged(saved)
  field.planting = without_day(field.planting, day)
  access.save_field(edit db, user, id, field)
}
