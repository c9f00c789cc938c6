// A farmer's own record of their fields.
import calls { Edit, Seen }
import time { Date }
import server/backend { Tx, User }
import ../share/crop { Name }
import ./access
import ./growth { Planting }
import ./state { Field, State }

pub type Notes = Text where it.char_count() <= 1_000, "Keep the notes to 1,000 characters."

pub data FieldDetails {
  name: Name,
  crop_id: Text,
  planted_on: Date,
  notes: Notes = "",
  is_shared: Bool = false,
}

fn details_of(field: Field) -> FieldDetails {
  FieldDetails {
    name: field.name,
    crop_id: field.crop_id,
    planted_on: field.planting.planted_on,
    notes: field.notes,
    is_shared: field.is_shared,
  }
}

spec fn has_details(field: Field, details: FieldDetails) -> Bool {
  (field.name, field.crop_id, field.planting.planted_on, field.notes, field.is_shared)
    == (details.name, details.crop_id, details.planted_on, details.notes, details.is_shared)
}

export query details(user: User, db: State, id: Text) -> FieldDetails {
  details_of(access.own_field(db, user, id))
}

fn check_is_offered(db: State, crop_id: Str) {
  claim succeeds == (db.crops.row(crop_id)?.is_retired == false)
  claim if succeeds { db.has_stage(crop_id, 0) }

  saved = db.crops.get(crop_id) else fail calls.invalid("Choose one of the crops.")
  if saved.is_retired {
    fail calls.invalid("{saved.crop.name} is no longer offered.")
  }
}

// A date that's further off is most likely a mistyped year.
fn check_planting_date(planted_on: Date, today: Date) {
  if not (-730 <= time.days_between(today, planted_on) <= 365) {
    fail calls.invalid("The planting date has to be in the past two years, or in the coming one.")
  }
}

export mutation add(user: User, edit db: State, edit tx: Tx, wanted: FieldDetails) -> Text {
  // The proofs of privacy start from `is_shared`, so it has to be what the farmer chose.
  claim if succeeds {
    db.field(result) is some(saved) and has_details(saved, wanted)
  }

  FieldDetails { name, crop_id, planted_on, notes, is_shared } = wanted
  check_is_offered(db, crop_id)
  check_planting_date(planted_on, db.district.date_at(tx.now))
  id = tx.new_id()
  access.add_field(edit db, user, id, Field {
    name,
    crop_id,
    planting: Planting { planted_on },
    notes,
    is_shared,
  })

  id
}

export mutation update(
  user: User,
  edit db: State,
  edit tx: Tx,
  id: Text,
  change: Edit<FieldDetails>,
) -> FieldDetails {
  claim if succeeds { db.field(id) is some(saved) and has_details(saved, result) }

  // A later date clears this field's done marks. No other save does, and it adds none.
  spec is_moved_later =
    succeeds and (old db).field(id) is some(was) and result.planted_on > was.planting.planted_on
  claim every field_id: Text, tip_id: Text {
    db.is_done(field_id, tip_id)
      == ((old db).is_done(field_id, tip_id) and not (is_moved_later and field_id == id))
  }

  var field = access.own_field(db, user, id)
  wanted = change.over(details_of(field))
  if wanted.crop_id != field.crop_id {
    check_is_offered(db, wanted.crop_id)
    change_crop(edit field, wanted.crop_id)
  }

  if wanted.planted_on != field.planting.planted_on {
    check_planting_date(wanted.planted_on, db.district.date_at(tx.now))
    change_planting_date(edit field, wanted.planted_on)
  }

  (field.name, field.notes, field.is_shared) = (wanted.name, wanted.notes, wanted.is_shared)
  access.save_field(edit db, user, id, field)
  wanted
}

fn change_crop(edit field: Field, crop_id: Str) {
  if not field.planting.observations.is_empty() {
    fail calls.invalid("Your observations are of the other crop's stages. Remove them first.")
  }

  field.crop_id = crop_id
}

fn change_planting_date(edit field: Field, planted_on: Date) {
  claim never panics  // A Planting tests that it has no earlier observation.

  if field.planting.observations.any(seen => seen.day < planted_on) {
    fail calls.invalid("You saw this crop before that date. Remove that observation first.")
  }

  if field.harvested_on is some(harvest) and harvest < planted_on {
    fail calls.invalid("The planting date can't be after the harvest.")
  }

  // A later date may be a replanting, which needs its advice again.
  if planted_on > field.planting.planted_on { field.done_tips = Set() }
  field.planting = Planting { ..field.planting, planted_on }
}

// A harvest ends the field's season, so it gets no more warmth, tips or missing days.
export mutation set_harvested(
  user: User,
  edit db: State,
  edit tx: Tx,
  id: Text,
  is_harvested: Bool,
) {
  claim succeeds
    == (access.is_farmer_of(old db, user, id)
      and (old db).field(id) is some(was)
      and not (is_harvested and was.planting.planted_on > (old db).district.date_at(old tx.now)))

  claim if succeeds {
    db.field(id) is some(saved) and (saved.harvested_on is not none) == is_harvested
  }

  claim db.has_marks_of(old db)

  var field = access.own_field(db, user, id)
  today = db.district.date_at(tx.now)
  if is_harvested and field.planting.planted_on > today {
    fail calls.invalid("This field hasn't been planted yet.")
  }

  harvest = field.harvested_on else field.planting.latest_day(db.temperatures, today)
  field.harvested_on = if is_harvested { harvest } else { none }
  access.save_field(edit db, user, id, field)
}

export mutation delete(user: User, edit db: State, id: Text, seen: Seen<FieldDetails>) {
  seen.check_unchanged(details_of(access.own_field(db, user, id)))
  db.fields.remove(id)
}
