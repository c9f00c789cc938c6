// What the server saves, and the rules that it follows. Rows are held in memory, and each change is
// synced to a log on disk before the reply is sent.
import time { Date }
import server/members
import server/private_rows { Private }
import server/saved_state
import server/store
import ../share/crop { Crop, Name }
import ../share/observation { Observation }
import ../share/temperature { Reading }
import ../share/tip { Tip }
import ./district { District }
import ./fields { Notes }
import ./growth { Planting }
import ./roles { Role }

// A form shows the message that follows each `where`.
pub type UserName = Text
  where not it.is_blank() and it.char_count() <= 100, "Enter a name of up to 100 characters."

pub data Temperature { reading: Reading, adviser_id: Text }

// A retired crop can't be chosen for a new field.
pub data SavedCrop { crop: Crop, is_retired: Bool = false }

pub data SavedTip { tip: Tip, author_id: Text }

pub data TipIndexes { crop: store.Index<Text> }

pub TipIndexes is store.Indexes<Text, SavedTip> {
  fn add_keys(edit self, _id: Text, saved: SavedTip) { @crop.add(saved.tip.crop_id) }
}

pub data Field {
  name: Name,
  crop_id: Text,
  planting: Planting,
  notes: Notes = "",
  is_shared: Bool = false,  // with the advisers
  harvested_on: Date? = none,
  done_tips: Set<Text> = Set(),
}

// Anyone can join, and each shared field slows the advisers' list. This is ten seasons of 200.
pub const max_fields_each = 2_000

pub data FieldIndexes { farmer: store.Index<Text>, shared: store.Index<Text> }

pub FieldIndexes is store.Indexes<Text, Private<Field>> {
  fn add_keys(edit self, _id: Text, stored: Private<Field>) {
    @farmer.add(stored.owner)
    if stored.read_for_index(@shared).is_shared { @shared.add(stored.owner) }
  }
}

pub type State {
  pub district: District = District { name: "Your district", zone: "UTC", unit: :fahrenheit },

  // By user id. Others are shown these, and not email addresses.
  pub names: store.Table<Text, UserName> = store.Table(),
  pub temperatures: store.Table<Date, Temperature> = store.Table(),
  pub crops: store.Table<Text, SavedCrop> = store.Table(),
  pub tips: store.Table<Text, SavedTip, store.InMemory, TipIndexes> = store.Table(),

  // A field's owner is its farmer. Only access.stet and the rules can look inside one.
  pub fields: store.Table<Text, Private<Field>, store.InMemory, FieldIndexes> = store.Table(),
}

pub State is store.Tables

// Whether anything has been saved that's measured in the district's unit.
pub fn State.has_degrees(self) -> Bool { @temperatures.size() > 0 or @crops.size() > 0 }

pub fn State.has_stage(self, crop_id: Str, stage: Int) -> Bool {
  claim result == (@crops.row(crop_id) is not none and stage < @stage_count(crop_id))

  @crops.get(crop_id) is some(saved) and stage < saved.crop.stages.size
}

pub const database = saved_state.Database<State>.new()

// Users sign in with an email address that they've shown is theirs. Their session is in a cookie.
pub const store_options: saved_state.Options = saved_state.Options {
  members: members.Options {
    token_transport: :cookie,
    names: :confirmed_emails,
    // So that an admin who leaves can be removed by another. Any admin can then demote or disable
    // the rest, so say that in your README.
    top_role: Role.admin.rank(),
  },
}

pub State is saved_state.Stored {
  keeps_members = true
  keeps_jobs = true
  staff_role = Role.adviser.rank()  // The lowest rank for an export that takes `Staff`.

  // This runs after every change, whichever mutation made it. If a rule is broken, nothing is
  // saved. Each `proved require` has `stet prove` show that no mutation can break that rule.
  fn rules(before: State, after: State, edit tx: saved_state.Tx) {
    State { district: settings, names, temperatures, crops, tips, fields: field_rows } = after
    is_adviser = tx.role >= Role.adviser.rank()

    only_own_name = names.all_changes(before.names, (member_id, _, _) => member_id == tx.user_id)
    tx.guard_rule("only an adviser can set someone else's name", only_own_name or is_adviser)

    // ## The district and its weather

    kept_settings = tx.keeps_rule(
      "only an admin can change the settings",
      settings == before.district or tx.role >= Role.admin.rank(),
    )
    proved require kept_settings

    kept_unit = tx.keeps_rule(
      "saved temperatures never change their unit",
      settings.unit == before.district.unit or not before.has_degrees(),
    )
    proved require kept_unit

    kept_weather = tx.keeps_rule(
      "only an adviser can change a temperature",
      temperatures.all_changes(before.temperatures, (_, _, _) => is_adviser),
    )
    proved require kept_weather

    today = settings.date_at(tx.now)
    kept_no_forecasts = tx.keeps_rule(
      "a day that hasn't come has no temperature",
      temperatures.all_changes(
        before.temperatures,
        (day, _, saved) => saved is none or day <= today,
      ),
    )
    proved require kept_no_forecasts

    // ## Crops and tips

    kept_crops = tx.keeps_rule(
      "only an adviser can change a crop",
      crops.all_changes(before.crops, (_, _, _) => is_adviser),
    )
    proved require kept_crops

    // A crop that isn't edited is let through, since an earlier release took any cap.
    are_caps_in_unit = crops.all_new_values(
      before.crops,
      saved => saved.crop,
      crop => crop.cap <= settings.unit.hottest,
    )
    kept_caps = tx.keeps_rule("no crop is saved with a cap that's too hot", are_caps_in_unit)
    proved require kept_caps

    are_signed = tips.all_changes(before.tips, (_, _, saved) => {
      is_adviser and (saved is none or saved?.author_id == tx.user_id)
    })

    kept_tips =
      tx.keeps_rule("only an adviser can change a tip, and it carries their name", are_signed)
    proved require kept_tips

    // ## Fields

    only_own_fields = field_rows.all_old_rows(before.fields, stored => stored.owner == tx.user_id)
      and field_rows.all_new_values(before.fields, stored => stored.owner, id => id == tx.user_id)
    kept_fields = tx.keeps_rule("only a field's own farmer can change it", only_own_fields)
    proved require kept_fields

    within_limit = field_rows.all_new_values(
      before.fields,
      stored => stored.owner,
      id => field_rows.count_by(it => it.farmer, id) <= max_fields_each,
    )
    kept_limit = tx.keeps_rule("nobody gains a field beyond the limit", within_limit)
    proved require kept_limit

    // An older observation is let through, since a change of time zone can move today back.
    seen_by_today = all_saved_fields(before, after, (was, field) => {
      field.planting.observations.all(seen => seen.day <= today or had_seen(was, seen))
    })

    kept_seen_by_today = tx.keeps_rule("nothing is seen on a day that hasn't come", seen_by_today)
    proved require kept_seen_by_today

    // An observation and a harvest that were both there already are let through, since an earlier
    // release could save them in the wrong order.
    seen_by_harvest = all_saved_fields(before, after, (was, field) => {
      harvest = field.harvested_on else return true
      field.planting.observations.all(seen => {
        seen.day <= harvest or (was?.harvested_on == harvest and had_seen(was, seen))
      })
    })

    kept_seen_by_harvest = tx.keeps_rule("nothing is seen after the harvest", seen_by_harvest)
    proved require kept_seen_by_harvest

    // An observation names its stage by number, which would mean something else in another crop.
    keeps_crop = all_saved_fields(before, after, (was, field) => {
      field.planting.observations.all(seen => {
        was?.crop_id == field.crop_id or not had_seen(was, seen)
      })
    })

    kept_crop = tx.keeps_rule("an observation never moves to another crop", keeps_crop)
    proved require kept_crop

    starts_afresh = all_saved_fields(before, after, (was, field) => {
      earlier = was else return true
      field.planting.planted_on <= earlier.planting.planted_on or field.done_tips.is_empty()
    })

    kept_afresh = tx.keeps_rule("a later planting date leaves no tip done", starts_afresh)
    proved require kept_afresh
  }

  // These are proved of every change too, and a release tests them on all the rows that it starts
  // with.
  fn invariants(before: State, after: State, edit checks: saved_state.Checks) {
    keeps_stages = after.crops.all_changes(before.crops, (_, was, saved) => {
      was is none or was?.crop.stages.size == saved?.crop.stages.size
    })

    kept_stages = checks.keeps_rule("a crop is never removed, and keeps its stages", keeps_stages)
    proved require kept_stages

    tips_fit = after.tips.all_new_values(
      before.tips,
      saved => (saved.tip.crop_id, saved.tip.last_stage),
      ((crop_id, stage)) => after.has_stage(crop_id, stage),
    )
    kept_tip_stages = checks.keeps_rule("a tip's crop exists, and has its stages", tips_fit)
    proved require kept_tip_stages

    // A proof starts from any rows at all, so this excuses a field that already didn't fit its
    // crop. The lines at the end show that there never is one.
    fields_fit = after.fields.all_changes(before.fields, (_, was, stored) => {
      row = stored else return true
      after.has_stages_of(row) or (was is some(earlier) and not before.has_stages_of(earlier))
    })

    kept_field_stages =
      checks.keeps_rule("a field's crop exists, and has each stage that was seen", fields_fit)
    proved require kept_field_stages

    // So no tip or observation is ever without its stage, whether it or its crop was edited.
    proved require if checks.have_passed() {
      every id: Text { before.stage_count(id) <= after.stage_count(id) }
    }

    proved require if before.tips_have_stages() and checks.have_passed() {
      after.tips_have_stages()
    }

    proved require if before.fields_have_stages() and checks.have_passed() {
      after.fields_have_stages()
    }
  }
}

// ## What the rules use
// The claim in main.stet refuses any other code that calls these to look inside a field.

// Whether `rule` is true of each field that was added or edited. It's also given the field as it
// was, which is none for a new one.
fn all_saved_fields(before: State, after: State, rule: fn(Field?, Field) -> Bool) -> Bool {
  after.fields.all_changes(before.fields, (_, was, stored) => {
    row = stored else return true
    reader = private_rows.read_as(row.owner)
    rule(was?.read(reader), row.read(reader) else return false)
  })
}

fn had_seen(was: Field?, seen: Observation) -> Bool {
  was is some(field) and field.planting.observations.has(seen)
}

fn State.has_stages_of(self, stored: Private<Field>) -> Bool {
  field = stored.read(private_rows.read_as(stored.owner)) else return false
  @has_stage(field.crop_id, field.planting.furthest_seen())
}

// ## What claims use

// The field that's saved under this id, whoever it belongs to. Only a claim can ask for that.
pub spec fn State.field(self, id: Str) -> Field? {
  stored = try @fields.row(id)
  stored.read(private_rows.read_as(stored.owner))
}

pub spec fn State.is_done(self, field_id: Str, tip_id: Str) -> Bool {
  @field(field_id) is some(field) and field.done_tips.has(tip_id)
}

// Whether the same tips are done in the same fields.
pub spec fn State.has_marks_of(self, other: State) -> Bool {
  every field_id: Text, tip_id: Text {
    @is_done(field_id, tip_id) == other.is_done(field_id, tip_id)
  }
}

// This is 0 if there's no such crop.
pub spec fn State.stage_count(self, crop_id: Str) -> Int {
  if @crops.row(crop_id) is some(saved) { saved.crop.stages.size } else { 0 }
}

spec fn State.tips_have_stages(self) -> Bool {
  every id: Text {
    if @tips.row(id) is some(saved) { saved.tip.last_stage < @stage_count(saved.tip.crop_id) }
  }
}

// `State.invariants` proves that this is always true.
pub spec fn State.fields_have_stages(self) -> Bool {
  every id: Text {
    if @field(id) is some(field) { field.planting.furthest_seen() < @stage_count(field.crop_id) }
  }
}

pub proof fn a_new_board_has_every_stage() {
  claim State {}.tips_have_stages() and State {}.fields_have_stages()
}
