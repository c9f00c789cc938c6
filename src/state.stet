// What the server saves, and the rules that it follows. Rows are held in memory, and each change is
// synced to a log on disk before the reply is sent.
import time { Date }
import server/members
import server/private_rows { Private }
import server/saved_state
import server/store
import ../share/crop { Crop, Name }
import ../share/temperature { Reading }
import ../share/tip { Tip }
import ./district { District }
import ./fields { Notes }
import ./growth { Planting }
import ./roles { Role }

// A form shows the message that follows each `where`.
pub type UserName = Text
  where not it.is_blank() and it.char_count() <= 100, "Enter a name of up to 100 characters."

pub data Temperature { reading: Reading, adviser_id: Text }

// A retired crop can't be chosen for a new field.
pub data SavedCrop { crop: Crop, is_retired: Bool = false }

pub data SavedTip { tip: Tip, author_id: Text }

pub data TipIndexes { crop: store.Index<Text> }

pub TipIndexes is store.Indexes<Text, SavedTip> {
  fn add_keys(edit self, _id: Text, saved: SavedTip) { @crop.add(saved.tip.crop_id) }
}

pub data Field {
  name: Name,
  crop_id: Text,
  planting: Planting,
  notes: Notes = "",
  is_shared: Bool = false,  // with the advisers
  harvested_on: Date? = none,
  done_tips: Set<Text> = Set(),
}

pub data FieldIndexes { farmer: store.Index<Text>, shared: store.Index<Text> }

pub FieldIndexes is store.Indexes<Text, Private<Field>> {
  fn add_keys(edit self, _id: Text, stored: Private<Field>) {
    @farmer.add(stored.owner)
    if stored.read_for_index(@shared).is_shared { @shared.add(stored.owner) }
  }
}

pub type State {
  pub district: District = District { name: "Your district", zone: "UTC", unit: :fahrenheit },

  // By user id. Others are shown these, and not email addresses.
  pub names: store.Table<Text, UserName> = store.Table(),
  pub temperatures: store.Table<Date, Temperature> = store.Table(),
  pub crops: store.Table<Text, SavedCrop> = store.Table(),
  pub tips: store.Table<Text, SavedTip, store.InMemory, TipIndexes> = store.Table(),

  // A field's owner is its farmer. Only access.stet and the rules can look inside one.
  pub fields: store.Table<Text, Private<Field>, store.InMemory, FieldIndexes> = store.Table(),
}

pub State is store.Tables

// Whether anything has been saved that's measured in the district's unit.
pub fn State.has_degrees(self) -> Bool { @temperatures.size() > 0 or @crops.size() > 0 }

pub fn State.has_stage(self, crop_id: Str, stage: Int) -> Bool {
  @crops.get(crop_id) is some(saved) and stage < saved.crop.stages.size
}

pub const database = saved_state.Database<State>.new()

// Users sign in with an email address that they've shown is theirs. Their session is in a cookie.
pub const store_options: saved_state.Options = saved_state.Options {
  members: members.Options {
    token_transport: :cookie,
    names: :confirmed_emails,
    // So that an admin who leaves can be removed by another. Any admin can then demote or disable
    // the rest, so say that in your README.
    top_role: Role.admin.rank(),
  },
}

pub State is saved_state.Stored {
  keeps_members = true
  keeps_jobs = true
  staff_role = Role.adviser.rank()  // The lowest rank for an export that takes `Staff`.

  // This runs after every change, whichever mutation made it. If a rule is broken, nothing is
  // saved. Each `proved require` has `stet prove` show that no mutation can break that rule.
  fn rules(before: State, after: State, edit tx: saved_state.Tx) {
    State { district: settings, names, temperatures, crops, tips, fields: field_rows } = after
    is_adviser = tx.role >= Role.adviser.rank()

    only_own_name = names.all_changes(before.names, (member_id, _, _) => member_id == tx.user_id)
    tx.guard_rule("only an adviser can set someone else's name", only_own_name or is_adviser)

    // ## The district and its weather

    kept_settings = tx.keeps_rule(
      "only an admin can change the settings",
      settings == before.district or tx.role >= Role.admin.rank(),
    )
    proved require kept_settings

    kept_unit = tx.keeps_rule(
      "saved temperatures never change their unit",
      settings.unit == before.district.unit or not before.has_degrees(),
    )
    proved require kept_unit

    kept_weather = tx.keeps_rule(
      "only an adviser can change a temperature",
      temperatures.all_changes(before.temperatures, (_, _, _) => is_adviser),
    )
    proved require kept_weather

    today = settings.date_at(tx.now)
    kept_no_forecasts = tx.keeps_rule(
      "a day that hasn't come has no temperature",
      temperatures.all_changes(
        before.temperatures,
        (day, _, saved) => saved is none or day <= today,
      ),
    )
    proved require kept_no_forecasts

    // ## Crops and tips

    kept_crops = tx.keeps_rule(
      "only an adviser can change a crop",
      crops.all_changes(before.crops, (_, _, _) => is_adviser),
    )
    proved require kept_crops

    keeps_stages = crops.all_changes(before.crops, (_, was, saved) => {
      was is none or was?.crop.stages.size == saved?.crop.stages.size
    })

    kept_stages = tx.keeps_rule("a crop is never removed, and keeps its stages", keeps_stages)
    proved require kept_stages

    are_signed = tips.all_changes(before.tips, (_, _, saved) => {
      is_adviser and (saved is none or saved?.author_id == tx.user_id)
    })

    kept_tips =
      tx.keeps_rule("only an adviser can change a tip, and it carries their name", are_signed)
    proved require kept_tips

    tips_fit = tips.all_new_values(
      before.tips,
      saved => (saved.tip.crop_id, saved.tip.last_stage),
      ((crop_id, stage)) => after.has_stage(crop_id, stage),
    )
    kept_tip_stages = tx.keeps_rule("a tip's crop exists, and has its stages", tips_fit)
    proved require kept_tip_stages

    // ## Fields

    only_own_fields = field_rows.all_old_rows(before.fields, stored => stored.owner == tx.user_id)
      and field_rows.all_new_values(before.fields, stored => stored.owner, id => id == tx.user_id)
    kept_fields = tx.keeps_rule("only a field's own farmer can change it", only_own_fields)
    proved require kept_fields

    // This rule and the next are tested on every change, and aren't proved.
    fields_fit = field_rows.all_changes(before.fields, (_, _, stored) => {
      row = stored else return true
      field = row.read(private_rows.read_as(row.owner)) else return false
      crops.get(field.crop_id) is some(saved) and field.planting.fits(saved.crop)
    })

    tx.guard_rule("a field's crop exists, and has each stage that was seen", fields_fit)

    // An older observation is let through, since a change of time zone can move today back.
    seen_by_today = field_rows.all_changes(before.fields, (_, was, stored) => {
      row = stored else return true
      reader = private_rows.read_as(row.owner)
      field = row.read(reader) else return false
      field.planting.observations.all(seen => {
        seen.day <= today or was?.read(reader)?.planting.observations.has(seen) == true
      })
    })

    tx.guard_rule("nothing is seen on a day that hasn't come", seen_by_today)
  }
}
