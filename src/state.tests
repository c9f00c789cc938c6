// These tests break each rule in `State.rules` on purpose. The mutations never do, so nothing else
// would notice if a rule were weakened or removed.
import ./helpers { march, quick_corn }

// Returns whether the rules let this person make this edit to the sample, at noon on March 10.
fn is_allowed(user_id: Str, role: Role, make_edit: fn(edit State)) -> Bool {
  before = sample()
  var after = copy before
  var tx = saved_state.fake_tx(user_id, march(10).start_of_day() + 12h, role.rank())
  make_edit(edit after)
  saved_state.run_rules(before, after, edit tx)
  tx.broken_rule is none
}

const mild = Temperature { reading: Reading { low: 50, high: 70 }, adviser_id: "vi" }

fn sample() -> State {
  var db = State {}
  db.temperatures.insert(march(1), mild)
  db.crops.insert("corn", SavedCrop { crop: quick_corn })
  db.tips.insert("scout", tip_by("vi"))
  db.fields.insert("north", field_of("ann"))
  db
}

fn field_of(farmer: Str, crop_id: Str = "corn", seen: List<Observation> = []) -> Private<Field> {
  planting = Planting { planted_on: march(1), observations: seen }
  Private(farmer, Field { name: "North", crop_id, planting })
}

test "only an adviser can set someone else's name" {
  expect is_allowed("ann", :farmer, db => db.names.put("ann", "Ann"))
  expect not is_allowed("bo", :farmer, db => db.names.put("ann", "Ann"))
  expect is_allowed("bo", :adviser, db => db.names.put("ann", "Ann"))
}

test "only an adviser can change a temperature" {
  expect is_allowed("vi", :adviser, db => db.temperatures.put(march(2), mild))
  expect not is_allowed("ann", :farmer, db => db.temperatures.put(march(2), mild))
  expect not is_allowed("ann", :farmer, db => db.temperatures.remove(march(1)))
}

test "a day that hasn't come has no temperature" {
  expect is_allowed("vi", :adviser, db => db.temperatures.put(march(10), mild))
  expect not is_allowed("vi", :admin, db => db.temperatures.put(march(11), mild))
}

test "only an admin can change the settings" {
  expect is_allowed("al", :admin, db => { db.district.name = "Elm Valley" })
  expect not is_allowed("vi", :adviser, db => { db.district.name = "Elm Valley" })
}

test "saved temperatures never change their unit" {
  expect not is_allowed("al", :admin, db => { db.district.unit = :celsius })
}

test "only an adviser can change a crop" {
  retired = SavedCrop { crop: quick_corn, is_retired: true }
  expect is_allowed("vi", :adviser, db => db.crops.put("corn", retired))
  expect not is_allowed("ann", :farmer, db => db.crops.put(each("corn", "new"), retired))
}

test "no crop is saved with a cap that's too hot, but one that has it can be retired" {
  (id, saved, is_fine) = each(
    ("new", SavedCrop { crop: Crop { ..quick_corn, cap: 60 } }, true),
    ("new", SavedCrop { crop: Crop { ..quick_corn, cap: 60.1 } }, false),
    ("corn", SavedCrop { crop: Crop { ..quick_corn, name: "Maize" } }, false),
    ("corn", SavedCrop { crop: quick_corn, is_retired: true }, true),
  )

  var before = sample()
  before.district.unit = :celsius
  var after = copy before
  var tx = saved_state.fake_tx("vi", march(10).start_of_day(), Role.adviser.rank())
  after.crops.put(id, saved)
  saved_state.run_rules(before, after, edit tx)
  expect (tx.broken_rule is none) == is_fine
}

test "a crop is never removed, and keeps its stages" {
  shorter = Crop { ..quick_corn, stages: quick_corn.stages.filter(stage => stage.starts_at < 500) }
  expect not is_allowed("al", :admin, db => db.crops.put("corn", SavedCrop { crop: shorter }))
  expect not is_allowed("al", :admin, db => db.crops.remove("corn"))
}

test "only a field's own farmer can change it" {
  seen = [Observation { day: march(9), stage: 1 }]
  expect is_allowed("ann", :farmer, db => db.fields.put("north", field_of("ann", seen: seen)))
  expect is_allowed("ann", :farmer, db => db.fields.remove("north"))
  expect not is_allowed("ann", :farmer, db => db.fields.put(each("north", "new"), field_of("bo")))

  role = each(Role.farmer, :adviser, :admin)
  expect not is_allowed("bo", role, db => db.fields.put("north", field_of("ann", seen: seen)))
  expect not is_allowed("bo", role, db => db.fields.put("north", field_of("bo")))
  expect not is_allowed("bo", role, db => db.fields.remove("north"))
}

test "nobody gains a field beyond the limit, but whoever is over it can still edit theirs" {
  (owned, id, is_fine) = each((1_999, "new", true), (2_000, "new", false), (2_001, "north", true))
  var before = sample()
  for number in 1..owned { before.fields.insert("{number}", field_of("ann")) }
  before.fields.insert("neighbor's", field_of("bo"))
  var after = copy before
  var tx = saved_state.fake_tx("ann", march(10).start_of_day(), Role.farmer.rank())
  after.fields.put(id, field_of("ann", seen: [Observation { day: march(9), stage: 1 }]))
  saved_state.run_rules(before, after, edit tx)
  expect (tx.broken_rule is none) == is_fine
}

test "a field's crop exists, and has each stage that was seen" {
  seen = [Observation { day: march(9), stage: 5 }]
  expect not is_allowed("ann", :farmer, db => db.fields.put("north", field_of("ann", seen: seen)))
  expect not is_allowed("ann", :farmer, db => db.fields.put("north", field_of("ann", "rice")))
}

test "nothing is seen on a day that hasn't come" {
  seen = [Observation { day: march(11), stage: 1 }]
  expect not is_allowed("ann", :farmer, db => db.fields.put("north", field_of("ann", seen: seen)))
}

// A field that was last seen at a stage on this day of March.
fn seen_on(day: Int, harvested_on: Date? = none, crop_id: Str = "corn") -> Field {
  observations = [
    Observation { day: march(2), stage: 0 },
    Observation { day: march(day), stage: 4 },
  ]
  planting = Planting { planted_on: march(1), observations }
  Field { name: "North", crop_id, planting, harvested_on }
}

// Returns the rule that refuses this edit of Ann's field, at noon on March 10.
fn rule_against(was: Field, wanted: Field) -> Text? {
  var before = sample()
  before.crops.insert("popcorn", SavedCrop { crop: quick_corn })
  before.fields.put("north", Private("ann", was))
  var after = copy before
  var tx = saved_state.fake_tx("ann", march(10).start_of_day() + 12h, Role.farmer.rank())
  after.fields.put("north", Private("ann", wanted))
  saved_state.run_rules(before, after, edit tx)
  tx.broken_rule.map(rule => "{rule}")
}

test "an observation that a change of time zone has left ahead of today can stay, but not move" {
  expect rule_against(seen_on(5), seen_on(10)) is none
  expect rule_against(seen_on(11), Field { ..seen_on(11), name: "Top" }) is none
  expect rule_against(seen_on(11), seen_on(12)) == "nothing is seen on a day that hasn't come"
}

test "nothing is seen after the harvest, whichever of the two is saved second" {
  rule = "nothing is seen after the harvest"
  expect rule_against(seen_on(5, march(7)), seen_on(7, march(7))) is none
  expect rule_against(seen_on(5, march(7)), seen_on(8, march(7))) == rule
  expect rule_against(seen_on(8), seen_on(8, march(7))) == rule
  expect rule_against(seen_on(8, march(9)), seen_on(8, march(7))) == rule

  from_earlier_release = seen_on(8, march(7))
  expect rule_against(from_earlier_release, Field { ..from_earlier_release, name: "Top" }) is none
}

test "an observation never moves to another crop" {
  unseen = Field { ..seen_on(5), planting: Planting { planted_on: march(1) } }
  expect rule_against(unseen, Field { ..unseen, crop_id: "popcorn" }) is none
  expect rule_against(seen_on(5), seen_on(5, crop_id: "popcorn"))
    == "an observation never moves to another crop"
}

test "a later planting date leaves no tip done" {
  planted = Field { name: "North", crop_id: "corn", planting: Planting { planted_on: march(2) } }
  marked = Field { ..planted, done_tips: Set.of(["scout"]) }
  (earlier, later) = (Planting { planted_on: march(1) }, Planting { planted_on: march(3) })
  expect rule_against(planted, marked) is none
  expect rule_against(marked, Field { ..marked, planting: earlier }) is none
  expect rule_against(marked, Field { ..planted, planting: later }) is none
  expect rule_against(marked, Field { ..marked, planting: later })
    == "a later planting date leaves no tip done"
}

fn tip_by(author_id: Str, crop_id: Str = "corn", last_stage: Int = 1) -> SavedTip {
  SavedTip { tip: Tip { crop_id, first_stage: 0, last_stage, title: "Scout" }, author_id }
}

test "only an adviser can change a tip, and it carries their name" {
  expect is_allowed("wu", :adviser, db => db.tips.put(each("scout", "new"), tip_by("wu")))
  expect not is_allowed("wu", :adviser, db => db.tips.put("scout", tip_by("vi", last_stage: 2)))
  expect not is_allowed("ann", :farmer, db => db.tips.put("new", tip_by("ann")))
  expect not is_allowed("ann", :farmer, db => db.tips.remove("scout"))
}

test "a tip's crop exists, and has its stages" {
  expect not is_allowed("vi", :adviser, db => db.tips.put("scout", tip_by("vi", "rice")))
  expect not is_allowed("vi", :adviser, db => db.tips.put("scout", tip_by("vi", last_stage: 5)))
}
