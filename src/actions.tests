// What people do in a scene, as the calls that their pages would send.
import calls { Edit }
import time { Date }
import server/scenarios { TestClient, wait }
import ../share/observation { Observation }
import ../share/temperature { Degrees, Reading, Unit }
import ../share/tip { Tip }
import ./advice
import ./crops
import ./district { Settings }
import ./fields { FieldDetails }
import ./helpers { crop_edit, quick_corn }
import ./observations
import ./sample
import ./standings
import ./tips
import ./weather

// Lets an open page hear of a change.
pub fn catch_up() { wait(5s) }

// ## Admins and advisers

pub fn configure(admin: TestClient, zone: Str = "UTC", unit: Unit = :fahrenheit) {
  was = admin.send(Server.district.settings()).settings
  _ = admin.send(Server.district.update(Edit.of(was, Settings { name: "Elm Valley", zone, unit })))
}

// Enters the temperature of a day that has none.
pub fn enter(adviser: TestClient, day: Date, low: Degrees, high: Degrees) {
  _ = adviser.send(Server.weather.record(day, Edit.of(none, some(Reading { low, high }))))
}

// Gives the same temperature to each of these days that has none.
pub fn fill(adviser: TestClient, first: Date, last: Date, low: Int, high: Int) {
  lines = first.through(last).map(day => "{day},{high},{low}")
  _ = adviser.send(Server.weather.paste(lines.join("\n")))
}

pub fn post_tip(
  adviser: TestClient,
  title: Str,
  crop_id: Str,
  first_stage: Int,
  last_stage: Int,
) -> Text {
  adviser.send(Server.tips.post(Tip { crop_id, first_stage, last_stage, title }))
}

// Open pages have heard of it by the time that this returns.
pub fn move_tip(adviser: TestClient, id: Str, first_stage: Int, last_stage: Int) {
  was = adviser.send(Server.tips.one(id))
  _ = adviser.send(Server.tips.update(id, Edit.of(was, Tip { ..was, first_stage, last_stage })))
  catch_up()
}

// ## Farmers

pub fn plant(farmer: TestClient, name: Str, crop_id: Str, planted_on: Date) -> Text {
  farmer.send(Server.fields.add(FieldDetails { name, crop_id, planted_on }))
}

pub fn plant_shared(farmer: TestClient, name: Str, crop_id: Str, planted_on: Date) -> Text {
  farmer.send(Server.fields.add(FieldDetails { name, crop_id, planted_on, is_shared: true }))
}

pub fn move_planting(farmer: TestClient, id: Str, planted_on: Date) {
  was = farmer.send(Server.fields.details(id))
  _ = farmer.send(Server.fields.update(id, Edit.of(was, FieldDetails { ..was, planted_on })))
}

pub fn set_shared(farmer: TestClient, id: Str, is_shared: Bool) {
  was = farmer.send(Server.fields.details(id))
  _ = farmer.send(Server.fields.update(id, Edit.of(was, FieldDetails { ..was, is_shared })))
}

// Reports a stage as just begun.
pub fn observe(farmer: TestClient, id: Str, day: Date, stage: Int) {
  crop_id = copy farmer.send(Server.standings.one(id)).crop_id
  farmer.send(Server.observations.report(id, crop_id, Observation { day, stage }))
}

pub fn due_titles(farmer: TestClient) -> List<Text> {
  farmer.send(Server.advice.mine()).map(advice => advice.posted.tip.title)
}

// ## Outsiders

// two_worlds can't make up arguments for these, so each outsider sends them in the scene.
pub fn try_advisers_writes(outsider: TestClient, crop_id: Str) {
  _ = outsider.post_call(Server.weather.paste("2027-02-01,60,40"))
  _ = outsider.post_call(Server.crops.add(quick_corn))
  _ = outsider.post_call(Server.crops.update(crop_id, crop_edit(quick_corn, quick_corn)))
  _ = outsider.post_call(Server.tips.post(Tip {
    crop_id,
    first_stage: 0,
    last_stage: 1,
    title: "Scout",
  }))

  _ = outsider.post_call(Server.sample.load())
}
