// What moving a planting date does to the tips that were marked done.
import calls { Edit }
import tasks
import test_tabs { css }
import server/scenarios { TestClient, becomes_true, kill, start, wait }
import ../share/crop { Crop, Stage }
import ./account { joined, signed_in }
import ./actions { enter, move_planting, observe, plant, post_tip, set_shared }
import ./advice
import ./crops
import ./fields { FieldDetails }
import ./helpers { february, march }
import ./main { play }
import ./standings
import ./weather

with scenarios

const warning = "done marks will be cleared"

data Farm { admin: TestClient, ann: TestClient, north: Text, tip_id: Text }

// Each day adds 10, and the tip is due from 100 to 300. Ann has marked it done in North and South,
// which both have 150.
fn open_farm() -> Farm {
  (admin, ann) = (signed_in("admin"), joined("ann"))
  days = february(1).through(march(1)).map(day => "{day},70,50")
  _ = admin.send(Server.weather.paste(days.join("\n")))
  stages: List<Stage> = [
    Stage { name: "Planted", starts_at: 0 },
    Stage { name: "Emerged", starts_at: 100 },
    Stage { name: "Three leaves", starts_at: 300 },
  ]

  crop_id = admin.send(Server.crops.add(Crop { name: "Corn", base: 50, cap: 86, stages }))
  tip_id = post_tip(admin, "Count the stand", crop_id, 1, 1)
  ids = ["North", "South"].map(name => plant(ann, name, crop_id, february(14)))
  for id in ids { ann.send(Server.advice.set_done(id, tip_id, true)) }
  Farm { admin, ann, north: ids[0], tip_id }
}

// Each field's warmth, and what has become of the tip there.
fn Farm.summary(self) -> List<Text> {
  due = @ann.send(Server.advice.mine())
  @ann.send(Server.standings.mine()).sorted_by(field => field.name).map(field => {
    tip = match due.first_where(it => it.field_id == field.id)?.is_done {
      some(true) => "done"
      some(false) => "to do"
      none => "not shown"
    }

    "{field.name}: {field.warmth}, {tip}"
  })
}

test "a later date clears that field's marks, as its form says, and no other's" with test_tabs {
  play(() => {
    farm = open_farm()
    tab = farm.ann.open_tab("/fields/{farm.north}/edit")
    expect not tab.has_text(css("form"), warning)
    tab.type("Planting date", "2027-02-16")
    expect tab.has_text(css("form"), warning)
    tab.click("Save")
    expect farm.summary() == ["North: 130, to do", "South: 150, done"]

    tab.visit("/")
    expect tab.texts(css(".to-do a")) == ["North"] and tab.is_visible("Done (1)")
    tab.click("Done: Count the stand in North")
    expect farm.summary() == ["North: 130, done", "South: 150, done"]
  })
}

test "an earlier date, a new name and sharing all keep the marks" with test_tabs {
  play(() => {
    farm = open_farm()
    tab = farm.ann.open_tab("/fields/{farm.north}/edit")
    tab.type("Planting date", "2027-02-12")
    expect not tab.has_text(css("form"), warning)
    tab.click("Save")
    expect farm.summary() == ["North: 170, done", "South: 150, done"]

    tab.click("Edit")
    tab.type("Field name", "Hill")
    tab.click("Save")
    expect farm.summary() == ["Hill: 170, done", "South: 150, done"]
    set_shared(farm.ann, farm.north, true)
    expect farm.summary() == ["Hill: 170, done", "South: 150, done"]
  })
}

test "a replanted field gets its tip again when it reaches the stage" {
  play(() => {
    farm = open_farm()
    move_planting(farm.ann, farm.north, march(1))
    expect farm.summary() == ["North: 0, not shown", "South: 150, done"]
    wait(240h)
    for day in 2..=11 { enter(farm.admin, march(day), 50, 70) }
    expect farm.summary() == ["North: 100, to do", "South: 250, done"]
  })
}

test "a later date that's refused keeps the marks" {
  play(() => {
    farm = open_farm()
    observe(farm.ann, farm.north, february(25), 1)
    expect move_planting(farm.ann, farm.north, february(27)) fails e
      and e.message == "You saw this crop before that date. Remove that observation first."
    expect farm.summary() == ["North: 140, done", "South: 150, done"]
  })
}

test "a mark is cleared while its tip isn't due, and no earlier date or restart brings it back" {
  play(() => {
    farm = open_farm()
    move_planting(farm.ann, farm.north, february(1))
    farm.ann.send(Server.fields.set_harvested(farm.north, true))
    expect farm.summary() == ["North: 280, not shown", "South: 150, done"]
    move_planting(farm.ann, farm.north, march(1))
    farm.ann.send(Server.fields.set_harvested(farm.north, false))
    move_planting(farm.ann, farm.north, february(14))
    kill()
    start([])
    expect farm.summary() == ["North: 150, to do", "South: 150, done"]
  })
}

test "the warning follows both the typed date and the saved one" with test_tabs {
  play(() => {
    farm = open_farm()
    tab = farm.ann.open_tab("/fields/{farm.north}/edit")
    for (typed, is_later) in [
      ("2027-02-15", true),
      ("2027-02-14", false),
      ("2028-01-01", true),
      ("", false),
      ("2027-02-12", false),
    ] {
      tab.type("Planting date", typed)
      expect tab.has_text(css("form"), warning) == is_later
    }

    move_planting(farm.ann, farm.north, february(10))  // She does this on another device.
    expect becomes_true(15s, () => tab.has_text(css("form"), warning))
  })
}

test "a later date that's sent twice doesn't clear a mark that was made in between" {
  play(() => {
    farm = open_farm()
    was = farm.ann.send(Server.fields.details(farm.north))
    wanted = FieldDetails { ..was, planted_on: february(16) }
    moving = Server.fields.update(farm.north, Edit.of(was, wanted))
    same_call = farm.ann.with_header("idempotency-key", "replant")
    _ = same_call.send(moving)
    farm.ann.send(Server.advice.set_done(farm.north, farm.tip_id, true))
    _ = same_call.send(moving)
    expect farm.summary() == ["North: 130, done", "South: 150, done"]
  })
}

test "changes that are sent along with a later date don't put the old marks back" {
  play(() => {
    farm = open_farm()
    was = farm.ann.send(Server.fields.details(farm.north))
    moving = Edit.of(was, FieldDetails { ..was, planted_on: february(16) })
    simulate(only: [], () => {
      sent = [
        farm.ann.new_call(Server.fields.update(farm.north, moving)),
        farm.ann.new_call(Server.fields.set_harvested(farm.north, false)),
      ]

      expect tasks.map_index(sent.size, i => sent[i].send().status()) == [200, 200]
    })

    expect farm.summary() == ["North: 130, to do", "South: 150, done"]
  })
}
