// What moving a planting date does to the tips that were marked done.
import calls { Edit }
import tasks
import test_tabs { css }
import server/scenarios { becomes_true, kill, start, wait }
import ./actions { enter, move_planting, observe, plant, set_shared }
import ./advice
import ./boards { Farm, open_farm }
import ./fields { FieldDetails }
import ./helpers { february, march }
import ./main { play }
import ./standings

with scenarios

const warning = "done marks will be cleared"

// Ann has marked "Count the stand" done in North and South, which both have 150. It's due from 100
// to 300.
fn farm_with_marks() -> Farm {
  farm = open_farm(history: :no_years)
  south = plant(farm.ann, "South", farm.crop_id, february(14))
  for id in [farm.north, south] {
    farm.ann.send(Server.advice.set_done(id, farm.tip_ids[1], true))
  }

  farm
}

// Each field's warmth, and what has become of that tip there.
fn Farm.summary(self) -> List<Text> {
  due = @ann.send(Server.advice.mine()).filter(it => it.posted.id == @tip_ids[1])
  @ann.send(Server.standings.mine()).sorted_by(field => field.name).map(field => {
    tip = match due.first_where(it => it.field_id == field.id)?.is_done {
      some(true) => "done"
      some(false) => "to do"
      none => "not shown"
    }

    "{field.name}: {field.warmth}, {tip}"
  })
}

test "a later date clears that field's marks, as its form says, and no other's" with test_tabs {
  play(() => {
    farm = farm_with_marks()
    tab = farm.ann.open_tab("/fields/{farm.north}/edit")
    expect not tab.has_text(css("form"), warning)
    tab.type("Planting date", "2027-02-16")
    expect tab.has_text(css("form"), warning)
    tab.click("Save")
    expect farm.summary() == ["North: 130, to do", "South: 150, done"]

    tab.visit("/")
    expect tab.texts(css(".to-do a")) == ["North"] and tab.is_visible("Done (1)")
    tab.click("Done: Count the stand in North")
    expect farm.summary() == ["North: 130, done", "South: 150, done"]
  })
}

test "an earlier date, a new name and sharing all keep the marks" with test_tabs {
  play(() => {
    farm = farm_with_marks()
    tab = farm.ann.open_tab("/fields/{farm.north}/edit")
    tab.type("Planting date", "2027-02-12")
    expect not tab.has_text(css("form"), warning)
    tab.click("Save")
    expect farm.summary() == ["North: 170, done", "South: 150, done"]

    tab.click("Edit")
    tab.type("Field name", "Hill")
    tab.click("Save")
    expect farm.summary() == ["Hill: 170, done", "South: 150, done"]
    set_shared(farm.ann, farm.north, true)
    expect farm.summary() == ["Hill: 170, done", "South: 150, done"]
  })
}

test "a replanted field gets its tip again when it reaches the stage" {
  play(() => {
    farm = farm_with_marks()
    move_planting(farm.ann, farm.north, march(1))
    expect farm.summary() == ["North: 0, not shown", "South: 150, done"]
    wait(240h)
    for day in 2..=11 { enter(farm.admin, march(day), 50, 70) }
    expect farm.summary() == ["North: 100, to do", "South: 250, done"]
  })
}

test "a later date that's refused keeps the marks" {
  play(() => {
    farm = farm_with_marks()
    observe(farm.ann, farm.north, february(25), 1)
    expect move_planting(farm.ann, farm.north, february(27)) fails e
      and e.message == "You saw this crop before that date. Remove that observation first."
    expect farm.summary() == ["North: 140, done", "South: 150, done"]
  })
}

test "a mark is cleared while its tip isn't due, and no earlier date or restart brings it back" {
  play(() => {
    farm = farm_with_marks()
    move_planting(farm.ann, farm.north, february(1))
    farm.ann.send(Server.fields.set_harvested(farm.north, true))
    expect farm.summary() == ["North: 280, not shown", "South: 150, done"]
    move_planting(farm.ann, farm.north, march(1))
    farm.ann.send(Server.fields.set_harvested(farm.north, false))
    move_planting(farm.ann, farm.north, february(14))
    kill()
    start([])
    expect farm.summary() == ["North: 150, to do", "South: 150, done"]
  })
}

test "the warning follows both the typed date and the saved one" with test_tabs {
  play(() => {
    farm = farm_with_marks()
    tab = farm.ann.open_tab("/fields/{farm.north}/edit")
    for (typed, is_later) in [
      ("2027-02-15", true),
      ("2027-02-14", false),
      ("2028-01-01", true),
      ("", false),
      ("2027-02-12", false),
    ] {
      tab.type("Planting date", typed)
      expect tab.has_text(css("form"), warning) == is_later
    }

    move_planting(farm.ann, farm.north, february(10))  // She does this on another device.
    expect becomes_true(15s, () => tab.has_text(css("form"), warning))
  })
}

test "a later date that's sent twice doesn't clear a mark that was made in between" {
  play(() => {
    farm = farm_with_marks()
    was = farm.ann.send(Server.fields.details(farm.north))
    wanted = FieldDetails { ..was, planted_on: february(16) }
    moving = Server.fields.update(farm.north, Edit.of(was, wanted))
    same_call = farm.ann.with_header("idempotency-key", "replant")
    _ = same_call.send(moving)
    farm.ann.send(Server.advice.set_done(farm.north, farm.tip_ids[1], true))
    _ = same_call.send(moving)
    expect farm.summary() == ["North: 130, done", "South: 150, done"]
  })
}

test "changes that are sent along with a later date don't put the old marks back" {
  play(() => {
    farm = farm_with_marks()
    was = farm.ann.send(Server.fields.details(farm.north))
    moving = Edit.of(was, FieldDetails { ..was, planted_on: february(16) })
    simulate(only: [], () => {
      sent = [
        farm.ann.new_call(Server.fields.update(farm.north, moving)),
        farm.ann.new_call(Server.fields.set_harvested(farm.north, false)),
      ]

      expect tasks.map_index(sent.size, i => sent[i].send().status()) == [200, 200]
    })

    expect farm.summary() == ["North: 130, to do", "South: 150, done"]
  })
}
