import calls { Edit }
import test_tabs { css }
import server/scenarios { becomes_true, wait }
import ./account { joined, signed_in }
import ./actions { configure, enter, observe, plant }
import ./boards { open_season }
import ./crops
import ./fields { FieldDetails }
import ./helpers { february, march, quick_corn }
import ./main { play }

with scenarios

test "each field's card has its own stage, and says when the next is due" with test_tabs {
  play(() => {
    (crop_id, ann) = (open_season(signed_in("admin"), missing: [10]), joined("ann"))
    _ = plant(ann, "A plan", crop_id, march(9))
    _ = plant(ann, "Late", crop_id, february(24))  // 4 days make 80, which is 70 short of 150.
    _ = plant(ann, "Early", crop_id, february(3))  // 24 days make 480.
    farm = ann.open_tab("/fields")
    expect farm.texts(css(".field-card h3")) == ["Early", "Late", "A plan"]
    expect farm.texts(css(".stage")) == ["Silking", "Emerged", "Not planted yet"]
    expect farm.texts(css(".next")) == ["Mature in about 1 day", "Six leaves in about 4 days"]
    expect farm.texts(css(".field-card .badge")) == ["1 day missing"]
    expect farm.count(css(".reached")) == 4 + 2
  })
}

test "a field names its missing days, and catches up when one is entered" with test_tabs {
  play(() => {
    (admin, ann) = (signed_in("admin"), joined("ann"))
    crop_id = open_season(admin, missing: [5, 19, 22, 23, 24])
    farm = ann.open_tab("/fields/{plant(ann, "North", crop_id, february(17))}")
    expect farm.texts(css(".stats dd"))
      == ["Emerged", "Estimated from warmth", "140", "degree days", "Six leaves", "in about 1 day"]
    expect farm.is_visible("No temperature for Feb 19, Feb 22 to Feb 24.")

    enter(admin, february(23), 51, 72)  // This adds 11.5.
    expect becomes_true(15s, () => farm.is_visible("No temperature for Feb 19, Feb 22, Feb 24."))
    expect farm.texts(css(".stats dd"))
      == ["Six leaves", "Estimated from warmth", "151", "degree days", "Silking", "in about 8 days"]
  })
}

test "missing days from an earlier year are named with their year" with test_tabs {
  play(() => {
    (crop_id, ann) = (open_season(signed_in("admin")), joined("ann"))
    _ = plant(ann, "North", crop_id, Date { year: 2026, month: 1, day: 27 })
    expect ann.open_tab("/").texts(css(".alert strong"))
      == ["No temperature for Jan 28, 2026 to Jan 31."]
  })
}

test "with no recent warmth, the next stage is given in degree days" with test_tabs {
  play(() => {
    (admin, ann) = (signed_in("admin"), joined("ann"))
    _ = plant(ann, "North", admin.send(Server.crops.add(quick_corn)), february(27))
    enter(admin, february(28), 20, 45)
    expect ann.open_tab("/fields").texts(css(".next")) == ["Emerged in 50 degree days"]
  })
}

test "a harvest stops the count, and can be undone" with test_tabs {
  play(() => {
    (admin, ann) = (signed_in("admin"), joined("ann"))
    id = plant(ann, "North", open_season(admin), february(24))
    enter(admin, march(1), 60, 80)
    farm = ann.open_tab("/fields/{id}")
    farm.click("Mark harvested")
    farm.close()
    wait(72h)
    enter(admin, march(3), 60, 80)

    later = ann.open_tab("/fields/{id}")
    expect later.texts(css(".stats dd")) == ["Harvested Mar 1", "100", "degree days"]
    expect later.count(css(".alert")) == 0
    later.click("Undo harvest")
    expect later.is_visible("120") and later.is_visible("No temperature for Mar 2.")
  })
}

test "a field isn't harvested before it's planted" {
  play(() => {
    (crop_id, ann) = (open_season(signed_in("admin")), joined("ann"))
    planned = plant(ann, "North", crop_id, march(2))
    expect ann.send(Server.fields.set_harvested(planned, true)) fails e
      and e.message == "This field hasn't been planted yet."
  })
}

test "a harvest isn't dated before what was seen, even if a change of time zone moves today back" {
  play(() => {
    (admin, ann) = (signed_in("admin"), joined("ann"))
    id = plant(ann, "North", open_season(admin), february(25))
    observe(ann, id, march(1), 4)
    configure(admin, zone: "Pacific/Honolulu")  // It's still February 28 there.
    ann.send(Server.fields.set_harvested(id, true))
    field = copy ann.send(Server.standings.one(id)).standing
    expect field.harvested_on == march(1) and field.stage_name == "Mature"
  })
}

test "a card's plant gains leaves with its stage" with test_tabs {
  play(() => {
    (crop_id, ann) = (open_season(signed_in("admin")), joined("ann"))
    (day, leaves, ripe) = each((28, 0, 0), (24, 3, 0), (1, 8, 1))
    _ = plant(ann, "North", crop_id, february(day))
    farm = ann.open_tab("/fields")
    expect farm.count(css(".leaf")) == leaves and farm.count(css(".ripe")) == ripe
  })
}

test "the warmth so far and the warmth to go add up to the next stage's total" {
  play(() => {
    (admin, ann) = (signed_in("admin"), joined("ann"))
    id = plant(ann, "North", admin.send(Server.crops.add(quick_corn)), february(27))
    enter(admin, february(28), 50, 99)  // The cap makes this 18.
    enter(admin, march(1), 40, 51)      // This adds 0.5.
    field = copy ann.send(Server.standings.one(id)).standing
    expect field.warmth == 18 and field.next?.countdown == Countdown { warmth: 32, days: 4 }
  })
}

test "a harvested field leaves the first screen, and takes no later date" with test_tabs {
  play(() => {
    (crop_id, ann) = (open_season(signed_in("admin")), joined("ann"))
    (id, _) = (plant(ann, "North", crop_id, february(1)), plant(ann, "South", crop_id, february(1)))
    ann.send(Server.fields.set_harvested(id, true))
    wait(48h)
    expect observe(ann, id, march(2), 4) fails e
      and e.message.contains("after the field was harvested")
    was = ann.send(Server.fields.details(id))
    replanting =
      Server.fields.update(id, Edit.of(was, FieldDetails { ..was, planted_on: march(2) }))
    expect ann.send(replanting) fails e and e.message.contains("after the harvest")
    expect ann.open_tab("/").texts(css(".field-card h3")) == ["South"]
  })
}
