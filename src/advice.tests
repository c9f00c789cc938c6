import test_tabs { css }
import server/scenarios { becomes_true }
import ../share/crop { Crop }
import ./account { joined, signed_in }
import ./actions { configure, due_titles, enter, observe, plant, post_tip }
import ./boards { open_season, season_with_tips }
import ./crops
import ./fields
import ./helpers { february, march, quick_corn }
import ./main { play }

with scenarios

test "neighbors who planted three weeks apart get different advice" with test_tabs {
  play(() => {
    (crop_id, ann, bo) = (season_with_tips(signed_in("admin")), joined("ann"), joined("bo"))
    _ = plant(ann, "North", crop_id, february(4))  // 24 days make 480, and it's silking.
    _ = plant(bo, "South", crop_id, february(25))  // 3 days make 60, and it has emerged.
    (early, late) = (ann.open_tab("/"), bo.open_tab("/"))
    expect early.texts(css(".tip h3")) == ["Watch for rust", "Keep records"]
    expect early.texts(css(".tip .badge")) == ["Expires in about 1 day", "Until harvest"]
    expect early.texts(css(".urgent h3")) == ["Watch for rust"]
    expect late.texts(css(".tip h3")) == ["Count the stand", "Side-dress", "Keep records"]
    expect late.texts(css(".tip .badge"))
      == ["Expires in about 5 days", "Expires in about 12 days", "Until harvest"]
  })
}

test "a tip leaves an open page just as its stage ends" with test_tabs {
  play(() => {
    (admin, ann) = (signed_in("admin"), joined("ann"))
    _ = plant(ann, "North", season_with_tips(admin), february(21))  // 7 days make 140.
    farm = ann.open_tab("/")
    expect farm.is_visible("Count the stand")
    enter(admin, march(1), 50, 70)  // This makes exactly 150.
    expect becomes_true(15s, () => farm.texts(css(".tip h3")) == ["Side-dress", "Keep records"])
  })
}

test "a tip that's posted after its stage has passed never appears" {
  play(() => {
    (admin, ann) = (signed_in("admin"), joined("ann"))
    crop_id = open_season(admin)
    _ = plant(ann, "North", crop_id, february(4))
    _ = post_tip(admin, "Too late", crop_id, 0, 2)
    expect due_titles(ann).is_empty()
  })
}

test "advice follows what the farmer saw" {
  play(() => {
    (crop_id, ann) = (season_with_tips(signed_in("admin")), joined("ann"))
    id = plant(ann, "North", crop_id, february(25))
    observe(ann, id, march(1), 3)
    expect due_titles(ann) == ["Watch for rust", "Keep records"]
  })
}

test "a tip doesn't come back when a change of time zone moves today before what was seen" {
  play(() => {
    (admin, ann) = (signed_in("admin"), joined("ann"))
    id = plant(ann, "North", season_with_tips(admin), february(25))
    observe(ann, id, march(1), 3)
    configure(admin, zone: "Pacific/Honolulu")  // It's still February 28 there.
    expect due_titles(ann) == ["Watch for rust", "Keep records"]
  })
}

test "a tip doesn't come back when a change of time zone moves today before a temperature" {
  play(() => {
    (admin, ann) = (signed_in("admin"), joined("ann"))
    _ = plant(ann, "North", season_with_tips(admin), february(21))  // 7 days make 140.
    enter(admin, march(1), 60, 80)
    expect due_titles(ann) == ["Side-dress", "Keep records"]
    configure(admin, zone: "Pacific/Honolulu")  // It's still February 28 there.
    expect due_titles(ann) == ["Side-dress", "Keep records"]
  })
}

test "a field that's planned or harvested gets no advice" {
  play(() => {
    (admin, ann) = (signed_in("admin"), joined("ann"))
    crop_id = open_season(admin)
    _ = post_tip(admin, "All season", crop_id, 0, 4)
    _ = plant(ann, "Tomorrow's", crop_id, march(2))
    expect due_titles(ann).is_empty()
    id = plant(ann, "Today's", crop_id, march(1))
    expect due_titles(ann) == ["All season"]
    ann.send(Server.fields.set_harvested(id, true))
    expect due_titles(ann).is_empty()
  })
}

test "across crops, days decide what's urgent, and not degree days" {
  play(() => {
    (admin, ann) = (signed_in("admin"), joined("ann"))
    corn_id = open_season(admin)
    wheat_id = admin.send(Server.crops.add(Crop { ..quick_corn, name: "Wheat", base: 30 }))
    _ = post_tip(admin, "For corn", corn_id, 1, 1)
    _ = post_tip(admin, "For wheat", wheat_id, 2, 2)
    _ = plant(ann, "North", corn_id, february(25))   // It has 90 to go, at 20 a day.
    _ = plant(ann, "South", wheat_id, february(24))  // It has 140 to go, at 40 a day.
    expect due_titles(ann) == ["For wheat", "For corn"]
  })
}

test "a tip is shown once for several fields, and is done in each by itself" with test_tabs {
  play(() => {
    (crop_id, ann) = (season_with_tips(signed_in("admin")), joined("ann"))
    _ = plant(ann, "Late", crop_id, february(25))       // It's at 60.
    early = plant(ann, "Early", crop_id, february(15))  // It's at 260, so 40 from silking.
    farm = ann.open_tab("/")
    expect farm.texts(css(".to-do h3")) == ["Side-dress", "Count the stand", "Keep records"]
    expect farm.texts(css(".urgent a")) == ["Early", "Late"]

    farm.click("Done: Side-dress in Early")
    expect farm.texts(css(".to-do h3")) == ["Count the stand", "Side-dress", "Keep records"]
    farm.visit("/fields/{early}")
    expect farm.texts(css(".to-do h3")) == ["Keep records"]
    farm.click("Done (1)")
    farm.click("Undo: Side-dress in Early")
    expect farm.texts(css(".to-do h3")) == ["Side-dress", "Keep records"]
  })
}

test "nobody else reads a field's advice, or marks it done" {
  play(() => {
    (crop_id, ann, bo) = (season_with_tips(signed_in("admin")), joined("ann"), joined("bo"))
    id = plant(ann, "North", crop_id, february(25))
    tip_id = copy ann.send(Server.advice.mine())[0].posted.id
    expect bo.send(Server.advice.for_field(id)) fails e and e.kind is :not_found
    expect bo.send(Server.advice.set_done(id, tip_id, true)) fails e and e.kind is :not_found
  })
}

test "a tip stands out in its last three days" with test_tabs {
  play(() => {
    (crop_id, ann) = (season_with_tips(signed_in("admin")), joined("ann"))
    _ = plant(ann, "Three days", crop_id, february(23))  // It's at 100, so 50 from the stage's end.
    _ = plant(ann, "Four days", crop_id, february(24))
    expect ann.open_tab("/").texts(css(".badge.danger")) == ["Expires in about 3 days"]
  })
}
