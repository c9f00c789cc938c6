import calls { Edit }
import test_tabs { css }
import server/scenarios
import ./account { joined, signed_in }
import ./actions { observe, plant }
import ./boards { open_season }
import ./fields { FieldDetails }
import ./helpers { february, march, quick_corn }
import ./main { play }
import ./standings

with scenarios

test "what a farmer sees replaces the estimate, until they remove it" with test_tabs {
  play(() => {
    (crop_id, ann) = (open_season(signed_in("admin"), missing: [12]), joined("ann"))
    farm = ann.open_tab("/fields/{plant(ann, "North", crop_id, february(10))}")
    expect farm.texts(css(".stats dd"))[..3] == ["Silking", "Estimated from warmth", "340"]
    expect farm.is_visible("No temperature for Feb 12.")

    // Halfway from 150 to 300 is 225, and February 27 and 28 add 40. The missing day was before
    // this, so it no longer matters.
    farm.click("Report a stage")
    farm.click("Six leaves")
    farm.click("Save")
    expect farm.count(css("dialog .field-error")) == 1
    farm.type("How far into it", "About halfway")
    farm.type("Seen on", "2027-02-26")
    farm.type("Note", "Wet corner")
    farm.click("Save")
    expect farm.texts(css(".stats dd"))[..3]
      == ["Six leaves", "From what was seen on Feb 26", "265"]
    expect farm.texts(css(".observations .seen")) == ["Six leaves, about halfway"]
    expect farm.is_visible("Feb 26 · Wet corner") and farm.count(css(".alert")) == 0

    farm.click("Remove Feb 26")
    farm.click("Remove")
    expect farm.texts(css(".stats dd"))[..3] == ["Silking", "Estimated from warmth", "340"]
  })
}

test "a report that can't be true is refused, with the reason" {
  play(() => {
    (crop_id, ann) = (open_season(signed_in("admin")), joined("ann"))
    id = plant(ann, "North", crop_id, february(10))
    observe(ann, id, february(20), 2)
    expect observe(ann, id, march(2), 3) fails e and e.message == "That day hasn't come yet."
    expect observe(ann, id, february(9), 0) fails e and e.message.contains("before the field was")
    expect observe(ann, id, february(25), 5) fails e and e.message.contains("isn't a stage")
    expect observe(ann, id, february(21), 1) fails e and e.message.contains("Six leaves on Feb 20")
    expect observe(ann, id, february(19), 3) fails e and e.message.contains("Six leaves on Feb 20")
  })
}

test "reports are kept in the order of their days, one for each" {
  play(() => {
    (crop_id, ann) = (open_season(signed_in("admin")), joined("ann"))
    id = plant(ann, "North", crop_id, february(10))
    for (day, stage) in [(20, 3), (15, 1), (20, 2)] { observe(ann, id, february(day), stage) }
    page = ann.send(Server.standings.one(id))
    expect page.observations.map(it => (it.day.day, it.stage)) == [(15, 1), (20, 2)]
    expect page.standing.warmth == 150 + 8 * 20

    replaced = Seen.of(Observation { day: february(20), stage: 3 })
    expect ann.send(Server.observations.remove(id, replaced)) fails e
      and e.code == "changed_elsewhere"
  })
}

test "editing a field can't strand an observation" {
  play(() => {
    (admin, ann) = (signed_in("admin"), joined("ann"))
    id = plant(ann, "North", open_season(admin), february(10))
    popcorn = admin.send(Server.crops.add(Crop { ..quick_corn, name: "Popcorn" }))
    observe(ann, id, february(20), 2)
    was = ann.send(Server.fields.details(id))
    changed = each(
      FieldDetails { ..was, crop_id: popcorn },
      FieldDetails { ..was, planted_on: february(21) },
    )
    expect ann.send(Server.fields.update(id, Edit.of(was, changed))) fails e
      and e.message.contains("Remove th")

    of_popcorn = Server.observations.report(id, popcorn, Observation { day: march(1), stage: 3 })
    expect ann.send(of_popcorn) fails e and e.message.contains("isn't a stage")
  })
}

test "only a field's farmer reports on it" {
  play(() => {
    (admin, ann) = (signed_in("admin"), joined("ann"))
    crop_id = open_season(admin)
    id = plant(ann, "North", crop_id, february(10))
    seen = Observation { day: february(20), stage: 2 }
    ann.send(Server.observations.report(id, crop_id, seen))
    for other in [joined("bo"), admin] {
      expect other.send(Server.observations.report(id, crop_id, seen)) fails e
        and e.kind is :not_found
      expect other.send(Server.observations.remove(id, Seen.of(seen))) fails e
        and e.kind is :not_found
    }
  })
}
