import test_tabs { css }
import server/scenarios { anonymous }
import ./account { joined, signed_in }
import ./actions { plant }
import ./crops
import ./helpers { february, march, quick_corn }
import ./main { play }
import ./standings

with scenarios

test "a farmer adds a field, corrects it and deletes it" with test_tabs {
  play(() => {
    _ = signed_in("admin").send(Server.crops.add(quick_corn))
    ann = joined("ann")
    farm = ann.open_tab("/fields")
    farm.click("Add a field")
    expect farm.value("Planting date") == "2027-03-01"
    farm.type("Field name", "North")
    farm.type("Crop", "Corn")
    farm.type("Planting date", "2020-02-10")
    farm.click("Add field")
    expect farm.has_text(css("form"), "has to be in the past two years")
    farm.type("Planting date", "2027-02-10")
    farm.click("Add field")
    expect farm.has_text(css("main"), "Corn, planted Feb 10, 2027")

    farm.click("Edit")
    farm.type("Planting date", "2027-02-12")
    farm.click("Save")
    expect farm.has_text(css("main"), "Corn, planted Feb 12, 2027")

    farm.click("Edit")
    farm.click("Delete field")
    farm.click("Delete")
    expect farm.address() == "/fields" and ann.send(Server.standings.mine()).is_empty()
  })
}

test "nobody else can read, change or delete a field, not even an admin" {
  play(() => {
    (admin, ann) = (signed_in("admin"), joined("ann"))
    id = plant(ann, "North", admin.send(Server.crops.add(quick_corn)), february(1))
    was = ann.send(Server.fields.details(id))
    renaming = Server.fields.update(id, Edit.of(was, FieldDetails { ..was, name: "Mine" }))
    for other in [joined("bo"), admin] {
      expect other.send(Server.standings.mine()).is_empty()
      expect other.send(Server.fields.details(id)) fails e and e.kind is :not_found
      expect other.send(Server.standings.one(id)) fails e and e.kind is :not_found
      expect other.send(Server.fields.set_harvested(id, true)) fails e and e.kind is :not_found
      expect other.send(renaming) fails e and e.kind is :not_found
      expect other.send(Server.fields.delete(id, Seen.of(was))) fails e and e.kind is :not_found
    }

    expect anonymous().send(Server.fields.details(id)) fails e and e.kind is :signed_out
    expect ann.send(Server.fields.details(id)) == was
  })
}

test "a planting date can be up to two years ago, or up to a year ahead" {
  play(() => {
    (crop_id, ann) = (signed_in("admin").send(Server.crops.add(quick_corn)), joined("ann"))
    for (days, is_allowed) in [(-731, false), (-730, true), (365, true), (366, false)] {
      planted_on = march(1).plus_days(days) else panic("that's near 2027")
      reply = ann.post_call(Server.fields.add(FieldDetails { name: "North", crop_id, planted_on }))
      expect reply.status() == if is_allowed { 200 } else { 400 }
    }
  })
}

test "a retired crop can't be planted, but its fields can still be edited" {
  play(() => {
    (admin, ann) = (signed_in("admin"), joined("ann"))
    crop_id = admin.send(Server.crops.add(quick_corn))
    id = plant(ann, "North", crop_id, february(1))
    admin.send(Server.crops.set_retired(crop_id, true))
    expect plant(ann, "South", crop_id, february(1)) fails e
      and e.message == "Corn is no longer offered."
    expect plant(ann, "South", "rice", february(1)) fails e
      and e.message == "Choose one of the crops."
    was = ann.send(Server.fields.details(id))
    _ = ann.send(Server.fields.update(id, Edit.of(was, FieldDetails { ..was, name: "Top" })))
  })
}

test "a screen that's behind can't overwrite or delete a field" {
  play(() => {
    ann = joined("ann")
    id = plant(ann, "North", signed_in("admin").send(Server.crops.add(quick_corn)), february(1))
    was = ann.send(Server.fields.details(id))
    renaming = Server.fields.update(id, Edit.of(was, FieldDetails { ..was, name: "Top" }))
    _ = ann.send(Server.fields.update(id, Edit.of(was, FieldDetails { ..was, notes: "Clay" })))
    expect ann.send(renaming) fails e and e.code == "changed_elsewhere"
    expect ann.send(Server.fields.delete(id, Seen.of(was))) fails e
      and e.code == "changed_elsewhere"
  })
}
