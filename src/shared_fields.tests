import calls { Edit, Seen }
import tasks
import test_tabs { css }
import server/scenarios { TestClient, becomes_true, kill, start }
import ../share/observation { Observation }
import ./account { joined, signed_in }
import ./actions { observe, plant, set_shared }
import ./advice
import ./boards { season_with_tips }
import ./fields { FieldDetails }
import ./helpers { february, march }
import ./main { play }
import ./observations
import ./people { invited }
import ./season
import ./standings

with scenarios

test "an adviser reads a field for just as long as its farmer shares it" with test_tabs {
  play(() => {
    (crop_id, ann) = (season_with_tips(signed_in("admin")), joined("ann"))
    id = plant(ann, "North", crop_id, february(10))
    observe(ann, id, february(27), 2)
    _ = plant(ann, "Private", crop_id, february(10))
    set_shared(ann, plant(ann, "Planned", crop_id, march(9)), true)
    office = invited("vi", :adviser).0.open_tab("/fields")
    expect office.is_visible("No farmer is sharing a growing field.")

    farm = ann.open_tab("/fields/{id}/edit")
    farm.click("Share with the advisers")
    farm.click("Save")
    expect farm.is_visible("Shared with advisers")
    expect becomes_true(15s, () => office.is_visible("North"))
    expect office.texts(css("tbody td"))
      == ["North", "ann", "Corn", "Feb 10, 2027", "Six leaves", "170"]

    office.click("North")
    expect office.is_visible("Shared by ann") and office.is_visible("Side-dress")
    expect office.count(css("main button")) == 0 and not office.is_visible("Edit")

    set_shared(ann, id, false)
    expect becomes_true(15s, () => office.has_text(css("h1"), "isn't shared with you"))
  })
}

test "sharing lets no adviser change a field, and no farmer see it" {
  play(() => {
    (admin, ann, bo) = (signed_in("admin"), joined("ann"), joined("bo"))
    crop_id = season_with_tips(admin)
    id = plant(ann, "North", crop_id, february(10))
    set_shared(ann, id, true)
    (was, seen) = (ann.send(Server.fields.details(id)), Observation { day: march(1), stage: 3 })
    ann.send(Server.observations.report(id, crop_id, seen))
    changes = [
      Server.fields.delete(id, Seen.of(was)),
      Server.fields.set_harvested(id, true),
      Server.observations.report(id, crop_id, seen),
      Server.observations.remove(id, Seen.of(seen)),
      Server.advice.set_done(id, ann.send(Server.advice.mine())[0].posted.id, true),
    ]

    for change in changes {
      expect admin.send(change) fails e and e.message == "Only its farmer can change a field."
      expect bo.send(change) fails e and e.kind is :not_found
    }

    expect admin.send(Server.fields.update(id, Edit.of(was, was))) fails e and e.kind is :forbidden
    expect bo.send(Server.standings.one(id)) fails e and e.kind is :not_found
    expect bo.send(Server.season.of_field(id)) fails e and e.kind is :not_found
    expect bo.send(Server.shared_fields.list()) fails e and e.kind is :forbidden
  })
}

test "an adviser who becomes a farmer loses the shared fields" {
  play(() => {
    (admin, ann, (vi, vi_id)) = (signed_in("admin"), joined("ann"), invited("vi", :adviser))
    id = plant(ann, "North", season_with_tips(admin), february(10))
    set_shared(ann, id, true)
    expect vi.send(Server.standings.one(id)).farmer == "ann"
    admin.send(Server.people.set_role(vi_id, :farmer))
    expect vi.send(Server.standings.one(id)) fails e and e.kind is :not_found
  })
}

fn listed_names(adviser: TestClient) -> List<Text> {
  adviser.send(Server.shared_fields.list()).map(it => it.name).sorted()
}

test "a disabled farmer's fields leave an adviser's open page until they're enabled"
    with test_tabs {
  play(() => {
    (admin, ann, (bo, bo_id)) = (signed_in("admin"), joined("ann"), invited("bo"))
    (crop_id, (vi, _)) = (season_with_tips(admin), invited("vi", :adviser))
    creek = plant(bo, "Creek", crop_id, february(10))
    hidden = plant(bo, "Hollow", crop_id, february(10))
    set_shared(bo, creek, true)
    set_shared(ann, plant(ann, "North", crop_id, february(20)), true)
    office = vi.open_tab("/fields")
    expect office.texts(css(".row-link")) == ["Creek", "North"] and office.is_visible("1–2 of 2")

    admin.send(Server.people.set_disabled(bo_id, true))
    expect becomes_true(15s, () => office.texts(css(".row-link")) == ["North"])
    expect office.is_visible("1–1 of 1")
    kill()
    start([])
    expect vi.open_tab("/fields").texts(css(".row-link")) == ["North"]
    expect office.texts(css(".row-link")) == ["North"]
    expect vi.open_tab("/fields/{creek}").is_visible("Shared by bo")
    expect vi.send(Server.standings.one(hidden)) fails e and e.kind is :not_found

    admin.send(Server.people.set_disabled(bo_id, false))
    expect becomes_true(15s, () => office.texts(css(".row-link")) == ["Creek", "North"])
    expect not office.received_text().contains("Hollow")
  })
}

test "enabling someone brings back just their shared and growing fields, and none has changed" {
  play(() => {
    (admin, (bo, bo_id)) = (signed_in("admin"), invited("bo", each(:farmer, :adviser, :admin)))
    crop_id = season_with_tips(admin)
    plan = [("Creek", february(10)), ("Cut", february(1)), ("Planned", march(9))]
    shared = plan.map(((name, planted_on)) => plant(bo, name, crop_id, planted_on))
    for id in shared { set_shared(bo, id, true) }
    ids = shared + [plant(bo, "Hollow", crop_id, february(10))]
    observe(bo, ids[0], february(27), 2)
    bo.send(Server.fields.set_harvested(ids[1], true))
    bo.send(Server.advice.set_done(ids[0], bo.send(Server.advice.mine())[0].posted.id, true))
    (pages, due) = (ids.map(id => bo.send(Server.standings.one(id))), bo.send(Server.advice.mine()))

    admin.send(Server.people.set_disabled(bo_id, true))
    expect listed_names(admin).is_empty()
    admin.send(Server.people.set_disabled(bo_id, false))
    expect listed_names(admin) == ["Creek"]
    back = signed_in("bo")
    expect ids.map(id => back.send(Server.standings.one(id))) == pages
    expect back.send(Server.advice.mine()) == due
  })
}

test "a farmer who shares a field just as they're disabled isn't left in the list" {
  play(() => {
    (admin, (bo, bo_id)) = (signed_in("admin"), invited("bo"))
    id = plant(bo, "Creek", season_with_tips(admin), february(10))
    was = bo.send(Server.fields.details(id))
    sharing = Server.fields.update(id, Edit.of(was, FieldDetails { ..was, is_shared: true }))
    simulate(only: [], () => {
      sent = [bo.new_call(sharing), admin.new_call(Server.people.set_disabled(bo_id, true))]
      statuses = tasks.map_index(sent.size, i => sent[i].send().status())
      expect statuses == [200, 200] or statuses == [401, 200]
      expect listed_names(admin).is_empty()
      admin.send(Server.people.set_disabled(bo_id, false))
      expect listed_names(admin).has("Creek") == (statuses[0] == 200)
    })
  })
}
