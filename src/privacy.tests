// Each of these plays a scene twice, changing only what a farmer does to their field, and fails if
// any route then sends an outsider something different. That covers the lists, and any route that's
// added later. Adding a field is the secret of a test in access.tests.
import test_tabs
import server/scenarios { Call, TestClient, anonymous, wait }
import server/two_worlds
import ./account { joined, signed_in }
import ./actions { plant, post_tip, set_shared, try_advisers_writes }
import ./crops
import ./fields
import ./helpers { february, quick_corn }
import ./main { play }
import ./people { invited }
import ./weather

with scenarios

type Change = report | remove_report | edit_details | mark_done | harvest | delete

// An adviser who once saw the field knows its id, and what it was like.
test "nobody can tell how a field is changed, apart from an adviser while it's shared" {
  set_time_limit(5m)
  change = each(Change.report, :remove_report, :edit_details, :mark_done, :harvest, :delete)
  is_still_shared = each(false, true)
  two_worlds.run(play, worlds => {
    neighbors = share_a_field()
    Neighbors { admin, ann, bo, id, .. } = neighbors
    var outsiders: List<TestClient> = [bo]
    if not is_still_shared {
      set_shared(ann, id, false)
      outsiders.push(admin)
    }

    call = neighbors.call_for(change)
    _ = worlds.secretly(owner: ann, outsiders: outsiders, () => call.send())
    for outsider in outsiders { try_advisers_writes(outsider, neighbors.crop_id) }
  })
}

test "no other farmer can tell that a field is no longer shared" {
  set_time_limit(5m)
  two_worlds.run(play, worlds => {
    Neighbors { ann, bo, id, crop_id, .. } = share_a_field()
    ending = editing(ann, id, was => FieldDetails { ..was, is_shared: false })
    _ = worlds.secretly(owner: ann, outsiders: [bo, anonymous()], () => ending.send())
    try_advisers_writes(bo, crop_id)
  })
}

test "an adviser can't tell a field that's no longer shared from one that's deleted" {
  set_time_limit(5m)
  two_worlds.run(play, worlds => {
    neighbors = share_a_field()
    Neighbors { admin, ann, id, crop_id, .. } = neighbors
    ending = editing(ann, id, was => FieldDetails { ..was, is_shared: false })
    deleting = neighbors.call_for(:delete)
    _ = worlds.secretly_either(
      owner: ann,
      outsiders: [admin],
      () => ending.send(),
      () => deleting.send(),
    )
    try_advisers_writes(admin, crop_id)
  })
}

test "a neighbor's open page is sent nothing when a field is changed" with test_tabs {
  play(() => {
    neighbors = share_a_field()
    change = each(Change.report, :remove_report, :edit_details, :mark_done, :harvest, :delete)
    farm = neighbors.bo.open_tab("/")
    wait(3s)
    received = farm.received_text()
    expect neighbors.call_for(change).send().status() == 200
    wait(5s)
    expect farm.received_text() == received

    // This shows that the page was listening.
    _ = post_tip(neighbors.admin, "Spray", neighbors.crop_id, 0, 4)
    wait(5s)
    expect farm.received_text().contains("Spray")
  })
}

// `id` is Ann's field, which has an observation and is shared. Bo has one of the same crop.
data Neighbors { admin: TestClient, ann: TestClient, bo: TestClient, crop_id: Text, id: Text }

const first_seen = Observation { day: february(24), stage: 1 }

fn share_a_field() -> Neighbors {
  (admin, ann, (bo, _)) = (signed_in("admin"), joined("ann"), invited("bo"))
  crop_id = admin.send(Server.crops.add(quick_corn))
  _ = post_tip(admin, "Scout", crop_id, 0, 2)
  _ = post_tip(admin, "Side-dress", crop_id, 2, 3)  // This is coming up in both fields.
  _ = admin.send(Server.weather.paste("2027-02-26,80,60"))
  _ = plant(bo, "South", crop_id, february(22))
  id = plant(ann, "North", crop_id, february(20))
  ann.send(Server.observations.report(id, crop_id, first_seen))
  set_shared(ann, id, true)
  Neighbors { admin, ann, bo, crop_id, id }
}

fn Neighbors.call_for(self, change: Change) -> Call {
  match change {
    :report => {
      seen = Observation { day: february(27), stage: 3, note: "Hail damage" }
      @ann.new_call(Server.observations.report(@id, @crop_id, seen))
    }
    :remove_report => @ann.new_call(Server.observations.remove(@id, Seen.of(first_seen)))
    :edit_details => editing(@ann, @id, was => {
      FieldDetails { ..was, name: "Top", notes: "For sale", planted_on: february(21) }
    })
    :mark_done =>
      @ann.new_call(Server.advice.set_done(@id, @ann.send(Server.advice.mine())[0].posted.id, true))
    :harvest => @ann.new_call(Server.fields.set_harvested(@id, true))
    :delete =>
      @ann.new_call(Server.fields.delete(@id, Seen.of(@ann.send(Server.fields.details(@id)))))
  }
}

fn editing(farmer: TestClient, id: Str, change: fn(FieldDetails) -> FieldDetails) -> Call {
  was = farmer.send(Server.fields.details(id))
  farmer.new_call(Server.fields.update(id, Edit.of(was, change(was))))
}
