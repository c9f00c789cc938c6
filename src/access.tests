import server/access_test { Customer }
import server/request_search
import server/scenarios { TestClient, anonymous }
import server/two_worlds
import ./account { joined, signed_in }
import ./actions { observe, plant, post_tip, try_advisers_writes }
import ./advice
import ./crops
import ./fields { FieldDetails }
import ./helpers { crop_edit, february, quick_corn }
import ./main { play }
import ./people { invited }
import ./weather

// This fails if a user can see or change what's another's, or use what's only for advisers. It
// finds each export by itself. What the whole district shares is listed here.
test "each route keeps users apart" with scenarios {
  set_time_limit(5m)
  access_test.run(play_with_corn, set_up_users, [
    :shared("/_calls/account/join"),
    :shared("/_calls/reset/*"),
    :shared("/_calls/crops/list"),
    :shared_input("POST /_calls/fields/*", "crop_id"),
    :shared_input("POST /_calls/advice/set_done", "tip_id"),
    :shared("/_calls/weather/month"),
    :shared("/_calls/weather/last_week"),
    :shared("/_calls/weather/gaps"),
  ])
}

test "no request breaks a rule, or gets a 500" (seed: request_search.Seed) with scenarios {
  set_time_limit(5m)
  request_search.run(play_with_corn, seed, set_up_users)
}

// The first test lets a `:shared` route send anything. This one plays a scene twice, changing only
// a secret, and fails if any route then sends an outsider something different.
test "only advisers can tell what a farmer's email address is" with scenarios {
  set_time_limit(5m)
  two_worlds.run(play, worlds => {
    (admin, (bo, _)) = (signed_in("admin"), invited("bo"))
    _ = worlds.secretly_either(
      owner: admin,
      outsiders: [bo, anonymous()],
      () => admin.post_call(Server.people.invite("Ann", "ann@example.com", :farmer)),
      () => admin.post_call(Server.people.invite("Ann", "amy@example.com", :farmer)),
    )

    crop_id = admin.send(Server.crops.add(quick_corn))
    _ = plant(bo, "South", crop_id, february(2))
    try_advisers_writes(bo, crop_id)
  })
}

test "no other farmer can tell that a field is there, nor an adviser unless it's shared"
    with scenarios {
  set_time_limit(5m)
  is_shared = each(false, true)
  two_worlds.run(play, worlds => {
    (admin, ann, (bo, _)) = (signed_in("admin"), joined("ann"), invited("bo"))
    crop_id = admin.send(Server.crops.add(quick_corn))
    _ = plant(bo, "South", crop_id, february(2))
    var outsiders: List<TestClient> = [bo, anonymous()]
    if not is_shared { outsiders.push(admin) }
    details = FieldDetails { name: "North", crop_id, planted_on: february(1), is_shared }
    _ = worlds.secretly(
      owner: ann,
      outsiders: outsiders,
      () => ann.post_call(Server.fields.add(details)),
    )
    for outsider in outsiders { try_advisers_writes(outsider, crop_id) }
  })
}

const for_advisers: List<Text> = [
  "/_calls/account/check_is_adviser",
  "/_calls/crops/add",
  "/_calls/crops/one",
  "/_calls/crops/set_retired",
  "/_calls/crops/update",
  "/_calls/district/*",
  "/_calls/people/*",
  "/_calls/reach/*",
  "/_calls/sample/*",
  "/_calls/shared_fields/*",
  "/_calls/tips/*",
  "/_calls/weather/days_without_history",
  "/_calls/weather/paste",
  "/_calls/weather/record",
  "/_calls/weather/remove",
]

// List what a lower role may use after `except`, so that a route that's added later is refused too.
const only_for_admins = """
  /_calls/people/* /_calls/district/* /_calls/sample/* except /_calls/people/list /_calls/people/invite
  /_calls/people/withdraw /_calls/people/set_disabled /_calls/district/zones
  """

fn play_with_corn(scene: fn()) {
  play(() => {
    admin = signed_in("admin")
    crop_id = admin.send(Server.crops.add(quick_corn))
    _ = post_tip(admin, "Scout", crop_id, 0, 4)
    _ = post_tip(admin, "Side-dress", crop_id, 2, 3)
    scene()
  })
}

// This is called for each of two users, on one server. If the test can't make an export work, it
// prints a line to add here, and a release waits for that.
fn set_up_users(name: Str) -> Customer {
  (user, signed_out, admin) = (joined(name), joined("old-{name}"), signed_in("admin"))
  expect signed_out.post("/_calls/sign_out", "").status() == 204
  ((clerk, _), (leaver, leaver_id)) =
    (invited("clerk-{name}", :adviser), invited("left-{name}", :adviser))
  crop_id = copy admin.send(Server.crops.list())[0].id
  _ = admin.send(Server.crops.update(crop_id, crop_edit(quick_corn, quick_corn)))
  _ = admin.send(Server.weather.paste("2027-02-25,80,60"))
  field_id = plant(user, "{name}'s field", crop_id, february(1))
  observe(user, field_id, february(20), 1)
  tip_id = copy user.send(Server.advice.mine())[0].posted.id
  user.send(Server.advice.set_done(field_id, tip_id, true))
  _ = plant(leaver, "{name}'s trial plot", crop_id, february(1))
  Customer {
    people: [user],
    staff: [copy admin, copy clerk],  // A test above covers what they can't see.
    staff_only: for_advisers,
    refused: [(signed_out, "/_calls/account/me"), (clerk, only_for_admins)],
    leavers: [(leaver, admin.new_call(Server.people.set_disabled(leaver_id, true)))],
  }
}
