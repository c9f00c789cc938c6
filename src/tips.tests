import test_tabs { css }
import server/scenarios
import ./account { joined, signed_in }
import ./actions { catch_up, post_tip }
import ./boards { open_board }
import ./helpers { quick_corn }
import ./main { play }
import ./people { invited }

with scenarios

test "one adviser posts a tip, and another corrects it and deletes it" with test_tabs {
  play(() => {
    admin = signed_in("admin")
    _ = admin.send(Server.crops.add(quick_corn))
    office = invited("vi", :adviser).0.open_tab("/tips")
    expect office.is_visible("Nobody has posted a tip yet.")
    office.click("Post a tip")
    office.type("Title", "Side-dress")
    office.type("Crop", "Corn")
    office.type("Topic", "Nutrients")
    office.type("From the start of", "Six leaves")
    office.click("Post")
    expect office.texts(css("tbody td"))
      == ["Side-dress", "Corn", "Six leaves", "Nutrients", "vi", "0", "0", "0"]

    desk = admin.open_tab("/tips")
    desk.click("Side-dress")
    desk.type("Until the end of", "Emerged")
    desk.click("Save")
    expect desk.has_text(css("form"), "A tip's last stage can't come before its first.")
    desk.type("Until the end of", "Silking")
    desk.click("Save")
    expect desk.texts(css("tbody td"))[2..]
      == ["Six leaves to Silking", "Nutrients", "Admin", "0", "0", "0"]

    desk.click("Side-dress")
    desk.click("Delete tip")
    desk.click("Delete")
    expect desk.is_visible("Nobody has posted a tip yet.")
  })
}

test "a tip only takes an adviser's name if they change it, and then does on every screen"
    with test_tabs {
  play(() => {
    board = open_board()
    desk = invited("vi", :adviser).0.open_tab("/tips/{board.tip_ids[2]}")
    (today, east) = (board.bo.open_tab("/"), board.bo.open_tab("/fields/{board.east}"))
    desk.click("Save")
    catch_up()
    expect today.texts(css(".upcoming h3, .upcoming small")) == ["Spray", "General · Admin"]

    desk.click("Spray")
    desk.type("Title", "Spray early")
    desk.click("Save")
    catch_up()
    for farm in [today, east] {
      expect farm.texts(css(".upcoming h3, .upcoming small"))[..2]
        == ["Spray early", "General · vi"]
    }

    expect desk.texts(css("tbody td:nth-child(5)")) == ["Admin", "Admin", "vi", "Admin"]
  })
}

test "choosing another crop clears a tip's stages" with test_tabs {
  play(() => {
    admin = signed_in("admin")
    _ = admin.send(Server.crops.add(Crop { ..quick_corn, name: "Popcorn" }))
    id = post_tip(admin, "Scout", admin.send(Server.crops.add(quick_corn)), 1, 2)
    desk = admin.open_tab("/tips/{id}")
    desk.type("Crop", "Popcorn")
    expect desk.value("From the start of") == "" and desk.value("Until the end of") == ""
    desk.type("From the start of", "Silking")
    desk.click("Save")
    expect desk.texts(css("tbody td"))[1..3] == ["Popcorn", "Silking"]
  })
}

test "a first stage that's picked by mistake doesn't stay as the tip's last" with test_tabs {
  play(() => {
    admin = signed_in("admin")
    _ = admin.send(Server.crops.add(quick_corn))
    desk = admin.open_tab("/tips/new")
    desk.type("Title", "Spray")
    desk.type("Crop", "Corn")
    desk.type("From the start of", "Silking")
    desk.type("From the start of", "Emerged")
    desk.click("Post")
    expect desk.texts(css("tbody td"))[2] == "Emerged"
  })
}

test "what's typed and picked in a tip's form is back after a reload" with test_tabs {
  play(() => {
    admin = signed_in("admin")
    id = post_tip(admin, "Scout", admin.send(Server.crops.add(quick_corn)), 1, 2)
    desk = admin.open_tab("/tips/{id}")
    desk.type("Title", "Spray")
    desk.type("Until the end of", "Mature")
    desk.reload()
    desk.type("From the start of", "Planted")
    desk.click("Save")
    expect desk.texts(css("tbody td"))[..3] == ["Spray", "Corn", "Planted to Mature"]
  })
}

type CornStage = Int where 0 <= it < 5
type Pick = first(CornStage) | last(CornStage) | other_crop
type Picks = List<Pick> where it.size <= 6

test "the form ends a tip with its first stage, unless the adviser chose a later end" (
  picks: Picks,
  is_new: Bool,
) with test_tabs {
  set_time_limit(5m)
  play(() => {
    admin = signed_in("admin")
    _ = admin.send(Server.crops.add(Crop { ..quick_corn, name: "Popcorn" }))
    id = post_tip(admin, "Scout", admin.send(Server.crops.add(quick_corn)), 1, 2)
    desk = admin.open_tab(if is_new { "/tips/new" } else { "/tips/{id}" })
    if is_new { desk.type("Crop", "Corn") }
    var chosen_end: Int = if is_new { 0 } else { 2 }, is_corn = true
    for pick in picks {
      match pick {
        :first(stage) => {
          if desk.value("From the start of") == "{stage}" { continue }  // A browser sends nothing.
          desk.type("From the start of", quick_corn.stages[stage].name)
          expect desk.value("Until the end of") == "{max(Int(stage), chosen_end)}"
        }
        :last(stage) => {
          if desk.value("Until the end of") == "{stage}" { continue }
          desk.type("Until the end of", quick_corn.stages[stage].name)
          chosen_end = stage
        }
        :other_crop => {
          (is_corn, chosen_end) = (not is_corn, 0)
          desk.type("Crop", if is_corn { "Corn" } else { "Popcorn" })
        }
      }
    }
  })
}

test "the library is in the order of crops, and then of stages" {
  play(() => {
    admin = signed_in("admin")
    corn_id = admin.send(Server.crops.add(quick_corn))
    _ = post_tip(admin, "Third", corn_id, 3, 3)
    _ = post_tip(admin, "Second", corn_id, 1, 4)
    _ = post_tip(
      admin,
      "First",
      admin.send(Server.crops.add(Crop { ..quick_corn, name: "Beans" })),
      4,
      4,
    )
    expect admin.send(Server.tips.list()).map(row => row.title) == ["First", "Second", "Third"]
  })
}

test "a tip needs an adviser, a real stage, and a screen that's up to date" {
  play(() => {
    (admin, ann) = (signed_in("admin"), joined("ann"))
    crop_id = admin.send(Server.crops.add(quick_corn))
    expect post_tip(ann, "Scout", crop_id, 1, 1) fails e and e.kind is :forbidden
    expect ann.send(Server.tips.list()) fails e and e.kind is :forbidden
    expect post_tip(admin, "Scout", crop_id, 1, 5) fails e and e.message.contains("its stages")
    expect post_tip(admin, "Scout", "rice", 1, 1) fails e and e.message.contains("Choose a crop")

    id = post_tip(admin, "Scout", crop_id, 1, 1)
    was = admin.send(Server.tips.one(id))
    _ = admin.send(Server.tips.update(id, Edit.of(was, Tip { ..was, title: "Spray" })))
    expect admin.send(Server.tips.delete(id, Seen.of(was))) fails e
      and e.code == "changed_elsewhere"
  })
}
