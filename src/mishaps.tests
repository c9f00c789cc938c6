// What happens when people act at once, and when the network or the server fails.
import calls { Edit, Seen }
import tasks
import test_tabs { css }
import server/scenarios { becomes_true, kill, start, wait }
import ../share/observation { Observation }
import ../share/temperature { Reading, Tenths }
import ./account { joined, signed_in }
import ./actions { due_titles, enter, observe, plant }
import ./advice
import ./boards { open_season, season_with_tips }
import ./fields { FieldDetails }
import ./helpers { february, march }
import ./main { play }
import ./observations
import ./people { invited }
import ./standings
import ./tips
import ./weather

with scenarios

test "three advisers enter today's temperature at once, and only the one who is told so is saved" {
  play(() => {
    advisers = ["vi", "wu", "xi"].map(name => invited(name, :adviser).0)
    simulate(only: [], () => {
      readings = List.filled_by(3, i => some(Reading { low: 50, high: Tenths.units(700 + i) }))
      replies = tasks.map_index(3, i => {
        advisers[i].post_call(Server.weather.record(march(1), Edit.of(none, readings[i])))
      })

      winners = [0, 1, 2].filter(i => replies[i].status() == 200)
      expect winners.size == 1
      expect advisers[0].send(Server.weather.month(none)).days[0].reading == readings[winners[0]]
    })
  })
}

test "an adviser is shown a colleague's correction before theirs replaces it" with test_tabs {
  play(() => {
    admin = signed_in("admin")
    enter(admin, march(1), 50, 70)
    (desk, phone) = (admin.open_tab("/"), invited("vi", :adviser).0.open_tab("/"))
    for (tab, high) in [(desk, "71"), (phone, "72")] {
      tab.click("Enter Mar 1")
      tab.type("High (°F)", high)
    }

    desk.click("Save")
    phone.click("Save")
    expect phone.has_text(css("dialog"), "while you were editing")
    expect desk.texts(css(".reading")) == ["71° 50°"]
  })
}

test "of two reports at once that contradict each other, one is saved, and other changes last" {
  play(() => {
    (crop_id, ann) = (season_with_tips(signed_in("admin")), joined("ann"))
    id = plant(ann, "North", crop_id, february(20))
    records = copy (ann.send(Server.advice.mine()).last() else panic("some are due")).posted.id
    simulate(only: [], () => {
      sent = [
        Server.observations.report(id, crop_id, Observation { day: february(25), stage: 3 }),
        Server.observations.report(id, crop_id, Observation { day: february(27), stage: 1 }),
        Server.advice.set_done(id, records, true),
      ]

      _ = tasks.map_index(sent.size, i => ann.post_call(sent[i]))
    })

    expect ann.send(Server.standings.one(id)).observations.size == 1
    expect ann.send(Server.advice.mine()).filter(it => it.is_done).map(it => it.posted.id)
      == [records]
  })
}

test "a field is added once, whatever the network does" with test_tabs {
  play(() => {
    (_, ann) = (open_season(signed_in("admin")), joined("ann"))
    farm = ann.open_tab("/fields/new")
    farm.type("Field name", "North")
    farm.type("Crop", "Corn")
    farm.set_network(each(:lost_request(1), :lost_reply(1), :repeat(5s)))
    farm.click("Add field")
    wait(45s)
    expect ann.send(Server.standings.mine()).size == 1
    expect farm.texts(css("h1")) == ["North"]
  })
}

test "a field is added once, even if the server crashes or its disk fails" {
  play(() => {
    (crop_id, ann) = (open_season(signed_in("admin")), joined("ann"))
    adding = Server.fields.add(FieldDetails { name: "North", crop_id, planted_on: february(20) })
    same_call = ann.with_header("idempotency-key", "north")
    _ = simulate(() => same_call.post_call(adding))
    _ = same_call.send(adding)
    expect ann.send(Server.standings.mine()).size == 1
  })
}

test "after a restart, a farmer has the same advice, and a neighbor still has none" {
  play(() => {
    (crop_id, ann, bo) = (season_with_tips(signed_in("admin")), joined("ann"), joined("bo"))
    id = plant(ann, "North", crop_id, february(25))
    observe(ann, id, february(28), 3)
    kill()
    start([])
    expect due_titles(ann) == ["Watch for rust", "Keep records"] and due_titles(bo).is_empty()
    expect bo.send(Server.standings.one(id)) fails e and e.kind is :not_found
  })
}

test "a farmer whose tip was deleted as they marked it done is told so" with test_tabs {
  play(() => {
    (admin, ann) = (signed_in("admin"), joined("ann"))
    _ = plant(ann, "North", season_with_tips(admin), february(4))
    rust = copy ann.send(Server.advice.mine())[0].posted
    farm = ann.open_tab("/")
    farm.set_network(:late_request(2s))
    farm.click("Done: Watch for rust in North")
    admin.send(Server.tips.delete(rust.id, Seen.of(rust.tip)))
    expect becomes_true(15s, () => farm.has_text(css("body"), "That tip has been deleted."))
    expect becomes_true(15s, () => farm.texts(css(".tip h3")) == ["Keep records"])
  })
}

test "a planned field starts by itself, and the days that nobody enters go missing" {
  play(() => {
    (crop_id, ann) = (open_season(signed_in("admin")), joined("ann"))
    id = plant(ann, "North", crop_id, march(3))
    wait(120h)
    field = copy ann.send(Server.standings.one(id)).standing
    expect field.status is :growing and field.missing == [march(4), march(5)]
  })
}
