import calls { Seen }
import test_tabs { css }
import zone
import server/scenarios { wait }
import server/store
import ../share/observation { Observation, Progress }
import ../share/temperature { Reading, Tenths }
import ./account { joined, signed_in }
import ./actions { observe, plant }
import ./boards { open_board, open_season }
import ./fields
import ./helpers { february, march, quick_corn }
import ./main { play }
import ./observations
import ./state { Temperature }
import ./crops

test "the chart and the list of stages follow the season" with scenarios, test_tabs {
  play(() => {
    // The totals from February 20 on are 0, 20, 40, 40, 60, 150 as seen, 170, 190, 210 and 210.
    (crop_id, ann) = (open_season(signed_in("admin"), missing: [23]), joined("ann"))
    id = plant(ann, "North", crop_id, february(20))
    observe(ann, id, february(25), 2)
    farm = ann.open_tab("/fields/{id}")
    expect farm.texts(css(".milestones small")) == [
      "Feb 20",
      "Feb 24",
      "Feb 25",
      "around Mar 5, at the recent pace",
      "around Mar 15, at the recent pace",
    ]
    expect farm.texts(css(".milestones [aria-current] span")) == ["Six leaves"]

    // The chart's top is 338, which leaves room above silking's 300.
    expect farm.attribute(css("figure polyline"), "points")
      == "0.0,100.0 11.1,94.1 22.2,88.2 33.3,88.2 44.4,82.2 55.6,55.6 66.7,49.7 77.8,43.8 88.9,37.9 100.0,37.9"
    expect farm.texts(css(".level")) == ["Silking", "Six leaves", "Emerged"]
    expect farm.attribute(css(".plot .missing"), "data-tip") == "Feb 23"
    expect farm.attribute(css(".plot .observed"), "data-tip") == "Feb 25"
  })
}

test "an observation dates its stage, and the ones that it took back are ahead again"
    with scenarios, test_tabs {
  play(() => {
    (crop_id, ann) = (open_season(signed_in("admin")), joined("ann"))
    id = plant(ann, "North", crop_id, february(1))
    observe(ann, id, february(28), 1)
    expect ann.open_tab("/fields/{id}").texts(css(".milestones small"))[..3]
      == ["Feb 1", "Feb 28", "around Mar 5, at the recent pace"]
  })
}

test "a stage that's seen partway through keeps the date that the estimate gave it" with scenarios {
  play(() => {
    (crop_id, ann) = (open_season(signed_in("admin")), joined("ann"))
    id = plant(ann, "North", crop_id, february(10))  // It reaches 150 on February 18.
    seen = Observation {
      day: february(22),
      stage: 2,
      progress: each(Progress.halfway, :nearly_over),
    }

    ann.send(Server.observations.report(id, crop_id, seen))
    expect ann.send(Server.season.of_field(id)).milestones[2].arrival == :reached(february(18))
  })
}

test "a stage has the date of its latest report as just begun" with scenarios, test_tabs {
  first = Observation { day: february(14), stage: 1, progress: :just_begun }
  second = Observation { day: february(20), stage: 1, progress: :nearly_over }
  third = Observation { day: february(25), stage: 1, progress: :just_begun }
  play(() => {
    board = open_board()
    for seen in [first, second, third] {
      board.bo.send(Server.observations.report(board.east, board.crop_id, seen))
    }

    removed: Observation? = each(none, some(second), some(third))
    if removed is some(seen) {
      board.bo.send(Server.observations.remove(board.east, Seen.of(seen)))
    }

    farm = board.bo.open_tab("/fields/{board.east}")
    (warmth, dates) = (farm.texts(css(".stats dd"))[2], farm.texts(css(".milestones small"))[..3])
    if removed == third {
      expect warmth == "350" and dates == ["Feb 4", "Feb 14", "Feb 24"]
    } else {
      expect warmth == "140" and dates == ["Feb 4", "Feb 25", "around Mar 9"]
    }
  })
}

test "a report that the first stage has just begun sets the count back, but not its date"
    with scenarios, test_tabs {
  play(() => {
    board = open_board()
    observe(board.bo, board.east, february(10), 0)
    farm = board.bo.open_tab("/fields/{board.east}")
    expect farm.texts(css(".stats dd"))[2] == "190"
    expect farm.texts(css(".milestones small"))
      == ["Feb 4", "Feb 20", "around Mar 7", "around Mar 22"]
  })
}

test "a field with no season yet has no chart" with scenarios, test_tabs {
  play(() => {
    (crop_id, ann) = (open_season(signed_in("admin")), joined("ann"))
    farm = ann.open_tab("/fields/{plant(ann, "North", crop_id, march(each(1, 5)))}")
    expect farm.count(css("figure")) == 0 and farm.count(css(".milestones li")) == 5
  })
}

// A planting date is at most two years back, and a scene starts on March 1, 2027.
type DaysAgo = Int where 2 <= it <= 730

// A day as a farmer has to be told it in 2027, for it to mean that day and no other.
fn spoken(day: Date) -> Text {
  zone.format(if day.year == 2027 { "%b %-d" } else { "%b %-d, %Y" }, day.start_of_day())
}

test "each date on a field's screen has its year, unless it's this one" (days_ago: DaysAgo)
    with scenarios, test_tabs {
  set_time_limit(5m)
  play(() => {
    (crop_id, ann) = (signed_in("admin").send(Server.crops.add(quick_corn)), joined("ann"))
    [planted, seen, next, ..] = (march(1).plus_days(-days_ago) else march(1)).through(march(1))[..]
      else panic("there are three days or more")

    id = plant(ann, "North", crop_id, planted)
    observe(ann, id, seen, 1)
    expect observe(ann, id, next, 0) fails e and e.message.contains("on {spoken(seen)}, and")

    wait(48h)
    farm = ann.open_tab("/fields/{id}")
    expect farm.is_visible("No temperature for {spoken(next)} to Mar 2.")
    expect farm.is_visible("From what was seen on {spoken(seen)}")
    expect farm.texts(css(".observations small")) == [spoken(seen)]
    expect farm.texts(css(".milestones small"))[..2] == [spoken(planted), spoken(seen)]
    expect farm.texts(css("figcaption > span"))[0] == spoken(planted)
    expect farm.attribute(css(".plot .observed"), "data-tip") == spoken(seen)
  })
}

test "last season's harvest is shown with its year" with scenarios, test_tabs {
  play(() => {
    (crop_id, ann) = (open_season(signed_in("admin")), joined("ann"))
    id = plant(ann, "North", crop_id, february(1))
    ann.send(Server.fields.set_harvested(id, true))
    scenarios.move_clock(24h * 365)
    farm = signed_in("ann").open_tab(each("/fields", "/fields/{id}"))
    expect farm.is_visible("Harvested Mar 1, 2027")
  })
}

// A generated day: its low, how much higher its high is, and how many stages further on it was
// seen.
data Drawn { low: u8?, spread: u8, seen: (Bool, Progress)? }

test "replaying a season agrees with the proved estimate on every day" (drawn: List<Drawn>) {
  var weather: Weather = store.Table()
  var observations = List<Observation>()
  var stage = 0
  var day = february(1)
  for step in drawn {
    if step.low is some(low) {
      reading = Reading {
        low: Tenths.units(3 * Int(low)),
        high: Tenths.units(3 * Int(low) + 2 * Int(step.spread)),
      }

      weather.put(day, Temperature { reading, adviser_id: "" })
    }

    if step.seen is some((is_further, progress)) {
      if is_further { stage = min(stage + 1, 4) }
      observations.push(Observation { day, stage, progress })
    }

    day = day.plus_days(1) else panic("that's far from the year 9999")
  }

  planting = Planting { planted_on: february(1), observations }
  days = replay(quick_corn, planting, weather, day, day)
  for replayed in days {
    proved = growth.estimate(quick_corn, planting, weather, replayed.day)
    expect (replayed.stage, replayed.warmth) == (proved.stage, proved.warmth.to_int(:down))
  }

  expect days.filter(it => it.is_missing).map(it => it.day)
    == growth.missing_days(weather, february(1), day, day)
}
