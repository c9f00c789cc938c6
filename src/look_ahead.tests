// Expected dates, and the tips that are coming up, on a board whose dates can be worked out by
// hand.
import calls { Seen }
import test_tabs { BrowserTab, css }
import time { Date }
import server/scenarios { TestClient, move_clock, wait }
import ../share/crop { Crop }
import ../share/observation { Observation }
import ../share/temperature { Reading }
import ../share/tip { Tip }
import ./account { joined }
import ./actions {
  catch_up, configure, enter, fill, move_planting, observe, plant, post_tip, set_shared,
}
import ./advice
import ./boards { Farm, open_farm }
import ./crops
import ./helpers { crop_edit, date, february, march, slow_corn }
import ./main { play }
import ./observations
import ./standings
import ./tips
import ./upcoming
import ./weather

with scenarios, test_tabs

fn Farm.north_screen(self) -> BrowserTab { @ann.open_tab("/fields/{@north}") }
fn Farm.today(self) -> BrowserTab { @ann.open_tab("/") }
fn Farm.warmth(self) -> Int { @ann.send(Server.standings.one(@north)).standing.warmth }

fn Farm.remove_temperature(self, day: Date) {
  @admin.send(Server.weather.remove(day, Seen.of(some(Reading { low: 50, high: 70 }))))
}

fn Farm.report_halfway(self, stage: Int) {
  seen = Observation { day: march(1), stage, progress: :halfway }
  @ann.send(Server.observations.report(@north, @crop_id, seen))
}

fn stages(tab: BrowserTab) -> List<Text> { tab.texts(css(".milestones small")) }

// Each due tip's title, followed by its expiry in each field.
fn due(tab: BrowserTab) -> List<Text> { tab.texts(css(".to-do h3, .to-do .badge")) }

// The title of each tip that's coming up, followed by its dates, which on Today have their fields.
fn coming_up(tab: BrowserTab) -> List<Text> {
  tab.texts(css(".upcoming h3, .upcoming a, .upcoming .when"))
}

test "history dates the stages and the expiries" {
  play(() => {
    farm = open_farm()
    north = farm.north_screen()
    expect stages(north) == ["Feb 14", "Feb 24", "around Mar 9", "around Mar 24"]
    expect due(north) == ["Count the stand", "Expires in about 8 days"]
    expect north.texts(css(".stats dd"))[4..] == ["Three leaves", "in about 8 days"]
    expect coming_up(north) == ["Spray", "Due around Mar 9", "Side-dress", "Due around Mar 24"]
    expect coming_up(farm.today()) == ["Spray", "North", "Due around Mar 9"]
    expect coming_up(joined("bo").open_tab("/")).is_empty()
    expect farm.admin.open_tab("/weather").is_visible("276 of the next 365 days have no history.")
  })
}

test "today is counted while it has no temperature, unless the field was seen today" {
  play(() => {
    farm = open_farm()
    (north, today) = (farm.north_screen(), farm.today())
    farm.remove_temperature(march(1))
    catch_up()
    expect farm.warmth() == 140 and stages(north)[2..] == ["around Mar 8", "around Mar 23"]
    expect due(north) == ["Count the stand", "Expires in about 8 days"]

    farm.report_halfway(2)
    catch_up()
    expect farm.warmth() == 450 and stages(north)[3] == "around Mar 9"
    expect due(north) == ["Spray", "Expires in about 8 days"]
    expect coming_up(today) == ["Side-dress", "North", "Due around Mar 9"]
  })
}

test "with no history, the dates are at the recent pace" {
  play(() => {
    farm = open_farm(history: :no_years)
    north = farm.north_screen()
    expect stages(north)[2..]
      == ["around Mar 16, at the recent pace", "around Apr 15, at the recent pace"]
    expect due(north) == ["Count the stand", "Expires in about 15 days"]
    expect coming_up(north)[..2] == ["Spray", "Due around Mar 16, at the recent pace"]
    expect farm.today().is_visible("No tips are expected in the next two weeks.")
  })
}

test "a line never breaks inside a stage's mark of the recent pace" {
  play(() => {
    north = open_farm(history: :no_years).north_screen()
    for width in [320, 360, 390, 1_280] {
      north.resize(width, 800)
      one_line = north.bounding_boxes(css(".milestones small"))[0].height
      expect north.bounding_boxes(css(".pace")).map(it => it.height < 1.5 * one_line)
        == [true, true]
      expect not north.overflows_horizontally(css(".milestones"))
    }
  })
}

test "with no history and no recent warmth, no stage has a date" {
  play(() => {
    farm = open_farm(history: :no_years, low: 30, high: 40)
    north = farm.north_screen()
    expect farm.warmth() == 0
    expect stages(north)[1..] == ["in 100 degree days", "in 300 degree days", "in 600 degree days"]
    expect coming_up(north) == [
      "Count the stand",
      "Due at Emerged",
      "Spray",
      "Due at Three leaves",
      "Side-dress",
      "Due at Six leaves",
    ]
  })
}

test "a date is only marked if one of its own counted days has no history" {
  play(() => {
    farm = open_farm(history: :no_years)
    fill(farm.admin, date(2026, 3, 2), date(2026, 3, 9), 60, 80)
    expect stages(farm.north_screen())[2..] == ["around Mar 9", "around Apr 7, at the recent pace"]
  })
}

test "history goes back ten years, and leaves the field's warmth alone" {
  play(() => {
    farm = open_farm()
    north = farm.north_screen()
    fill(farm.admin, date(2016, 3, 2), date(2016, 3, 4), 30, 40)
    catch_up()
    expect stages(north)[2] == "around Mar 9"
    fill(farm.admin, date(2017, 3, 2), date(2017, 3, 4), 30, 40)
    catch_up()
    expect stages(north)[2] == "around Mar 10" and farm.warmth() == 150
  })
}

test "a planned field has dates, which follow its planting date" {
  play(() => {
    farm = open_farm()
    id = plant(farm.ann, "South", farm.crop_id, march(10))
    (south, today) = (farm.ann.open_tab("/fields/{id}"), farm.today())
    expect stages(south) == ["around Mar 10", "around Mar 15", "around Mar 25", "around Apr 9"]
    expect farm.ann.send(Server.advice.for_field(id)).is_empty()
    expect coming_up(today)[..3] == ["Spray", "North", "Due around Mar 9"]
    expect coming_up(today)[3..6] == ["Check seed depth", "South", "Due around Mar 10"]
    expect coming_up(today)[6..] == ["Count the stand", "South", "Due around Mar 15"]

    move_planting(farm.ann, id, march(11))
    catch_up()
    expect stages(south)[..2] == ["around Mar 11", "around Mar 16"]
    expect coming_up(south)[..4]
      == ["Check seed depth", "Due around Mar 11", "Count the stand", "Due around Mar 16"]
    expect coming_up(today)[3..] == ["Check seed depth", "South", "Due around Mar 11"]

    // The furthest planting that's allowed is counted from the day after it too.
    move_planting(farm.ann, id, date(2028, 2, 29))
    catch_up()
    expect stages(south)[..2] == ["around Feb 29, 2028", "around Mar 5, 2028"]
  })
}

test "an observation can set the dates back, and a harvest ends them" {
  play(() => {
    farm = open_farm()
    (north, today) = (farm.north_screen(), farm.today())
    north.click("Done: Count the stand in North")
    farm.report_halfway(0)
    catch_up()
    expect farm.warmth() == 50
    expect stages(north)[1..] == ["around Mar 4", "around Mar 14", "around Mar 29"]
    expect coming_up(north) == ["Spray", "Due around Mar 14", "Side-dress", "Due around Mar 29"]
    expect coming_up(today) == ["Spray", "North", "Due around Mar 14"]

    north.click("Mark harvested")
    expect stages(north) == ["Feb 14", "", "", ""] and not north.is_visible("Coming up")
    expect farm.ann.send(Server.upcoming.for_field(farm.north)).is_empty()
    expect farm.ann.send(Server.upcoming.mine()).is_empty()
  })
}

test "if each day adds what was expected, a stage is reached on its date" {
  play(() => {
    farm = open_farm()
    (north, today) = (farm.north_screen(), farm.today())
    for day in 2..=8 {
      move_clock(24h)
      enter(farm.admin, march(day), 60, 80)
    }

    catch_up()
    expect farm.warmth() == 290 and stages(north)[2..] == ["around Mar 9", "around Mar 24"]
    expect coming_up(today) == ["Spray", "North", "Due around Mar 9"]

    move_clock(24h)
    enter(farm.admin, march(9), 60, 80)
    catch_up()
    expect farm.warmth() == 310 and stages(north)[2..] == ["Mar 9", "around Mar 24"]
    expect due(north) == ["Spray", "Expires in about 15 days"] and coming_up(today).is_empty()
  })
}

test "missing days in the past add nothing to the dates" {
  play(() => {
    farm = open_farm()
    for day in [20, 21] { farm.remove_temperature(february(day)) }
    north = farm.north_screen()
    expect farm.warmth() == 130 and north.is_visible("No temperature for Feb 20 to Feb 21.")
    expect stages(north)[2..] == ["around Mar 10", "around Mar 25"]
  })
}

test "a stage that takes 365 days has a date, and one that takes 366 doesn't" {
  play(() => {
    farm = open_farm(history: :no_years)
    var slower = copy slow_corn
    (slower.stages[2].starts_at, slower.stages[3].starts_at) = (150 + 3_650, 150 + 3_651)
    north = farm.north_screen()
    _ = farm.admin.send(Server.crops.update(farm.crop_id, crop_edit(slow_corn, slower)))
    catch_up()
    expect stages(north)[2..] == ["around Feb 29, 2028, at the recent pace", "in 3,651 degree days"]
  })
}

fn titles_ahead(reader: TestClient, id: Str) -> List<Text> {
  reader.send(Server.upcoming.for_field(id)).map(it => it.posted.tip.title)
}

test "a field lists its own crop's tips by their first stages, and then by title" {
  play(() => {
    farm = open_farm()
    north = farm.north_screen()
    _ = post_tip(farm.admin, "Already due", farm.crop_id, 1, 3)
    _ = post_tip(farm.admin, "Water", farm.crop_id, 2, 2)
    _ = post_tip(farm.admin, "scout", farm.crop_id, 2, 3)
    _ = post_tip(
      farm.admin,
      "For wheat",
      farm.admin.send(Server.crops.add(Crop { ..slow_corn, name: "Wheat" })),
      2,
      2,
    )
    catch_up()
    expect north.texts(css(".upcoming h3")) == ["scout", "Spray", "Water", "Side-dress"]

    observe(farm.ann, farm.north, march(1), 3)
    catch_up()
    expect north.is_visible("No tips are ahead in this field.")
  })
}

test "only those who may open a field see what's ahead in it" {
  play(() => {
    (farm, bo) = (open_farm(), joined("bo"))
    expect titles_ahead(farm.admin, farm.north) fails e and e.kind is :not_found
    set_shared(farm.ann, farm.north, true)
    expect titles_ahead(farm.admin, farm.north) == ["Spray", "Side-dress"]
    expect titles_ahead(bo, farm.north) fails e and e.kind is :not_found
  })
}

test "a passed tip isn't ahead when a change of time zone makes its field a planned one again" {
  play(() => {
    farm = open_farm()
    id = plant(farm.ann, "South", farm.crop_id, march(1))
    observe(farm.ann, id, march(1), 2)
    configure(farm.admin, zone: "Pacific/Honolulu")  // It's still February 28 there.
    expect coming_up(farm.ann.open_tab("/fields/{id}"))
      == ["Spray", "Due around Mar 1", "Side-dress", "Due around Mar 16"]
  })
}

test "Today shows a tip once and in full, with its soonest field first and no Done button" {
  play(() => {
    farm = open_farm()
    _ = plant(farm.ann, "West", farm.crop_id, february(4))  // It has 250, so 3 days to go.
    _ = plant(farm.ann, "East", farm.crop_id, march(1))     // It needs 15 days for Three leaves.
    today = farm.today()
    tip = Tip {
      crop_id: farm.crop_id,
      first_stage: 2,
      last_stage: 3,
      topic: :weeds,
      title: "scout",
      body: "Walk a W.",
    }

    _ = farm.admin.send(Server.tips.post(tip))
    catch_up()
    rows: List<Text> = ["West", "Due around Mar 4", "North", "Due around Mar 9"]
    expect coming_up(today)[..5] == ["scout"] + rows
    expect coming_up(today)[5..10] == ["Spray"] + rows
    expect coming_up(today)[10..] == ["Count the stand", "East", "Due around Mar 6"]
    expect today.is_visible("Walk a W.") and today.is_visible("Weeds · Admin")
    expect today.count(css(".upcoming button")) == 0
  })
}

test "a shared field's tips aren't coming up for an adviser" {
  play(() => {
    farm = open_farm()
    set_shared(farm.ann, farm.north, true)
    expect farm.admin.send(Server.upcoming.mine()).is_empty()
  })
}

test "open pages look ahead again at midnight" {
  set_time_limit(2m)
  play(() => {
    farm = open_farm(history: :no_years)
    farm.remove_temperature(march(1))
    _ = plant(farm.ann, "South", farm.crop_id, march(16))
    (north, today) = (farm.north_screen(), farm.today())
    expect stages(north)[2] == "around Mar 16, at the recent pace" and coming_up(today).is_empty()

    // March 1 ends with no temperature, and South's planting is then 14 days off.
    move_clock(15h)
    wait(11m)
    expect stages(north)[2] == "around Mar 17, at the recent pace"
    expect coming_up(today) == ["Check seed depth", "South", "Due around Mar 16"]
  })
}
