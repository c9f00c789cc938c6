import test_tabs { css }
import server/scenarios { TestClient, becomes_true }
import ../share/temperature { Unit }
import ./account { joined, signed_in }
import ./actions { configure, enter, fill, plant }
import ./boards { open_season, season_with_tips }
import ./helpers { date, february, march }
import ./main { play }

with scenarios

test "an adviser enters a day, and a farmer sees it and the days that are missing" with test_tabs {
  play(() => {
    (office, farm) =
      (signed_in("admin").open_tab("/weather"), joined("ann").open_tab("/weather?month=2027-02"))
    expect office.texts(css(".absent")) == ["Not in yet"]
    expect farm.is_visible("28 days missing")

    office.click("Earlier month")
    office.click("Enter Feb 27")
    office.type("High (°F)", "41.5")
    office.type("Low (°F)", "-3")
    office.click("Save")
    expect becomes_true(15s, () => farm.is_visible("27 days missing"))
    expect farm.texts(css(".reading")) == ["41.5° -3°"]
    expect farm.count(css(".day button")) == 0
  })
}

test "a low above the high is explained, and not saved" with test_tabs {
  play(() => {
    office = signed_in("admin").open_tab("/weather")
    office.click("Enter Mar 1")
    office.type("High (°F)", "40")
    office.type("Low (°F)", "60")
    office.click("Save")
    expect office.has_text(css("dialog"), "The low can't be above the high.")
    expect office.count(css(".reading")) == 0
  })
}

test "a farmer can't enter a temperature, and nobody can enter tomorrow's" {
  play(() => {
    expect enter(joined("ann"), february(27), 50, 70) fails e and e.kind is :forbidden
    expect enter(signed_in("admin"), march(2), 50, 70) fails e
      and e.message == "That day hasn't come yet."
  })
}

test "pasted days fill the gaps, and leave the rest alone" with test_tabs {
  play(() => {
    admin = signed_in("admin")
    enter(admin, february(2), 30, 40)
    office = admin.open_tab("/weather?month=2027-02")
    office.click("Paste many days")
    office.type("Temperatures", "2027-01-29,50,20\n2027-02-02,99,90\n2027-02-03,45,35")
    office.click("Add these days")
    expect office.is_visible("Added 2 days. 1 already had a temperature.")
    expect office.texts(css(".reading")) == ["40° 30°", "45° 35°"]
    expect office.texts(css(".gaps a")) == ["2 in January 2027", "26 in February 2027"]
  })
}

test "one bad line refuses all that was pasted" {
  play(() => {
    admin = signed_in("admin")
    expect admin.send(Server.weather.paste("2027-03-01,50,40\n2027-03-02,50,40")) fails e
      and e.message == "2027-03-02: That day hasn't come yet."
    expect admin.send(Server.weather.month(none)).days.all(day => day.reading is none)
  })
}

fn reading_on(client: TestClient, day: Date) -> Reading? {
  client.send(Server.weather.month(day.year_month())).days[day.day - 1].reading
}

test "a Fahrenheit board refuses a paste that's headed as Celsius, and its text stays"
    with test_tabs {
  headings =
    each("Date,High (°C),Low (°C)", "date,max celsius,min celsius", "Date,High (°F),Low (c)")
  play(() => {
    admin = signed_in("admin")
    office = admin.open_tab("/weather")
    office.click("Paste many days")
    office.type("Temperatures", "{headings}\n2026-05-01,27,16")
    office.click("Add these days")
    expect reading_on(admin, date(2026, 5, 1)) is none
    expect office.has_text(css("dialog"), "is in Celsius, but this board uses Fahrenheit.")
    expect office.value("Temperatures") == "{headings}\n2026-05-01,27,16"

    _ = admin.send(Server.weather.paste("Date (UTC),High (°F),Low (°F)\n2026-05-01,81,61"))
    _ = admin.send(Server.weather.paste("Date,High,Low\n2026-05-02,27,16"))
    expect reading_on(admin, date(2026, 5, 1)) == Reading { low: 61, high: 81 }
    expect reading_on(admin, date(2026, 5, 2)) == Reading { low: 16, high: 27 }
  })
}

test "a Celsius board refuses a paste that's headed as Fahrenheit" {
  play(() => {
    admin = signed_in("admin")
    configure(admin, unit: :celsius)
    expect admin.send(Server.weather.paste("Date,High (F),Low (F)\n2027-01-05,41,28")) fails e
      and e.message.contains("“High (F)” is in Fahrenheit, but this board uses Celsius.")

    _ = admin.send(Server.weather.paste("Date,High (°C),Low (°C)\n2027-01-05,5,-2"))
    expect reading_on(admin, date(2027, 1, 5)) == Reading { low: -2, high: 5 }
  })
}

// What a heading may say besides its name. The last four only look like a unit.
table Mark    | text: Str    | unit: Unit? {
  degrees_c   | "°C"         | :celsius
  bracketed_c | "(C)"        | :celsius
  celsius     | "Celsius"    | :celsius
  degrees_f   | "°F"         | :fahrenheit
  bracketed_f | "(F)"        | :fahrenheit
  fahrenheit  | "Fahrenheit" | :fahrenheit
  nothing     | ""           | none
  zone        | "(UTC)"      | none
  degrees     | "(°)"        | none
  letters     | "C of F"     | none
}

// `small_letters` has a bit for each of the mark's characters.
data Heading { mark: Mark, small_letters: u16, is_mark_first: Bool, is_quoted: Bool }

fn Heading.written(self, name: Str) -> Text {
  var mark = ""
  for i, letter in @mark.text.chars.list() {
    is_small = (@small_letters >> i) % 2 == 1
    mark.add(if is_small { "{letter}".lower_ascii() } else { "{letter}".upper_ascii() })
  }

  text = if @is_mark_first { "{mark}_{name}" } else { "{name} {mark}" }
  if @is_quoted { "\"{text}\"" } else { text }
}

type Headings = List<Heading> where 1 <= it.size <= 4

test "a paste is saved as it is, unless a heading names the unit that the board doesn't use" (
  unit: Unit,
  headings: Headings,
) {
  set_time_limit(5m)
  var names = List<Text>()
  for i, heading in headings {
    names.push(heading.written(["Date", "High", "Low", "Note"][i]))
  }

  text = "{names.join(",")}\n2027-02-01,27,16\n2027-02-02,28,17"
  play(() => {
    admin = signed_in("admin")
    configure(admin, unit: unit)
    if headings.any(it => it.mark.unit is some(named) and named != unit) {
      expect admin.send(Server.weather.paste(text)) fails e
        and e.message.contains("Celsius")
        and e.message.contains("Fahrenheit")
      expect [1, 2].all(day => reading_on(admin, february(day)) is none)
    } else {
      expect admin.send(Server.weather.paste(text)).added == 2
      expect reading_on(admin, february(1)) == Reading { low: 16, high: 27 }
    }
  })
}

test "one paste holds 100,000 bytes, which is enough for ten years" with test_tabs {
  play(() => {
    days = date(2017, 3, 1).through(february(28))
    decade = days.map(day => "{day}\t-10.5\t-20.5").join("\n")
    office = signed_in("admin").open_tab("/weather")
    office.click("Paste many days")
    office.paste("Temperatures", decade.pad_end(100_001))
    office.click("Add these days")
    expect office.has_text(css("dialog"), "Paste up to ten years at a time.")
    office.press_in("Temperatures", "backspace")
    office.click("Add these days")
    expect office.is_visible("Added 3,652 days.")
  })
}

test "a removed temperature is missing again" with test_tabs {
  play(() => {
    admin = signed_in("admin")
    enter(admin, february(2), 30, 40)
    office = admin.open_tab("/weather?month=2027-02")
    office.click("Enter Feb 2")
    expect office.is_visible("Entered by Admin.")
    office.click("Remove")
    expect office.is_visible("28 days missing") and office.count(css("dialog")) == 0
  })
}

test "an adviser who is behind can't replace or remove a colleague's temperature" {
  play(() => {
    admin = signed_in("admin")
    enter(admin, february(2), 30, 40)
    expect enter(admin, february(2), 31, 41) fails e and e.code == "changed_elsewhere"
    removing = Server.weather.remove(february(2), Seen.of(some(Reading { low: 1, high: 2 })))
    expect admin.send(removing) fails e and e.code == "changed_elsewhere"
  })
}

test "an adviser fills in the week from the first screen, and a farmer's warning goes"
    with test_tabs {
  play(() => {
    (admin, ann) = (signed_in("admin"), joined("ann"))
    crop_id = open_season(admin, missing: [26])
    for name in ["North", "South"] { _ = plant(ann, name, crop_id, february(20)) }
    (office, farm) = (admin.open_tab("/"), ann.open_tab("/"))
    expect farm.is_visible("No temperature for Feb 26.") and farm.count(css(".calendar")) == 0
    expect office.texts(css(".weekday")) == ["Tue", "Wed", "Thu", "Fri", "Sat", "Sun", "Mon"]
    expect office.texts(css(".date")) == ["23", "24", "25", "26", "27", "28", "1"]
    expect office.texts(css(".absent")) == ["Missing", "Not in yet"]

    office.click("Enter Feb 26")
    office.type("High (°F)", "70")
    office.type("Low (°F)", "50")
    office.click("Save")
    expect office.count(css(".alert")) == 0
    expect becomes_true(15s, () => farm.count(css(".alert")) == 0)
  })
}

test "a new board tells its admin how to begin" with test_tabs {
  play(() => {
    admin = signed_in("admin")
    office = admin.open_tab("/")
    expect office.is_visible("Open the board")
    _ = season_with_tips(admin)
    expect becomes_true(15s, () => not office.is_visible("Open the board"))
  })
}

test "a month begins under its first day's weekday" with test_tabs {
  play(() => {
    // January 1, 2027 is a Friday, and an American week begins on Sunday.
    farm = joined("ann").open_tab("/weather?month=2027-01")
    expect farm.texts(css(".weekday"))[5] == "Fri"
    expect farm.attribute(css(".weekday + .day"), "style")?.contains("grid-column-start: 6") == true
  })
}

test "the months with gaps go back a year, and no further" {
  play(() => {
    admin = signed_in("admin")
    _ = admin.send(Server.weather.paste("2025-06-01,80,60\n2026-03-01,80,60"))
    found = admin.send(Server.weather.gaps())
    expect found.size == 12 and "{found[0].month}" == "2026-03"
    expect found.sum(gap => gap.missing_days) == 364
  })
}

test "advisers are told how many of the next 365 days have no history, if any" with test_tabs {
  play(() => {
    admin = signed_in("admin")
    (office, farm) = (admin.open_tab("/weather"), joined("ann").open_tab("/weather"))
    expect office.is_visible("365 of the next 365 days have no history.")
    expect office.has_text(css(".history"), "Pasting past years improves the dates")
    expect farm.count(css(".history")) == 0

    // The next 365 days end on February 29, so March 1 isn't among them.
    fill(admin, date(2026, 3, 3), february(28), 50, 70)
    expect becomes_true(15s, () => office.is_visible("1 of the next 365 days has no history."))
    enter(admin, date(2017, 3, 2), 50, 70)
    expect becomes_true(15s, () => office.count(css(".history")) == 0)
  })
}
