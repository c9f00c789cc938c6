import test_tabs { css }
import server/scenarios { TestClient, becomes_true }
import ../share/temperature { Degrees }
import ./account { joined, signed_in }
import ./helpers { february, march }
import ./main { play }

with scenarios

// Enters the temperature of a day that has none.
pub fn enter(adviser: TestClient, day: Date, low: Degrees, high: Degrees) {
  _ = adviser.send(Server.weather.record(day, Edit.of(none, some(Reading { low, high }))))
}

test "an adviser enters a day, and a farmer sees it and the days that are missing" with test_tabs {
  play(() => {
    (office, farm) = (signed_in("admin").open_tab("/"), joined("ann").open_tab("/?month=2027-02"))
    expect office.texts(css(".absent")) == ["Not in yet"]
    expect farm.is_visible("28 days missing")

    office.click("Earlier month")
    office.click("Enter Feb 27")
    office.type("High (°F)", "41.5")
    office.type("Low (°F)", "-3")
    office.click("Save")
    expect becomes_true(15s, () => farm.is_visible("27 days missing"))
    expect farm.texts(css(".reading")) == ["41.5° -3°"]
    expect farm.count(css(".day button")) == 0
  })
}

test "a low above the high is explained, and not saved" with test_tabs {
  play(() => {
    office = signed_in("admin").open_tab("/")
    office.click("Enter Mar 1")
    office.type("High (°F)", "40")
    office.type("Low (°F)", "60")
    office.click("Save")
    expect office.has_text(css("dialog"), "The low can't be above the high.")
    expect office.count(css(".reading")) == 0
  })
}

test "a farmer can't enter a temperature, and nobody can enter tomorrow's" {
  play(() => {
    expect enter(joined("ann"), february(27), 50, 70) fails e and e.kind is :forbidden
    expect enter(signed_in("admin"), march(2), 50, 70) fails e
      and e.message == "That day hasn't come yet."
  })
}
