import test_tabs { css }
import server/scenarios { TestClient, move_clock, wait }
import ./account { joined, signed_in }
import ./actions { catch_up, configure, enter, plant }
import ./crops
import ./helpers { february, march, quick_corn }
import ./main { play }
import ./people { invited }

with scenarios

test "an admin names the district, and picks its zone and its unit" with test_tabs {
  play(() => {
    admin = signed_in("admin")
    tab = admin.open_tab("/settings")
    tab.type("District name", "Elm Valley")
    tab.type("Time zone", "buenos a")
    tab.click(css("[role=option]", text: "America/Buenos_Aires"))
    tab.type("Unit", "celsius")
    tab.click("Save")
    expect admin.send(Server.district.settings()).settings
      == Settings { name: "Elm Valley", zone: "America/Buenos_Aires", unit: :celsius }
  })
}

test "today is the district's, and an open page follows it past midnight" with test_tabs {
  play(() => {
    // It's 23:00 on February 28 in Honolulu.
    admin = signed_in("admin")
    configure(admin, zone: "Pacific/Honolulu")
    expect enter(admin, march(1), 70, 80) fails e and e.message == "That day hasn't come yet."
    tab = admin.open_tab("/weather?month=2027-02")
    expect tab.is_visible("27 days missing")
    wait(71m)
    expect tab.is_visible("28 days missing")
    enter(admin, march(1), 70, 80)
  })
}

// A scene starts at 23:00 in Honolulu. The save has open pages catch up, without a long wait.
fn pass_midnight(admin: TestClient) {
  move_clock(1h)
  enter(admin, march(1), 60, 80)
  catch_up()
}

test "a temperature that's being entered as the month ends can still be saved" with test_tabs {
  play(() => {
    admin = signed_in("admin")
    configure(admin, zone: "Pacific/Honolulu")
    tab = admin.open_tab("/weather")
    tab.click("Enter Feb 28")
    tab.type("High (°F)", "70")
    pass_midnight(admin)
    expect tab.is_visible("March 2027") and tab.count(css("dialog")) == 1
    tab.type("Low (°F)", "50")
    tab.click("Save")
    tab.click("Earlier month")
    expect tab.texts(css(".reading")) == ["70° 50°"] and tab.count(css("dialog")) == 0
  })
}

test "no form loses its typing when the day and the month change" with test_tabs {
  set_time_limit(2m)
  play(() => {
    admin = signed_in("admin")
    configure(admin, zone: "Pacific/Honolulu")
    id = plant(admin, "North", admin.send(Server.crops.add(quick_corn)), february(1))
    forms: List<(Text, Text?, Text)> = [
      ("/", "Enter Feb 22", "High (°F)"),
      ("/", "Enter Feb 28", "High (°F)"),
      ("/weather", "Enter Feb 1", "High (°F)"),
      ("/weather", "Paste many days", "Temperatures"),
      ("/fields/{id}", "Report a stage", "Note"),
      ("/fields/{id}/edit", none, "Notes"),
      ("/fields/new", none, "Notes"),
      ("/crops/new", none, "Crop name"),
      ("/tips/new", none, "Title"),
    ]

    (address, opener, label) = forms[each(0..forms.size)]
    tab = admin.open_tab(address)
    if opener is some(button) { tab.click(button) }
    tab.type(label, "70")
    pass_midnight(admin)
    expect tab.value(label) == "70"
  })
}

test "an unknown zone is refused, and so is a new unit for saved temperatures" {
  play(() => {
    admin = signed_in("admin")
    expect configure(admin, zone: "Mars/Olympus") fails e and e.message.contains("from the list")
    enter(admin, february(1), 50, 70)
    expect configure(admin, unit: :celsius) fails e and e.message.contains("can't be changed")
  })
}

test "a Celsius board refuses what must be Fahrenheit" {
  play(() => {
    admin = signed_in("admin")
    configure(admin, unit: :celsius)
    expect enter(admin, february(1), 55, 75) fails e and e.message == "75° is too hot to be in °C."
    enter(admin, february(1), 13, 24)
  })
}

test "only an admin changes the settings" {
  play(() => {
    was = signed_in("admin").send(Server.district.settings()).settings
    renaming = Server.district.update(Edit.of(was, Settings { ..was, name: "Mine" }))
    for person in [joined("ann"), invited("vi", :adviser).0] {
      expect person.send(renaming) fails e and e.kind is :forbidden
    }
  })
}
