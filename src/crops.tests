import test_tabs { BrowserTab, css }
import server/scenarios { wait }
import ./account { joined, signed_in }
import ./actions { configure }
import ./helpers { crop_edit, quick_corn }
import ./main { play }

with scenarios

test "an adviser sets up a crop, and a farmer can read it" with test_tabs {
  play(() => {
    office = signed_in("admin").open_tab("/crops")
    expect office.is_visible("No adviser has set up a crop yet.")
    office.click("Add a crop")
    office.type("Crop name", "Peas")
    office.type("Base (°F)", "40")
    office.type("Cap (°F)", "82.5")
    office.type("Name of stage 2", "Flowering")
    office.type("Start of stage 2", "1100")
    office.click("Add a stage after stage 1")
    office.type("Name of stage 2", "Emerged")
    office.type("Start of stage 2", "1100")
    office.click("Add crop")
    expect office.has_text(css("form"), "each needs more warmth than the one before")
    office.type("Start of stage 2", "200")
    office.click("Add crop")

    farm = joined("ann").open_tab("/crops")
    expect farm.is_visible("Base 40°F, cap 82.5°F")
    expect farm.texts(css(".stage-name")) == ["Planted", "Emerged", "Flowering"]
    expect farm.texts(css("li .number")) == ["0", "200", "1,100"]
    expect not farm.is_visible("Edit Peas")
    farm.visit("/crops/new")
    expect farm.is_visible("Only an adviser can do that.")
  })
}

test "an adviser corrects a total, and retires the crop" with test_tabs {
  play(() => {
    admin = signed_in("admin")
    _ = admin.send(Server.crops.add(quick_corn))
    office = admin.open_tab("/crops")
    office.click("Edit Corn")
    office.click("Retire this crop")
    office.type("Start of stage 2", "55")
    office.click("Save")
    expect office.texts(css("li .number")) == ["0", "55", "150", "300", "500"]
    expect office.is_visible("Retired")
  })
}

test "a saved crop keeps its name to itself, its number of stages and its unit" {
  play(() => {
    admin = signed_in("admin")
    id = admin.send(Server.crops.add(quick_corn))
    expect admin.send(Server.crops.add(Crop { ..quick_corn, name: " CORN" })) fails e
      and e.message.contains("already a crop")

    shorter = Crop {
      ..quick_corn,
      stages: quick_corn.stages.filter(stage => stage.starts_at < 500),
    }

    expect admin.send(Server.crops.update(id, crop_edit(quick_corn, shorter))) fails e
      and e.message.contains("can't be added or removed")
    expect configure(admin, unit: :celsius) fails e and e.message.contains("can't be changed")
  })
}

test "a usual crop fills in the form, in the district's unit" with test_tabs {
  play(() => {
    admin = signed_in("admin")
    configure(admin, unit: :celsius)
    office = admin.open_tab("/crops/new")
    office.click("Spring wheat")
    office.click("Remove stage 3")
    office.click("Add crop")
    expect office.is_visible("Base 0°C, cap 35°C")
    expect office.texts(css("li .number")) == ["0", "100", "528", "694", "861", "1,250", "1,583"]
  })
}

fn stage_names(office: BrowserTab) -> List<Text> {
  List.filled_by(office.count(css(".tools")), i => office.value("Name of stage {i + 1}"))
}

test "a double click removes one stage, and a later press removes another" with test_tabs {
  play(() => {
    office = signed_in("admin").open_tab("/crops/new")
    office.click("Corn")
    office.double_click("Remove stage 3")
    expect stage_names(office).size == 9 and stage_names(office)[2] == "Six leaves (V6)"
    wait(2s)
    office.click("Remove stage 3")
    expect stage_names(office).size == 8 and stage_names(office)[2] == "Ten leaves (V10)"
  })
}

test "only the stage that's pressed goes, wherever it is and however it came" with test_tabs {
  set_time_limit(2m)
  (is_from_corn, is_double) = (each(true, false), each(true, false))
  pressed = each(1..if is_from_corn { 12 } else { 4 })
  play(() => {
    office = signed_in("admin").open_tab("/crops/new")
    if is_from_corn { office.click("Corn") }
    for name in ["Added first", "Added second"] {
      office.click("Add a stage after stage 1")
      office.type("Name of stage 2", name)
    }

    var names = stage_names(office)
    _ = names.remove(pressed)
    button = "Remove stage {pressed + 1}"
    if is_double { office.double_click(button) } else { office.click(button) }
    expect stage_names(office) == names

    // A separate press counts, even straight afterward.
    _ = names.remove(1)
    office.click("Remove stage 2")
    expect stage_names(office) == names
  })
}

test "two presses of Enter remove two stages" with test_tabs {
  play(() => {
    office = signed_in("admin").open_tab("/crops/new")
    office.click("Corn")
    office.press_in("Remove stage 3", "enter")
    office.press("enter")
    expect stage_names(office).size == 8 and stage_names(office)[2] == "Ten leaves (V10)"
  })
}

test "a Celsius board refuses a cap above 60, and the form keeps its figures" with test_tabs {
  play(() => {
    admin = signed_in("admin")
    configure(admin, unit: :celsius)
    office = admin.open_tab("/crops/new")
    office.click("Corn")
    office.type("Base (°C)", "50")
    office.type("Cap (°C)", "86")
    office.click("Add crop")
    expect office.is_visible("A cap of 86° is too hot to be in °C.")
    expect office.value("Base (°C)") == "50" and office.value("Cap (°C)") == "86"
    expect admin.send(Server.crops.list()).is_empty()

    office.type("Base (°C)", "10")
    office.type("Cap (°C)", "60")
    office.click("Add crop")
    expect office.is_visible("Base 10°C, cap 60°C")

    office.click("Edit Corn")
    office.type("Cap (°C)", "60.1")
    office.click("Save")
    expect office.is_visible("A cap of 60.1° is too hot to be in °C.")
    expect office.value("Cap (°C)") == "60.1"
    expect admin.send(Server.crops.list()).map(it => it.crop.cap) == [60.0]
  })
}

test "a Fahrenheit board takes any cap that a temperature can be" {
  play(() => {
    admin = signed_in("admin")
    id = admin.send(Server.crops.add(quick_corn))
    expect admin.send(Server.crops.one(id)).crop == Crop { ..quick_corn, base: 50, cap: 86 }
    _ = admin.send(Server.crops.update(id, crop_edit(quick_corn, Crop { ..quick_corn, cap: 140 })))
    expect admin.send(Server.crops.one(id)).crop.cap == 140
  })
}
