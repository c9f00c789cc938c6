// Starts the server on rows that an earlier release could save, and that today's rules refuse.
import calls
import server/rules
import server/saved_state
import server/scenarios { start_build }
import server/store
import ../share/crop { Crop }
import ./account { signed_in }
import ./actions { enter, plant }
import ./crops
import ./district { District }
import ./helpers { crop_edit, february, quick_corn }
import ./main
import ./standings
import ./state { SavedCrop }

with scenarios

// The part of the saved state that's needed here, with no rules.
type State {
  district: District = District { name: "Your district", zone: "UTC", unit: :fahrenheit },
  crops: store.Table<Text, SavedCrop> = store.Table(),
}

State is store.Tables

State is saved_state.Stored {
  fn rules(_before: State, _after: State, edit _tx: saved_state.Tx) {}
}

fn save_as_earlier_release() {
  database = saved_state.Database<State>.new()
  with saved_state.Store = database.open() {
    database.change(rules.no_caller(), (db, _) => {
      db.district.unit = :celsius
      db.crops.insert("corn", SavedCrop { crop: quick_corn })
    })
  }
}

fn either_release() -> u8 {
  if Env.get("RELEASE") != "earlier" { return main.main() }
  save_as_earlier_release() catch e { panic("{e}") }
  0
}

test "a Celsius crop with Fahrenheit figures still loads, and can be retired or corrected" {
  settings: [Str] = ["ADMIN_EMAIL=admin@example.com", "ADMIN_PASSWORD=a-password"]
  scenarios.run(either_release, autostart: false, settings: settings, () => {
    start_build(0, ["RELEASE=earlier"])
    start_build(1, ["RELEASE=this"])
    admin = signed_in("admin")
    id = plant(admin, "North", "corn", february(27))
    enter(admin, february(28), 15, 25)
    admin.send(Server.crops.set_retired("corn", true))
    expect admin.send(Server.standings.one(id)).standing.warmth == 0

    renaming =
      Server.crops.update("corn", crop_edit(quick_corn, Crop { ..quick_corn, name: "Maize" }))
    expect admin.send(renaming) fails e and e.message.contains("too hot to be in °C")
    _ = admin.send(Server.crops.update("corn", crop_edit(quick_corn, Crop {
      ..quick_corn,
      base: 10,
      cap: 30,
    })))

    expect admin.send(Server.standings.one(id)).standing.warmth == 10
  })
}
