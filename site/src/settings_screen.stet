// The district's settings. For anyone but an admin, the query is refused.
import editing { Draft }
import router
import widgets/combobox
import widgets/dialog
import widgets/toasts
import ../../share/temperature { Unit }
import ../../src/district
import ../../src/sample
import ./layout { Field, Shell }

view SettingsScreen() at "/settings" in Shell {
  live saved = await Server.district.settings()
  var draft = Draft.of(@saved.settings)
  live zones = Server.district.zones(@draft.zone.text())

  <title>"District settings"</title>
  <h1>"District settings"</h1>
  <form
    class="card short-form"
    edits={edit @draft}
    key={1}
    on.submit={
      await Server.district.update(form)
      toasts.show("Settings saved", kind: :success)
    }
  >
    <Field label="District name" value={edit @draft.name} required/>
    <label>
      "Time zone"
      <combobox.Combobox
        aria-label="Time zone"
        text={@draft.zone.text()}
        options={@zones else []}
        form-part={edit @draft.zone}
        on.input={@draft.zone.set(value)}
        on.pick={@draft.zone.set(value)}
      >
        view row(zone) { {zone} }
      </combobox.Combobox>
      <small>"Type a large city near you. This decides when the board's day changes."</small>
    </label>
    <label>
      "Unit"
      <select aria-label="Unit" value={edit @draft.unit} disabled={not @saved.is_empty}>
        for unit in Unit.all { <option value={unit.name}>{unit.title}</option> }
      </select>
      <small>"This is fixed once the first temperature or crop has been saved."</small>
    </label>
    <footer><button class="primary">"Save"</button></footer>
  </form>
  if @saved.is_empty { <SampleOffer/> }
}

view SampleOffer() {
  fn load() {
    detail = "Its temperatures are made up, and its crops can't be deleted. Don't load it into a board that farmers will rely on."
    if await dialog.confirm("Load a sample season?", detail: detail, accept: "Load it") {
      await Server.sample.load()
      router.push("/")
    }
  }

  <div class="card stack short-form">
    <h2>"Just looking?"</h2>
    <p class="muted">
      "Fill this empty board with ten weeks of weather, two crops, their tips and three fields of your own."
    </p>
    <div><button on.click={await load()}>"Load a sample season"</button></div>
  </div>
}
