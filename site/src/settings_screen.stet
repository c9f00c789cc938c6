// The district's settings. For anyone but an admin, the query is refused.
import editing { Draft }
import widgets/combobox
import widgets/toasts
import ../../share/temperature { Unit }
import ../../src/district
import ./layout { Field, Shell }

view SettingsScreen() at "/settings" in Shell {
  live saved = await Server.district.settings()
  var draft = Draft.of(@saved.settings)
  live zones = Server.district.zones(@draft.zone.text())

  <title>"District settings"</title>
  <h1>"District settings"</h1>
  <form
    class="card short-form"
    edits={edit @draft}
    key={1}
    on.submit={
      await Server.district.update(form)
      toasts.show("Settings saved", kind: :success)
    }
  >
    <Field label="District name" value={edit @draft.name} required/>
    <label>
      "Time zone"
      <combobox.Combobox
        aria-label="Time zone"
        text={@draft.zone.text()}
        options={@zones else []}
        form-part={edit @draft.zone}
        on.input={@draft.zone.set(value)}
        on.pick={@draft.zone.set(value)}
      >
        view row(zone) { {zone} }
      </combobox.Combobox>
      <small>"Type a large city near you. This decides when the board's day changes."</small>
    </label>
    <label>
      "Unit"
      <select aria-label="Unit" value={edit @draft.unit} disabled={not @saved.may_change_unit}>
        for unit in Unit.all { <option value={unit.name}>{unit.title}</option> }
      </select>
      <small>"This is fixed once the first temperature or crop has been saved."</small>
    </label>
    <footer><button class="primary">"Save"</button></footer>
  </form>
}
