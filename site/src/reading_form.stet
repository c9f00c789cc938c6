// Entering one day's temperature.
import editing { Draft }
import locale
import widgets/dialog
import ../../share/temperature { Unit }
import ../../src/weather { WeatherDay }
import ./layout { Field }

pub view ReadingDialog(day: WeatherDay, unit: Unit, on.close) {
  var draft = Draft.of(day.reading)

  <dialog.Dialog aria-label="A day's temperature" on.close={on.close()}>
    <h2>{locale.date(day.date, :full)}</h2>
    <form
      edits={edit @draft}
      key={day.date}
      on.submit={
        await Server.weather.record(day.date, form)
        on.close()
      }
    >
      <div class="pair">
        <Field
          label="High ({unit.symbol})"
          type="number"
          step="0.1"
          value={edit @draft.high}
          required
          autofocus
        />
        <Field
          label="Low ({unit.symbol})"
          type="number"
          step="0.1"
          value={edit @draft.low}
          required
        />
      </div>
      if day.entered_by is some(name) { <p class="muted">"Entered by {name}."</p> }
      <footer>
        <button class="primary">"Save"</button>
        <button type="button" on.click={on.close()}>"Cancel"</button>
      </footer>
    </form>
  </dialog.Dialog>
}
