// Entering temperatures, a day at a time or many at once.
import calls
import editing { Draft }
import locale
import widgets/dialog
import widgets/toasts
import ../../share/temperature { Unit }
import ../../src/weather { Pasted, WeatherDay }
import ./layout { Field }

pub view ReadingDialog(day: WeatherDay, unit: Unit, on.close) {
  var draft = Draft.of(day.reading)
  live decision = calls.deciding_on(day.reading)

  fn remove() {
    await Server.weather.remove(day.date, @decision.seen)
    await on.close()
  }

  <dialog.Dialog aria-label="A day's temperature" on.close={on.close()}>
    <h2>{locale.date(day.date, :full)}</h2>
    <form
      edits={edit @draft}
      key={day.date}
      on.submit={
        await Server.weather.record(day.date, form)
        on.close()
      }
    >
      <div class="pair">
        <Field
          label="High ({unit.symbol})"
          type="number"
          step="0.1"
          value={edit @draft.high}
          required
          autofocus
        />
        <Field
          label="Low ({unit.symbol})"
          type="number"
          step="0.1"
          value={edit @draft.low}
          required
        />
      </div>
      if day.entered_by is some(name) { <p class="muted">"Entered by {name}."</p> }
      <footer>
        <button class="primary">"Save"</button>
        <button type="button" on.click={on.close()}>"Cancel"</button>
        if day.reading is not none {
          <button type="button" class="ghost danger end" on.click={await remove()}>"Remove"</button>
        }
      </footer>
    </form>
  </dialog.Dialog>
}

pub view PasteDialog(unit: Unit, on.close) {
  <dialog.Dialog aria-label="Paste temperatures" on.close={on.close()}>
    <h2>"Paste temperatures"</h2>
    <form
      on.submit={
        pasted = await Server.weather.paste(form)
        toasts.show(summary(pasted), kind: :success)
        on.close()
      }
    >
      <label>
        "Date, high and low, in {unit.symbol}"
        <textarea
          name="text"
          aria-label="Temperatures"
          rows="8"
          placeholder="2027-05-14, 78, 55"
          required
          autofocus
        ></textarea>
        <small>
          "Put one day on each line, or copy three columns from a spreadsheet. A day that already has a temperature keeps it."
        </small>
      </label>
      <footer>
        <button class="primary">"Add these days"</button>
        <button type="button" on.click={on.close()}>"Cancel"</button>
      </footer>
    </form>
  </dialog.Dialog>
}

fn summary(pasted: Pasted) -> Text {
  added = "Added {pasted.added.with_noun("day", "days")}."
  if pasted.kept == 0 { added } else { "{added} {pasted.kept} already had a temperature." }
}
