// Reporting the stage that's seen in a field, and the list of those reports.
import calls
import time { Date }
import widgets/dialog
import ../../share/observation { Observation, Progress }
import ../../src/observations
import ../../src/standings { FieldPage }
import ./layout { Field }
import ./wording { short_date }

pub view ReportDialog(page: FieldPage, today: Date, on.close) {
  live field = page.standing

  <dialog.Dialog aria-label="Report a stage" on.close={on.close()}>
    <h2>"What do you see in {@field.name}?"</h2>
    // allow(unchecked-edit): the form only suggests today's date, and shows no saved report.
    <form
      key={page.crop_id}
      on.submit={
        await Server.observations.report(@field.id, page.crop_id, form)
        on.close()
      }
    >
      <fieldset name="stage" class="stages">
        <legend class="sr-only">"Stage"</legend>
        for number, stage in page.stages key number {
          <label>
            <input type="radio" name="stage" value={number} aria-label={stage.name} required/>
            <span>
              {stage.name}
              if number == @field.stage { " " <span class="badge">"Expected"</span> }
              <small>{stage.signs}</small>
            </span>
          </label>
        }
      </fieldset>
      <div class="pair">
        <ProgressSelect/>
        <Field label="Seen on" name="day" type="date" value={today} required/>
      </div>
      <Field label="Note" name="note" placeholder="Optional"/>
      <footer>
        <button class="primary">"Save"</button>
        <button type="button" on.click={on.close()}>"Cancel"</button>
      </footer>
    </form>
  </dialog.Dialog>
}

// This has no default, since "just begun" would set back a field whose farmer only meant to confirm
// its stage.
view ProgressSelect() {
  <div>
    <label>
      "How far into it"
      <select name="progress" aria-label="How far into it" required>
        <option value="">"Choose…"</option>
        for progress in Progress.all { <option value={progress.name}>{progress.label}</option> }
      </select>
    </label>
  </div>
}

pub view ObservationList(page: FieldPage, today: Date) {
  if page.observations.is_empty() {
    <p class="muted">
      "Nothing has been reported yet. A stage that's seen in the field overrides the estimate from that day on."
    </p>
  }
  <ul class="list observations">
    for seen in reverse page.observations {
      <ObservationRow page={page} seen={seen} today={today}/>
    }
  </ul>
}

view ObservationRow(page: FieldPage, seen: Observation, today: Date) {
  live decision = calls.deciding_on(seen)
  live day = short_date(seen.day, today)

  fn remove() {
    detail = "The stage will be estimated without it."
    if await dialog.confirm(
      "Remove what you saw on {@day}?",
      detail: detail,
      accept: "Remove",
      is_destructive: true,
    ) {
      await Server.observations.remove(page.standing.id, @decision.seen)
    }
  }

  <li>
    <div>
      <span class="seen">
        "{page.stages.get(seen.stage)?.name else ""}, {seen.progress.label.lower_ascii()}"
      </span>
      <small class="prose">
        {@day}
        if not seen.note.is_blank() { " · {seen.note}" }
      </small>
    </div>
    if page.may_change {
      <button class="ghost small" aria-label="Remove {@day}" on.click={await remove()}>
        "Remove"
      </button>
    }
  </li>
}
