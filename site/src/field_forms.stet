// Adding, editing and deleting a field.
import calls
import editing { Draft }
import router
import widgets/dialog
import ../../src/account
import ../../src/crops { ListedCrop }
import ../../src/fields { FieldDetails }
import ./layout { Field, Shell }

view NewFieldScreen() at "/fields/new" in Shell {
  live me = await Server.account.me()
  live all_crops = await Server.crops.list()
  live offered = @all_crops.filter(it => not it.is_retired)
  var draft = Draft<FieldDetails>.blank().preset((edit new) => new.planted_on.set(@me.today))

  <title>"Add a field"</title>
  <h1>"Add a field"</h1>
  if @offered.is_empty() {
    <p class="empty">"An adviser has to set up a crop before anyone can add a field."</p>
  } else {
    <form
      class="card short-form"
      edits={edit @draft}
      key={1}
      on.submit={
        id = await Server.fields.add(form)
        form.reset()
        router.push("/fields/{id}")
      }
    >
      <DetailsFields details={edit @draft} offered={@offered}/>
      <footer>
        <button class="primary">"Add field"</button>
        <button type="button" on.click={router.push("/fields")}>"Cancel"</button>
      </footer>
    </form>
  }
}

view EditFieldScreen(id: Text) at "/fields/{id}/edit" in Shell {
  live saved = await Server.fields.details(id)
  live all_crops = await Server.crops.list()
  live offered = @all_crops.filter(it => not it.is_retired or it.id == @saved.crop_id)
  live decision = calls.deciding_on(@saved)
  var draft = Draft.of(@saved)
  live is_later = @draft.planted_on.value() is some(typed) and typed > @saved.planted_on

  fn delete() {
    detail = "Its observations go with it, and this can't be undone."
    if await dialog.confirm(
      "Delete {@saved.name}?",
      detail: detail,
      accept: "Delete",
      is_destructive: true,
    ) {
      await Server.fields.delete(id, @decision.seen)
      router.replace("/fields")
    }
  }

  <title>"Edit {@saved.name}"</title>
  <h1>"Edit {@saved.name}"</h1>
  <form
    class="card short-form"
    edits={edit @draft}
    key={id}
    on.submit={
      await Server.fields.update(id, form)
      router.push("/fields/{id}")
    }
  >
    <DetailsFields details={edit @draft} offered={@offered}/>
    if @is_later {
      <p class="alert warning" role="alert">
        "The planting date is later than the saved one, so this field's done marks will be cleared when you save."
      </p>
    }
    <footer>
      <button class="primary">"Save"</button>
      <button type="button" on.click={router.push("/fields/{id}")}>"Cancel"</button>
      <button type="button" class="ghost danger end" on.click={await delete()}>
        "Delete field"
      </button>
    </footer>
  </form>
}

view DetailsFields(edit details: Draft<FieldDetails>, offered: List<ListedCrop>) {
  <Field label="Field name" placeholder="North forty" value={edit @details.name} required/>
  <div class="pair">
    <div>
      <label>
        "Crop"
        <select aria-label="Crop" value={edit @details.crop_id} required>
          <option value="">"Choose…"</option>
          for listed in offered { <option value={listed.id}>{listed.crop.name}</option> }
        </select>
      </label>
    </div>
    <Field label="Planting date" type="date" value={edit @details.planted_on} required/>
  </div>
  <label>
    "Notes"
    <textarea
      aria-label="Notes"
      placeholder="Variety, acres, soil…"
      value={edit @details.notes}
    ></textarea>
  </label>
  <label>
    <input type="checkbox" aria-label="Share with the advisers" checked={edit @details.is_shared}/>
    <span>
      "Share with the advisers"
      <small>
        "They can then read this field and its notes, but not change it. Other farmers never see it."
      </small>
    </span>
  </label>
}
