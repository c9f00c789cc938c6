// Setting up a crop, and correcting one.
import editing { Draft }
import icons { Icon }
import router
import ../../share/crop { Crop, Stage, max_stages }
import ../../share/temperature { Unit }
import ../../share/usual_crops
import ../../src/account
import ../../src/crops
import ./layout { AdviserShell, Field }

view NewCropScreen() at "/crops/new" in AdviserShell {
  live me = await Server.account.me()
  var draft = Draft<Crop>.blank().preset((edit crop) => {
    crop.stages.push(Draft.of(Stage { name: "Planted", starts_at: 0 }))
    _ = crop.stages.add()
  })

  <title>"Add a crop"</title>
  <h1>"Add a crop"</h1>
  <form
    class="card wide-form"
    edits={edit @draft}
    key={1}
    on.submit={
      _ = await Server.crops.add(form)
      form.reset()
      router.push("/crops")
    }
  >
    <div class="row">
      <span class="muted">"Start from typical figures, and check them for your varieties:"</span>
      for usual in usual_crops.all(@me.unit) key usual.name {
        <button type="button" class="small" on.click={@draft.set(usual)}>{usual.name}</button>
      }
    </div>
    <CropFields crop={edit @draft} unit={@me.unit} is_new={true}/>
    <p class="muted">
      "You can correct names and totals later, but you can't add or remove a stage once the crop is saved."
    </p>
    <footer>
      <button class="primary">"Add crop"</button>
      <button type="button" on.click={router.push("/crops")}>"Cancel"</button>
    </footer>
  </form>
}

view EditCropScreen(id: Text) at "/crops/{id}" in AdviserShell {
  live me = await Server.account.me()
  live saved = await Server.crops.one(id)
  var draft = Draft.of(@saved.crop)

  <title>"Edit {@saved.crop.name}"</title>
  <header>
    <hgroup>
      <h1>"Edit {@saved.crop.name}"</h1>
      <p>
        if @saved.is_retired {
          "This crop is retired. Its fields still get advice, but nobody can plant a new one."
        } else {
          "A change here applies at once to every field of this crop."
        }
      </p>
    </hgroup>
    <button on.click={await Server.crops.set_retired(id, not @saved.is_retired)}>
      if @saved.is_retired { "Offer it again" } else { "Retire this crop" }
    </button>
  </header>
  <form
    class="card wide-form"
    edits={edit @draft}
    key={id}
    on.submit={
      await Server.crops.update(id, form)
      router.push("/crops")
    }
  >
    <CropFields crop={edit @draft} unit={@me.unit} is_new={false}/>
    <footer>
      <button class="primary">"Save"</button>
      <button type="button" on.click={router.push("/crops")}>"Cancel"</button>
    </footer>
  </form>
}

view CropFields(edit crop: Draft<Crop>, unit: Unit, is_new: Bool) {
  <div class="pair">
    <Field label="Crop name" value={edit @crop.name} required/>
    <div class="pair">
      <Field
        label="Base ({unit.symbol})"
        type="number"
        step="0.1"
        value={edit @crop.base}
        required
      />
      <Field label="Cap ({unit.symbol})" type="number" step="0.1" value={edit @crop.cap} required/>
    </div>
  </div>
  <p class="muted">"The crop doesn't grow below its base, and grows no faster above its cap."</p>
  <div class="stage headings" aria-hidden="true">
    <span>"Stage"</span>
    <span>"Degree days"</span>
    <span class="wide-only">"What a farmer would see"</span>
  </div>
  for i, _ in @crop.stages key i {
    <div class="stage">
      <div>
        <input aria-label="Name of stage {i + 1}" value={edit @crop.stages[i].name} required/>
      </div>
      <div>
        <input
          aria-label="Start of stage {i + 1}"
          inputmode="numeric"
          value={edit @crop.stages[i].starts_at}
          readonly={i == 0}
          required
        />
      </div>
      <div class="signs">
        <input
          aria-label="Signs of stage {i + 1}"
          placeholder="How to recognize it"
          value={edit @crop.stages[i].signs}
        />
      </div>
      if is_new {
        <div class="tools">
          <button
            type="button"
            class="ghost icon"
            aria-label="Add a stage after stage {i + 1}"
            disabled={@crop.stages.size >= max_stages}
            on.click={@crop.stages.insert(i + 1, Draft<Stage>.blank())}
          >
            <Icon name={icons.plus}/>
          </button>
          <button
            type="button"
            class="ghost icon"
            aria-label="Remove stage {i + 1}"
            disabled={i == 0}
            on.click={_ = @crop.stages.remove(i)}
          >
            <Icon name={icons.x}/>
          </button>
        </div>
      }
    </div>
  }
}
