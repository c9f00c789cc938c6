// Setting up a crop, and correcting one.
import editing { Draft }
import icons { Icon }
import router
import ../../share/crop { Stage, max_stages }
import ../../share/keyed_crop { KeyedCrop, KeyedStage, with_keys, without_keys }
import ../../share/temperature { Unit }
import ../../share/usual_crops
import ../../src/account
import ../../src/crops
import ./layout { AdviserShell, Field }

view NewCropScreen() at "/crops/new" in AdviserShell {
  live me = await Server.account.me()
  var draft = Draft<KeyedCrop>.blank().preset((edit crop) => {
    crop.stages.push(Draft.of(KeyedStage { id: 0, stage: Stage { name: "Planted", starts_at: 0 } }))
    crop.stages.push(blank_stage(1))
  })

  fn add(keyed: KeyedCrop) { _ = await Server.crops.add(without_keys(keyed)) }

  <title>"Add a crop"</title>
  <h1>"Add a crop"</h1>
  <form
    class="card wide-form"
    edits={edit @draft}
    key={1}
    on.submit={
      await add(form)
      form.reset()
      router.push("/crops")
    }
  >
    <div class="row">
      <span class="muted">"Start from typical figures, and check them for your varieties:"</span>
      for usual in usual_crops.all(@me.unit) key usual.name {
        <button type="button" class="small" on.click={@draft.set(with_keys(usual))}>
          {usual.name}
        </button>
      }
    </div>
    <CropFields crop={edit @draft} unit={@me.unit}/>
    <p class="muted">
      "You can correct names and totals later, but you can't add or remove a stage once the crop is saved."
    </p>
    <footer>
      <button class="primary">"Add crop"</button>
      <button type="button" on.click={router.push("/crops")}>"Cancel"</button>
    </footer>
  </form>
}

view EditCropScreen(id: Text) at "/crops/{id}" in AdviserShell {
  live me = await Server.account.me()
  live saved = await Server.crops.one(id)
  var draft = Draft.of(with_keys(@saved.crop))

  <title>"Edit {@saved.crop.name}"</title>
  <header>
    <hgroup>
      <h1>"Edit {@saved.crop.name}"</h1>
      <p>
        if @saved.is_retired {
          "This crop is retired. Its fields still get advice, but nobody can plant a new one."
        } else {
          "A change here applies at once to every field of this crop."
        }
      </p>
    </hgroup>
    <button on.click={await Server.crops.set_retired(id, not @saved.is_retired)}>
      if @saved.is_retired { "Offer it again" } else { "Retire this crop" }
    </button>
  </header>
  <form
    class="card wide-form"
    edits={edit @draft}
    key={id}
    on.submit={
      await Server.crops.update(id, form)
      router.push("/crops")
    }
  >
    <CropFields crop={edit @draft} unit={@me.unit} saved={@saved.crop.stages}/>
    <footer>
      <button class="primary">"Save"</button>
      <button type="button" on.click={router.push("/crops")}>"Cancel"</button>
    </footer>
  </form>
}

fn blank_stage(id: Int) -> Draft<KeyedStage> {
  var row = Draft<KeyedStage>.blank()
  row.id.set(id)
  row
}

// A row's key mustn't be one that another has had, even a row that's been removed, so its position
// won't do. Among this many keys, a random one is as good as certain to be new.
fn unused_key() -> Int { Random.below(1 << 50) }

// A new crop has no `saved` stages, and only it can gain or lose one.
view CropFields(edit crop: Draft<KeyedCrop>, unit: Unit, saved: List<Stage>? = none) {
  // The pressed button goes with its row, so the keyboard moves on to the next row's.
  fn remove_stage(i: Int) {
    _ = @crop.stages.remove(i)
    if i < @crop.stages.size { Window.focus("remove-stage-{i}") }
  }

  <div class="pair">
    <Field label="Crop name" value={edit @crop.name} required/>
    <div class="pair">
      <Field
        label="Base ({unit.symbol})"
        type="number"
        step="0.1"
        value={edit @crop.base}
        required
      />
      <Field label="Cap ({unit.symbol})" type="number" step="0.1" value={edit @crop.cap} required/>
    </div>
  </div>
  <p class="muted">"The crop doesn't grow below its base, and grows no faster above its cap."</p>
  <div class="stage headings" aria-hidden="true">
    <span>"Stage"</span>
    <span>"Degree days"</span>
    <span class="wide-only">"What a farmer would see"</span>
  </div>

  // Rows go by their keys. With `key i`, a double click on one's ✕ would remove the next too.
  for i, _ in @crop.stages {
    <div class="stage">
      <div>
        <input aria-label="Name of stage {i + 1}" value={edit @crop.stages[i].stage.name} required/>
      </div>
      <div>
        <input
          aria-label="Start of stage {i + 1}"
          inputmode="numeric"
          value={edit @crop.stages[i].stage.starts_at}
          readonly={i == 0}
          required
        />
      </div>
      <div class="signs">
        <input
          aria-label="Signs of stage {i + 1}"
          placeholder="How to recognize it"
          value={edit @crop.stages[i].stage.signs}
        />
        if saved?.get(i) is some(stage) {
          <ChangedSigns saved={stage.signs} typed={@crop.stages[i].stage.signs.text()}/>
        }
      </div>
      if saved is none {
        <div class="tools">
          <button
            type="button"
            class="ghost icon"
            aria-label="Add a stage after stage {i + 1}"
            disabled={@crop.stages.size >= max_stages}
            on.click={@crop.stages.insert(i + 1, blank_stage(unused_key()))}
          >
            <Icon name={icons.plus}/>
          </button>
          <button
            type="button"
            id="remove-stage-{i}"
            class="ghost icon"
            aria-label="Remove stage {i + 1}"
            disabled={i == 0}
            on.click={remove_stage(i)}
          >
            <Icon name={icons.x}/>
          </button>
        </div>
      }
    </div>
  }
}

// The form quotes a colleague's text when it asks which to keep, but not if that's blank, and only
// its first 160 characters.
view ChangedSigns(saved: Text, typed: Str) {
  var opened_with = saved
  var has_changed = false

  task notice_change {
    restart on saved

    if saved != @opened_with { @has_changed = true }
  }

  if @has_changed and saved != typed {
    if saved.is_blank() {
      <small>"A colleague has cleared this."</small>
    } else if saved.char_count() >= 160 {
      <small>"A colleague has written “{saved}”"</small>
    }
  }
}
