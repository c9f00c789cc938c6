// Posting, correcting and deleting a tip.
import calls
import editing { Draft }
import router
import widgets/dialog
import ../../share/crop { Stage, StageNumber }
import ../../share/tip { Tip, Topic }
import ../../src/account
import ../../src/crops { ListedCrop }
import ../../src/tips
import ./layout { AdviserShell, Field }
import ./tip_reach { WhereItApplies }

view NewTipScreen() at "/tips/new" in AdviserShell {
  live all_crops = await Server.crops.list()
  var draft = Draft<Tip>.blank()

  <title>"Post a tip"</title>
  <h1>"Post a tip"</h1>
  if @all_crops.is_empty() {
    <p class="empty">
      <span>
        "A tip is tied to a crop's stages, so " <a href="/crops/new">"add a crop"</a> " first."
      </span>
    </p>
  } else {
    <form
      class="card short-form"
      edits={edit @draft}
      key={1}
      on.submit={
        _ = await Server.tips.post(form)
        form.reset()
        router.push("/tips")
      }
    >
      <TipFields tip={edit @draft} all_crops={@all_crops}/>
      <footer>
        <button class="primary">"Post"</button>
        <button type="button" on.click={router.push("/tips")}>"Cancel"</button>
      </footer>
    </form>
  }
}

view EditTipScreen(id: Text) at "/tips/{id}" in AdviserShell {
  live me = await Server.account.me()
  live all_crops = await Server.crops.list()
  live saved = await Server.tips.one(id)
  live decision = calls.deciding_on(@saved)
  var draft = Draft.of(@saved)

  fn delete() {
    detail = "It leaves every farmer's board."
    if await dialog.confirm(
      "Delete this tip?",
      detail: detail,
      accept: "Delete",
      is_destructive: true,
    ) {
      await Server.tips.delete(id, @decision.seen)
      router.replace("/tips")
    }
  }

  <title>"Edit a tip"</title>
  <h1>"Edit a tip"</h1>
  <form
    class="card short-form"
    edits={edit @draft}
    key={id}
    on.submit={
      await Server.tips.update(id, form)
      router.push("/tips")
    }
  >
    <TipFields tip={edit @draft} all_crops={@all_crops} saved_last={@saved.last_stage}/>
    <footer>
      <button class="primary">"Save"</button>
      <button type="button" on.click={router.push("/tips")}>"Cancel"</button>
      <button type="button" class="ghost danger end" on.click={await delete()}>"Delete tip"</button>
    </footer>
  </form>
  <WhereItApplies tip_id={id} today={@me.today}/>
}

view TipFields(edit tip: Draft<Tip>, all_crops: List<ListedCrop>, saved_last: StageNumber? = none) {
  live stages: List<Stage> =
    all_crops.first_where(it => it.id == @tip.crop_id.text())?.crop.stages else []
  var chosen_last: StageNumber? = none

  // What this view last put in the box. Any other stage there is a colleague's.
  var placed_last: StageNumber? = saved_last

  fn choose_last() {
    @chosen_last = @tip.last_stage.value()
    @placed_last = @chosen_last
  }

  // The old crop's stages mean nothing for the new one, whose last stage just follows its first.
  fn clear_stages() {
    @tip.first_stage = Draft<StageNumber>.blank()
    @tip.last_stage = Draft<StageNumber>.blank()
    @chosen_last = 0
    @placed_last = none
  }

  // The last stage is the chosen one, or else the saved one, and only moves to keep up.
  fn keep_stages_in_order() {
    first = @tip.first_stage.value() else return
    last = max(first, @chosen_last else saved_last else 0)
    @tip.last_stage.set(last)
    @placed_last = last
  }

  task follow_stages {
    restart on @tip.first_stage.value(), saved_last

    await next_draw()  // The draft takes in a colleague's change just after it's drawn.
    keep_stages_in_order()
  }

  // No handler runs when the form puts a colleague's stage in the box, as for "Use theirs".
  task drop_replaced_choice {
    restart on @tip.last_stage.value()

    if @tip.last_stage.value() == @placed_last { return }
    @chosen_last = none
    keep_stages_in_order()
  }

  <Field label="Title" placeholder="Side-dress nitrogen" value={edit @tip.title} required/>
  <div class="pair">
    <div>
      <label>
        "Crop"
        <select aria-label="Crop" value={edit @tip.crop_id} on.change={clear_stages()} required>
          <option value="">"Choose…"</option>
          for listed in all_crops { <option value={listed.id}>{listed.crop.name}</option> }
        </select>
      </label>
    </div>
    <label>
      "Topic"
      <select aria-label="Topic" value={edit @tip.topic}>
        for topic in Topic.all { <option value={topic.name}>{topic.label}</option> }
      </select>
    </label>
    <StageSelect label="From the start of" stages={@stages} stage={edit @tip.first_stage}/>
    <StageSelect
      label="Until the end of"
      stages={@stages}
      stage={edit @tip.last_stage}
      on.pick={choose_last()}
    />
  </div>
  <div>
    <label>
      "Advice" <textarea aria-label="Advice" rows="5" value={edit @tip.body}></textarea>
    </label>
  </div>
}

view StageSelect(label: Str, stages: List<Stage>, edit stage: Draft<StageNumber>, on.pick) {
  <div>
    <label>
      {label}
      <select aria-label={label} value={edit @stage} on.change={on.pick()} required>
        <option value="">"Choose…"</option>
        for number, choice in stages key number { <option value={number}>{choice.name}</option> }
      </select>
    </label>
  </div>
}
