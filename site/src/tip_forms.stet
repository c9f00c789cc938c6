// Posting, correcting and deleting a tip.
import calls
import editing { Draft }
import router
import widgets/dialog
import ../../share/crop { StageNumber }
import ../../share/tip { Tip, Topic }
import ../../src/account
import ../../src/crops { ListedCrop }
import ../../src/tips
import ./layout { AdviserShell, Field }
import ./tip_reach { WhereItApplies }
import ./tip_stages { CropAndStages }

view NewTipScreen() at "/tips/new" in AdviserShell {
  live all_crops = await Server.crops.list()
  var draft = Draft<Tip>.blank()

  <title>"Post a tip"</title>
  <h1>"Post a tip"</h1>
  if @all_crops.is_empty() {
    <p class="empty">
      <span>
        "A tip is tied to a crop's stages, so " <a href="/crops/new">"add a crop"</a> " first."
      </span>
    </p>
  } else {
    <form
      class="card short-form"
      edits={edit @draft}
      key={1}
      on.submit={
        _ = await Server.tips.post(form)
        form.reset()
        router.push("/tips")
      }
    >
      <TipFields tip={edit @draft} all_crops={@all_crops}/>
      <footer>
        <button class="primary">"Post"</button>
        <button type="button" on.click={router.push("/tips")}>"Cancel"</button>
      </footer>
    </form>
  }
}

view EditTipScreen(id: Text) at "/tips/{id}" in AdviserShell {
  live me = await Server.account.me()
  live all_crops = await Server.crops.list()
  live saved = await Server.tips.one(id)
  live decision = calls.deciding_on(@saved)
  var draft = Draft.of(@saved)

  fn delete() {
    detail = "It leaves every farmer's board."
    if await dialog.confirm(
      "Delete this tip?",
      detail: detail,
      accept: "Delete",
      is_destructive: true,
    ) {
      await Server.tips.delete(id, @decision.seen)
      router.replace("/tips")
    }
  }

  <title>"Edit a tip"</title>
  <h1>"Edit a tip"</h1>
  <form
    class="card short-form"
    edits={edit @draft}
    key={id}
    on.submit={
      await Server.tips.update(id, form)
      router.push("/tips")
    }
  >
    <TipFields tip={edit @draft} all_crops={@all_crops} saved_last={@saved.last_stage}/>
    <footer>
      <button class="primary">"Save"</button>
      <button type="button" on.click={router.push("/tips")}>"Cancel"</button>
      <button type="button" class="ghost danger end" on.click={await delete()}>"Delete tip"</button>
    </footer>
  </form>
  <WhereItApplies tip_id={id} today={@me.today}/>
}

view TipFields(edit tip: Draft<Tip>, all_crops: List<ListedCrop>, saved_last: StageNumber? = none) {
  <Field label="Title" placeholder="Side-dress nitrogen" value={edit @tip.title} required/>
  <CropAndStages tip={edit @tip} all_crops={all_crops} saved_last={saved_last}>
    <label>
      "Topic"
      <select aria-label="Topic" value={edit @tip.topic}>
        for topic in Topic.all { <option value={topic.name}>{topic.label}</option> }
      </select>
    </label>
  </CropAndStages>
  <div>
    <label>
      "Advice" <textarea aria-label="Advice" rows="5" value={edit @tip.body}></textarea>
    </label>
  </div>
}
