// Each crop, with its stages and the warmth at which they begin.
import icons { Icon }
import ../../share/temperature { Unit }
import ../../src/account
import ../../src/crops { ListedCrop }
import ./layout { Shell }

view CropsScreen() at "/crops" in Shell {
  live me = await Server.account.me()
  live all = await Server.crops.list()

  <title>"Crops"</title>
  <header>
    <hgroup>
      <h1>"Crops"</h1>
      <p>
        "Warmth is counted in degree days. A day that averages 15° above a crop's base adds 15 of them."
      </p>
    </hgroup>
    if @me.is_adviser {
      <a class="button primary" href="/crops/new"><Icon name={icons.plus}/>"Add a crop"</a>
    }
  </header>
  if @all.is_empty() { <p class="empty">"No adviser has set up a crop yet."</p> }
  <div class="crops">
    for listed in @all {
      <CropCard listed={listed} unit={@me.unit} may_edit={@me.is_adviser}/>
    }
  </div>
}

view CropCard(listed: ListedCrop, unit: Unit, may_edit: Bool) {
  live crop = listed.crop

  <article class="card stack">
    <div class="row">
      <hgroup>
        <h2>{@crop.name}</h2>
        <p>"Base {unit.show(@crop.base)}, cap {unit.show(@crop.cap)}"</p>
      </hgroup>
      if listed.is_retired { <span class="badge">"Retired"</span> }
      if may_edit {
        <a class="button small end" href="/crops/{listed.id}" aria-label="Edit {@crop.name}">
          "Edit"
        </a>
      }
    </div>
    <ol class="list">
      for number, stage in @crop.stages key number {
        <li>
          <div><span class="stage-name">{stage.name}</span><small>{stage.signs}</small></div>
          <span class="number">{stage.starts_at.with_commas()}</span>
        </li>
      }
    </ol>
  </article>
}
