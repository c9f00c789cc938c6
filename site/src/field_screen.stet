// One field's season.
import icons { Icon }
import ../../src/account
import ../../src/advice
import ../../src/fields
import ../../src/season
import ../../src/standings { Standing }
import ./advice_list { AdviceList }
import ./field_card { planting_of, stage_of }
import ./layout { Shell }
import ./observations { ObservationList, ReportDialog }
import ./season_chart { SeasonChart }
import ./stage_list { StageList }
import ./wording { how_long, list_of_days, short_date }

view FieldScreen(id: Text) at "/fields/{id}" in Shell {
  live me = await Server.account.me()
  live page = await Server.standings.one(id)
  live due = await Server.advice.for_field(id)
  live so_far = await Server.season.of_field(id)
  live field = @page.standing
  var is_reporting = false

  <title>{@field.name}</title>
  <header>
    <hgroup><h1>{@field.name}</h1><p>{planting_of(@field)}</p></hgroup>
    <div class="row">
      match @field.status {
        :growing => <button class="ghost" on.click={await Server.fields.set_harvested(id, true)}>
          "Mark harvested"
        </button>
        :harvested => <button class="ghost" on.click={await Server.fields.set_harvested(id, false)}>
          "Undo harvest"
        </button>
        :planned => {}
      }
      <a class="button ghost" href="/fields/{id}/edit"><Icon name={icons.pencil}/>"Edit"</a>
      if @field.status is :growing {
        <button class="primary" on.click={@is_reporting = true}>
          <Icon name={icons.eye}/>"Report a stage"
        </button>
      }
    </div>
  </header>
  if not @page.notes.is_blank() { <p class="prose muted">{@page.notes}</p> }
  <Figures field={@field}/>
  <MissingNotice field={@field}/>
  <div class="beside">
    <div class="stack">
      if @field.status is :growing {
        <h2>"Advice"</h2>
        <AdviceList all={@due}/>
      }
      if @so_far.days.size > 1 {
        <h2>"Warmth since planting"</h2>
        <SeasonChart season={@so_far}/>
      }
      if @field.status is :planned { <p class="empty">"Its advice will begin on the day that it's planted."</p> }
    </div>
    <div class="stack">
      <h2>"Stages"</h2>
      <StageList milestones={@so_far.milestones}/>
      <h2>"Seen in the field"</h2>
      <ObservationList page={@page}/>
    </div>
  </div>
  if @is_reporting {
    <ReportDialog page={@page} today={@me.today} on.close={@is_reporting = false}/>
  }
}

view Figures(field: Standing) {
  <dl class="stats">
    <div>
      <dt>"Stage"</dt>
      <dd>{stage_of(field)}</dd>
      if field.status is :growing {
        <dd>
          if field.observed_on is some(day) {
            "From what was seen on {short_date(day)}"
          } else {
            "Estimated from warmth"
          }
        </dd>
      }
    </div>
    <div><dt>"Warmth"</dt><dd>{field.warmth.with_commas()}</dd><dd>"degree days"</dd></div>
    if field.next is some(next) {
      <div><dt>"Next"</dt><dd>{next.name}</dd><dd>"in {how_long(next.countdown)}"</dd></div>
    }
  </dl>
}

view MissingNotice(field: Standing) {
  if not field.missing.is_empty() {
    <div class="alert warning">
      <p>
        <strong>"No temperature for {list_of_days(field.missing)}."</strong>
        " A missing day adds no warmth, so the crop may be further along than this shows."
      </p>
    </div>
  }
}
