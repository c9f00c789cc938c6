// One field's season.
import icons { Icon }
import time { Date }
import ../../src/account
import ../../src/advice
import ../../src/fields
import ../../src/season
import ../../src/standings { FieldPage, Standing }
import ../../src/upcoming
import ./advice_list { AdviceList }
import ./coming_up { TipsAhead }
import ./field_card { MissingNotice, planting_of, stage_of }
import ./layout { Shell }
import ./observations { ObservationList, ReportDialog }
import ./season_chart { SeasonChart }
import ./stage_list { StageList }
import ./wording { how_long, short_date }

view FieldScreen(id: Text) at "/fields/{id}" in Shell {
  live me = await Server.account.me()
  live page = await Server.standings.one(id)
  live due = await Server.advice.for_field(id)
  live ahead = await Server.upcoming.for_field(id)
  live so_far = await Server.season.of_field(id)
  live field = @page.standing
  var is_reporting = false

  <title>{@field.name}</title>
  <header>
    <hgroup>
      <h1>{@field.name}</h1>
      <p>{planting_of(@field)} " " <span class="badge">{audience_of(@page)}</span></p>
    </hgroup>
    if @page.may_change {
      <Actions field={@field} on.report={@is_reporting = true}/>
    }
  </header>
  if not @page.notes.is_blank() { <p class="prose muted">{@page.notes}</p> }
  <Figures field={@field} today={@me.today}/>
  <MissingNotice days={@field.missing} today={@me.today}/>
  <div class="beside">
    <div class="stack">
      if @field.status is :growing {
        <h2>"Advice"</h2>
        <AdviceList all={@due} may_change={@page.may_change}/>
      }
      if @so_far.days.size > 1 {
        <h2>"Warmth since planting"</h2>
        <SeasonChart season={@so_far} today={@me.today}/>
      }
      if @field.status is :planned {
        <p class="empty">"Its advice will begin on the day that it's planted."</p>
      }
      if @field.status is not :harvested { <TipsAhead all={@ahead} today={@me.today}/> }
    </div>
    <div class="stack">
      <h2>"Stages"</h2>
      <StageList milestones={@so_far.milestones} today={@me.today}/>
      <h2>"Seen in the field"</h2>
      <ObservationList page={@page} today={@me.today}/>
    </div>
  </div>
  if @is_reporting {
    <ReportDialog page={@page} today={@me.today} on.close={@is_reporting = false}/>
  }
}

fn audience_of(page: FieldPage) -> Text {
  if not page.may_change { return "Shared by {page.farmer}" }
  if page.is_shared { "Shared with advisers" } else { "Private" }
}

view Actions(field: Standing, on.report) {
  live is_harvested = field.status is :harvested

  <div class="row">
    if field.status is not :planned {
      <button on.click={await Server.fields.set_harvested(field.id, not @is_harvested)}>
        if @is_harvested { "Undo harvest" } else { "Mark harvested" }
      </button>
    }
    <a class="button" href="/fields/{field.id}/edit"><Icon name={icons.pencil}/>"Edit"</a>
    if field.status is :growing {
      <button class="primary" on.click={on.report()}>
        <Icon name={icons.eye}/>"Report a stage"
      </button>
    }
  </div>
}

view Figures(field: Standing, today: Date) {
  <dl class="stats">
    <div>
      <dt>"Stage"</dt>
      <dd>{stage_of(field, today)}</dd>
      if field.status is :growing {
        <dd>
          if field.observed_on is some(day) {
            "From what was seen on {short_date(day, today)}"
          } else {
            "Estimated from warmth"
          }
        </dd>
      }
    </div>
    <div><dt>"Warmth"</dt><dd>{field.warmth.with_commas()}</dd><dd>"degree days"</dd></div>
    if field.next is some(next) {
      <div><dt>"Next"</dt><dd>{next.name}</dd><dd>"in {how_long(next.countdown)}"</dd></div>
    }
  </dl>
}
