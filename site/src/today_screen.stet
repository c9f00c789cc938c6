// The first screen: what to do today, what's coming up, and where each field stands.
import locale
import time { Date }
import ../../src/account
import ../../src/advice
import ../../src/standings { Standing }
import ../../src/upcoming
import ./advice_list { AdviceList }
import ./adviser_desk { AdviserDesk }
import ./coming_up { ComingUp }
import ./field_card { FieldCard, MissingNotice }
import ./layout { Shell }

view TodayScreen() at "/" in Shell {
  live me = await Server.account.me()
  live due = await Server.advice.mine()
  live soon = await Server.upcoming.mine()
  live mine = await Server.standings.mine()
  live current = @mine.filter(field => field.status is not :harvested)

  <title>"Today"</title>
  <header>
    <hgroup><h1>"Today"</h1><p>"{locale.date(@me.today, :full)} · {@me.district}"</p></hgroup>
  </header>
  if @me.is_adviser { <AdviserDesk me={@me}/> }
  if @current.is_empty() {
    if not @me.is_adviser { <FirstField/> }
  } else {
    if not @me.is_adviser {
      <MissingNotice days={missing_from(@current)} today={@me.today}/>
    }
    <div class="beside">
      <section class="stack">
        <h2>"Advice, most urgent first"</h2>
        <AdviceList all={@due} may_change={true}/>
        <ComingUp all={@soon} today={@me.today}/>
      </section>
      <section class="stack">
        <h2>"Your fields"</h2>
        <ul class="cards">
          for field in @current { <FieldCard field={field} today={@me.today}/> }
        </ul>
      </section>
    </div>
  }
}

// The days that any of these fields is missing, each once.
fn missing_from(all: [Standing]) -> List<Date> {
  Set.of(all.flat_map(field => field.missing)).into_list().sorted()
}

view FirstField() {
  <div class="empty">
    <p>"Add a field with its planting date, and its advice will appear here as it grows."</p>
    <a class="button primary" href="/fields/new">"Add a field"</a>
  </div>
}
