// A month of temperatures, and the months that have days missing.
import icons { Icon }
import locale
import time { Date, YearMonth }
import ../../src/account
import ../../src/weather
import ./calendar { Calendar, GapNotice }
import ./layout { Shell }
import ./reading_form { PasteDialog }

view WeatherScreen(month: YearMonth? = none) at "/weather" in Shell {
  live me = await Server.account.me()
  live shown = await Server.weather.month(month)
  live gaps = await Server.weather.gaps()
  live missing = @shown.days.count(day => day.is_missing)
  var is_pasting = false

  <title>"Weather"</title>
  <header>
    <hgroup>
      <h1>"Weather"</h1>
      <p>
        "Each day's high and low in {@me.unit.symbol}, from which every field's warmth is added up."
      </p>
    </hgroup>
    if @me.is_adviser {
      <button on.click={@is_pasting = true}>
        <Icon name={icons.clipboard_paste}/>"Paste many days"
      </button>
    }
  </header>
  <GapNotice gaps={@gaps}/>
  if @me.is_adviser { <HistoryNotice/> }
  <div class="row">
    <MonthPicker month={@shown.month} today={@me.today}/>
    if @missing > 0 {
      <span class="badge warning end">"{@missing.with_noun("day", "days")} missing"</span>
    }
  </div>
  <Calendar days={@shown.days} first_weekday={locale.first_weekday()} me={@me}/>
  if @is_pasting {
    <PasteDialog unit={@me.unit} on.close={@is_pasting = false}/>
  }
}

view HistoryNotice() {
  live without_history = Server.weather.days_without_history()

  if @without_history is some(count) and count > 0 {
    <div class="alert history">
      <p>
        <strong>
          "{count} of the next 365 days {if count == 1 { "has" } else { "have" }} no history."
        </strong>
        " Pasting past years improves the dates that farmers are given."
      </p>
    </div>
  }
}

view MonthPicker(month: YearMonth, today: Date) {
  <nav class="row months" aria-label="Months">
    if month.plus_months(-1) is some(earlier) {
      <a class="button icon" href="/weather?month={earlier}" aria-label="Earlier month">
        <Icon name={icons.chevron_left}/>
      </a>
    }
    <h2>{locale.date(month.first_day(), :month_and_year)}</h2>
    if month < today.year_month() and month.plus_months(1) is some(later) {
      <a class="button icon" href="/weather?month={later}" aria-label="Later month">
        <Icon name={icons.chevron_right}/>
      </a>
    }
  </nav>
}
