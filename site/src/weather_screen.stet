// A month of temperatures, as a calendar. An adviser presses a day to enter or correct it.
import icons { Icon }
import locale
import time { Date, YearMonth }
import ../../share/temperature { show_degrees }
import ../../src/account
import ../../src/weather { Gap, WeatherDay }
import ./layout { Shell }
import ./reading_form { PasteDialog, ReadingDialog }

view WeatherScreen(month: YearMonth? = none) at "/weather" in Shell {
  live me = await Server.account.me()
  live shown = await Server.weather.month(month)
  live gaps = await Server.weather.gaps()
  live missing = @shown.days.count(day => day.is_missing)
  var open_date: Date? = none
  var is_pasting = false

  <title>"Weather"</title>
  <header>
    <hgroup>
      <h1>"Weather"</h1>
      <p>
        "Each day's high and low in {@me.unit.symbol}, from which every field's warmth is added up."
      </p>
    </hgroup>
    if @me.is_adviser {
      <button on.click={@is_pasting = true}>
        <Icon name={icons.clipboard_paste}/>"Paste many days"
      </button>
    }
  </header>
  <GapNotice gaps={@gaps}/>
  <div class="row">
    <MonthPicker month={@shown.month} today={@shown.today}/>
    if @missing > 0 {
      <span class="badge warning end">"{@missing.with_noun("day", "days")} missing"</span>
    }
  </div>
  <ol class="calendar">
    for weekday in 1..=7 {
      <li class="weekday" aria-hidden="true">{locale.weekday_name(weekday, true)}</li>
    }
    for day in @shown.days {
      <DayCell
        day={day}
        today={@shown.today}
        may_enter={@me.is_adviser and day.date <= @shown.today}
        on.open={@open_date = day.date}
      />
    }
  </ol>
  if @is_pasting {
    <PasteDialog unit={@me.unit} on.close={@is_pasting = false}/>
  }
  for day in @shown.days if day.date == @open_date {
    <ReadingDialog day={day} unit={@me.unit} on.close={@open_date = none}/>
  }
}

pub view GapNotice(gaps: List<Gap>) {
  if not gaps.is_empty() {
    <div class="alert warning">
      <p class="row gaps">
        <strong>"Days without a temperature:"</strong>
        for gap in gaps {
          <a href="/weather?month={gap.month}">
            "{gap.missing_days} in {locale.date(gap.month.first_day(), :month_and_year)}"
          </a>
        }
      </p>
    </div>
  }
}

view MonthPicker(month: YearMonth, today: Date) {
  <nav class="row months" aria-label="Months">
    if month.plus_months(-1) is some(earlier) {
      <a class="button icon" href="/weather?month={earlier}" aria-label="Earlier month">
        <Icon name={icons.chevron_left}/>
      </a>
    }
    <h2>{locale.date(month.first_day(), :month_and_year)}</h2>
    if month < today.year_month() and month.plus_months(1) is some(later) {
      <a class="button icon" href="/weather?month={later}" aria-label="Later month">
        <Icon name={icons.chevron_right}/>
      </a>
    }
  </nav>
}

view DayCell(day: WeatherDay, today: Date, may_enter: Bool, on.open) {
  <li
    class="day"
    class.missing={day.is_missing}
    class.future={day.date > today}
    aria-current={if day.date == today { "date" }}
    style.grid-column-start="{day.date.weekday()}"
  >
    <span class="date">"{day.date.day}"</span>
    if day.reading is some(reading) {
      <span class="reading">
        <strong>{show_degrees(reading.high)}</strong>
        " "
        <span class="muted">{show_degrees(reading.low)}</span>
      </span>
    } else if day.is_missing {
      <span class="absent">"Missing"</span>
    } else if day.date == today {
      <span class="absent muted">"Not in yet"</span>
    }
    if may_enter {
      <button
        class="plain"
        aria-label="Enter {locale.date(day.date, :month_and_day)}"
        on.click={on.open()}
      ></button>
    }
  </li>
}
