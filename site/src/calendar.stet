// Days and their temperatures. An adviser presses a day to enter or correct it.
import locale
import time { Date }
import ../../share/temperature { show_degrees }
import ../../src/account { Me }
import ../../src/weather { Gap, WeatherDay }
import ./reading_form { ReadingDialog }

// `first_weekday` is that of the left column, from 1 for Monday.
pub view Calendar(days: List<WeatherDay>, first_weekday: Int, me: Me) {
  var opened: WeatherDay? = none

  <ol class="calendar">
    for column in 0..7 {
      <li class="weekday" aria-hidden="true">
        {locale.weekday_name((first_weekday + column - 1) % 7 + 1, true)}
      </li>
    }
    for day in days {
      <DayCell
        day={day}
        today={me.today}
        column={(day.date.weekday() - first_weekday).floor_mod(7) + 1}
        may_enter={me.is_adviser and day.date <= me.today}
        on.open={@opened = day}
      />
    }
  </ol>

  // At midnight the day can leave the calendar, and its dialog has to stay.
  if @opened is some(opened) {
    day = days.first_where(it => it.date == opened.date) else opened
    <ReadingDialog key={day.date} day={day} unit={me.unit} on.close={@opened = none}/>
  }
}

view DayCell(day: WeatherDay, today: Date, column: Int, may_enter: Bool, on.open) {
  <li
    class="day"
    class.missing={day.is_missing}
    class.future={day.date > today}
    aria-current={if day.date == today { "date" }}
    style.grid-column-start="{column}"
  >
    <span class="date">"{day.date.day}"</span>
    if day.reading is some(reading) {
      <span class="reading">
        <strong>{show_degrees(reading.high)}</strong>
        " "
        <span class="muted">{show_degrees(reading.low)}</span>
      </span>
    } else if day.is_missing {
      <span class="absent">"Missing"</span>
    } else if day.date == today {
      <span class="absent muted">"Not in yet"</span>
    }
    if may_enter {
      <button
        class="plain"
        aria-label="Enter {locale.date(day.date, :month_and_day)}"
        on.click={on.open()}
      ></button>
    }
  </li>
}

pub view GapNotice(gaps: List<Gap>) {
  if not gaps.is_empty() {
    <div class="alert warning">
      <p class="row gaps">
        <strong>"Days without a temperature:"</strong>
        for gap in gaps {
          <a href="/weather?month={gap.month}">
            "{gap.missing_days} in {locale.date(gap.month.first_day(), :month_and_year)}"
          </a>
        }
      </p>
    </div>
  }
}
