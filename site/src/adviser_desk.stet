// An adviser's daily job, at the top of their first screen.
import ../../src/account { Me }
import ../../src/tips
import ../../src/weather
import ./calendar { Calendar, GapNotice }

pub view AdviserDesk(me: Me) {
  live week = Server.weather.last_week()
  live gaps = Server.weather.gaps()
  live tip_count = Server.tips.count()

  if @tip_count == 0 { <FirstSteps is_admin={me.is_admin}/> }
  <div class="stack">
    <div class="row">
      <h2>"This week's temperatures"</h2>
      <span class="muted">"Press a day to enter its high and low."</span>
    </div>
    if @week is some(days) and days.first() is some(first) {
      <Calendar days={days} first_weekday={first.date.weekday()} me={me}/>
    }
    <GapNotice gaps={@gaps else []}/>
  </div>
}

view FirstSteps(is_admin: Bool) {
  <div class="card stack">
    <h2>"Open the board"</h2>
    <ol>
      if is_admin {
        <li>
          <a href="/settings">"Set the time zone and the unit"</a>
          ", or load a sample season to look around."
        </li>
      }
      <li><a href="/crops/new">"Add a crop"</a> ", with the warmth at which each stage begins."</li>
      <li><a href="/weather">"Enter the temperatures"</a> " since planting began."</li>
      <li><a href="/tips/new">"Post a tip"</a> " for one of the stages."</li>
    </ol>
  </div>
}
