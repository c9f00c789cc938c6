// A crop's stages, with the day that a field reached each, or is expected to.
import time { Date }
import ../../src/season { Arrival, Milestone }
import ./wording { around_day, how_long, pace_mark, short_date }

pub view StageList(milestones: List<Milestone>, today: Date) {
  live current = milestones.find_last_where(it => it.arrival is :reached(_))

  <ol class="milestones">
    for number, milestone in milestones key number {
      <li
        class.reached={milestone.arrival is :reached(_)}
        aria-current={if @current == number { "step" }}
      >
        <span>{milestone.name}</span>
        <small><When arrival={milestone.arrival} today={today}/></small>
      </li>
    }
  </ol>
}

view When(arrival: Arrival, today: Date) {
  match arrival {
    :reached(day) => "{short_date(day, today)}"
    :around(date) => {
      "{around_day(date.day, today)}"
      if date.is_at_recent_pace { ", " <span class="pace">{pace_mark}</span> }
    }
    :ahead(some(countdown)) => "in {how_long(countdown)}"
    :ahead(none) => ""
  }
}
