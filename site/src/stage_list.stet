// A crop's stages, with the day that a field reached each, or is expected to.
import time { Date }
import ../../src/season { Arrival, Milestone }
import ./wording { around, how_long, short_date }

pub view StageList(milestones: List<Milestone>, today: Date) {
  live current = milestones.find_last_where(it => it.arrival is :reached(_))

  <ol class="milestones">
    for number, milestone in milestones key number {
      <li
        class.reached={milestone.arrival is :reached(_)}
        aria-current={if @current == number { "step" }}
      >
        <span>{milestone.name}</span>
        <small>{when(milestone.arrival, today)}</small>
      </li>
    }
  </ol>
}

fn when(arrival: Arrival, today: Date) -> Text {
  match arrival {
    :reached(day) => short_date(day, today)
    :around(date) => around(date, today)
    :ahead(some(countdown)) => "in {how_long(countdown)}"
    :ahead(none) => ""
  }
}
