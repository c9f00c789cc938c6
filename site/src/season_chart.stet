// A field's warmth from day to day, against the totals at which its stages begin. The line is
// stretched to fit its box, so the labels and the dots are HTML, which keeps their size.
import time { Date }
import ../../src/season { Milestone, Season }
import ./wording { short_date }

// In percent of the chart's height. A label that's closer than this to the next would overlap it.
const label_height = 9.0

data Scale { day_count: Int, top: Int }

// There's room for the stage that comes next, so that a farmer sees how far off it is.
fn Scale.new(season: Season) -> Scale {
  highest = season.days.map(day => day.warmth).max() else 0
  next = season.milestones.first_where(it => it.starts_at > highest)?.starts_at else highest
  Scale { day_count: season.days.size, top: next + next / 8 + 1 }
}

fn Scale.x(self, index: Int) -> F64 { 100.0 * F64(index) / F64(max(@day_count - 1, 1)) }
fn Scale.y(self, warmth: Int) -> F64 { 100.0 - 100.0 * F64(warmth) / F64(@top) }

// The latest stages matter most, so an early one loses its line where they're crowded.
fn with_room(milestones: [Milestone], scale: Scale) -> List<Milestone> {
  var shown = List<Milestone>()
  for milestone in reverse milestones {
    if milestone.starts_at == 0 or milestone.starts_at >= scale.top { continue }
    if shown.last() is some(above)
        and scale.y(milestone.starts_at) - scale.y(above.starts_at) < label_height {
      continue
    }

    shown.push(milestone)
  }

  shown
}

fn line_of(season: Season, scale: Scale) -> Text {
  List
    .filled_by(season.days.size, index => {
      "{scale.x(index).to_fixed(1)},{scale.y(season.days[index].warmth).to_fixed(1)}"
    })
    .join(" ")
}

pub view SeasonChart(season: Season, today: Date) {
  live scale = Scale(season)
  live line = line_of(season, @scale)

  [first, .., last] = season.days[..] else return

  <figure class="card">
    <div
      class="plot"
      role="img"
      aria-label="Warmth since planting, which has reached {last.warmth} degree days"
    >
      <svg viewBox="0 0 100 100" preserveAspectRatio="none">
        <polygon points="0,100 {@line} 100,100"/>
        <polyline points={@line}/>
      </svg>
      for milestone in with_room(season.milestones, @scale) key milestone.starts_at {
        <span class="level" style.top="{@scale.y(milestone.starts_at)}%">
          <span>{milestone.name}</span>
        </span>
      }
      for index, day in season.days if day.is_observed or day.is_missing {
        <span
          class="dot {if day.is_observed { "observed" } else { "missing" }}"
          data-tip={short_date(day.day, today)}
          style.left="{@scale.x(index)}%"
          style.top="{@scale.y(day.warmth)}%"
        ></span>
      }
    </div>
    <figcaption>
      <span>{short_date(first.day, today)}</span>
      <span class="legend">
        if season.days.any(day => day.is_observed) {
          <span><span class="dot observed"></span>"Seen"</span>
        }
        if season.days.any(day => day.is_missing) {
          <span><span class="dot missing"></span>"No temperature"</span>
        }
      </span>
      <span>{short_date(last.day, today)}</span>
    </figcaption>
  </figure>
}
