// A field's season from day to day, for its chart and its list of stages.
import time { Date }
import server/backend { Now, User }
import ../share/crop { Crop, StageNumber }
import ../share/observation { Observation }
import ./access
import ./almanac { Almanac, ComingDay }
import ./date_rules { expected_date }
import ./growth { Planting, Warmth, Weather }
import ./outlook { Countdown, ExpectedDate, Outlook }
import ./state { Field, State }

// `warmth` is the total at the end of the day, rounded down.
pub data SeasonDay { key day: Date, warmth: Int, stage: Int, is_missing: Bool, is_observed: Bool }

// A stage that has no date is just `ahead`, with a countdown if the field is growing.
pub type Arrival = reached(Date) | around(ExpectedDate) | ahead(Countdown?)

spec fn Arrival.has_date(self, date: ExpectedDate?) -> Bool {
  match self {
    :reached(_) => true
    :around(given) => date == given
    :ahead(_) => date is none
  }
}

pub data Milestone { name: Text, starts_at: Int, arrival: Arrival }

// `field_name` is how the access test would recognize a season that went to the wrong person.
pub data Season { field_name: Text, days: List<SeasonDay>, milestones: List<Milestone> }

export query of_field(user: User, db: State, now: Now, id: Text) -> Season {
  claim if db.fields_have_stages() { succeeds == access.may_see(db, user, id) }
  claim if succeeds {
    db.field(id) is some(field)
      and db.crops.row(field.crop_id) is some(saved)
      and field.planting.fits(saved.crop)
      and every it in result.days {
        it.follows_estimate(saved.crop, field.planting, db.temperatures)
      }
  }

  // A stage that hasn't been reached has its expected date, if there is one.
  claim if succeeds {
    every stage, it in result.milestones {
      it.arrival.has_date(expected_date(db, db.district.date_at(now), id, stage))
    }
  }

  // A stage that was reported as just begun has the date of the latest such report.
  claim if succeeds {
    db.field(id) is some(field) and every seen in field.planting.observations {
      if dates_its_stage(field, seen) {
        result.milestones.get(seen.stage)?.arrival == :reached(seen.day)
      }
    }
  }

  today = db.district.date_at(now)
  outlook = Outlook(db, access.visible_field(db, user, id), today)
  days = replay(outlook.crop, outlook.field.planting, db.temperatures, outlook.last_day, today)
  var expected = Almanac()
  coming = expected.coming_days(db, outlook, today)
  prove every stage in 0..outlook.crop.stages.size {
    outlook.date_of(stage, coming) == expected_date(db, today, id, stage)
  }

  milestones = List.filled_by(outlook.crop.stages.size, number => Milestone {
    name: outlook.crop.stages[number].name,
    starts_at: outlook.crop.stages[number].starts_at,
    arrival: arrival_at(outlook, days, coming, number),
  })

  Season { field_name: outlook.field.name, days, milestones }
}

spec fn dates_its_stage(field: Field, seen: Observation) -> Bool {
  is_a_start(field, seen) and every other in field.planting.observations {
    if other.stage == seen.stage and is_a_start(field, other) { other.day <= seen.day }
  }
}

// An earlier release could save a report for a day after the harvest, which counts for nothing.
spec fn is_a_start(field: Field, seen: Observation) -> Bool {
  seen.stage > 0 and seen.progress is :just_begun and seen.day <= (field.harvested_on else seen.day)
}

spec fn SeasonDay.follows_estimate(self, crop: Crop, planting: Planting, weather: Weather) -> Bool {
  opaque

  require planting.fits(crop)

  estimate = growth.estimate(crop, planting, weather, @day)
  @stage == estimate.stage and 100 * @warmth <= estimate.warmth.units < 100 * (@warmth + 1)
}

// Gives what `growth.estimate` would for each day, without adding up the same days again.
fn replay(
  crop: Crop,
  planting: Planting,
  weather: Weather,
  last_day: Date,
  today: Date,
) -> List<SeasonDay> {
  require planting.fits(crop)
  claim result.map(it => it.day) == planting.planted_on.through(last_day)
  claim every it in result { it.follows_estimate(crop, planting, weather) }

  var days = List<SeasonDay>(), warmth: Warmth = 0
  dates = planting.planted_on.through(last_day)
  for done, day in dates {
    invariant days.size == done and every i, it in days { it.day == dates[i] }
    invariant every it in days { it.follows_estimate(crop, planting, weather) }
    invariant if done == 0 {
      warmth == 0
    } else {
      warmth == growth.estimate(crop, planting, weather, dates[done - 1]).warmth
    }

    is_counted = day != planting.planted_on
    observation = planting.observations.first_where(seen => seen.day == day)
    if observation is some(seen) {
      prove planting.last_seen(day) == seen
      warmth = growth.warmth_seen(crop, seen)
    } else if is_counted {
      proof growth.one_more_day(crop, planting, weather, dates[done - 1], day)
      warmth += growth.warmth_on(crop, weather, day)
    }

    prove warmth == growth.estimate(crop, planting, weather, day).warmth
    replayed = SeasonDay {
      day,
      warmth: warmth.to_int(:down),
      stage: growth.stage_at(crop, warmth),
      is_missing: is_counted and day < today and not weather.has(day),
      is_observed: observation is not none,
    }

    prove replayed.follows_estimate(crop, planting, weather)
    days.push(replayed)
  }

  days
}

// The farmer's latest word that a stage had just begun dates it. Otherwise its date is the last
// time that the estimate reached it, since an observation can set that back.
fn arrival_at(
  outlook: Outlook,
  days: [SeasonDay],
  coming: [ComingDay],
  stage: StageNumber,
) -> Arrival {
  proved require every seen in outlook.field.planting.observations {
    (seen.day <= outlook.last_day) == (seen.day <= (outlook.field.harvested_on else seen.day))
  }

  claim every seen in outlook.field.planting.observations {
    if seen.stage == stage and dates_its_stage(outlook.field, seen) { result == :reached(seen.day) }
  }

  begun = outlook.field.planting.observations.last_where(seen => {
    seen.stage == stage and seen.progress is :just_begun and seen.day <= outlook.last_day
  })

  if stage > 0 and begun is some(seen) { return :reached(seen.day) }
  first = days.find_last_where(it => it.stage < stage).map(before => before + 1) else 0
  if days.get(first) is some(reached) { return :reached(reached.day) }
  if outlook.date_of(stage, coming) is some(date) { return :around(date) }
  :ahead(if outlook.status is :growing { outlook.until_start_of(stage, coming) } else { none })
}
