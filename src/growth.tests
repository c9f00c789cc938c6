import ./helpers { february, quick_corn, warm_february }

fn standing(planting: Planting, day: Int, missing: [Int] = []) -> (Int, Warmth) {
  found = estimate(quick_corn, planting, warm_february(missing), february(day))
  (found.stage, found.warmth)
}

expect warmth_of(quick_corn, Reading { low: 60, high: 80 }) == 20
expect warmth_of(quick_corn, Reading { low: 30, high: 70 }) == 10
expect warmth_of(quick_corn, Reading { low: 70, high: 104 }) == 28
expect warmth_of(quick_corn, Reading { low: -5, high: 49 }) == 0
expect warmth_of(quick_corn, Reading { low: 50, high: 50.1 }) == 0.05

expect stage_at(quick_corn, 49.95) == 0
  and stage_at(quick_corn, 50) == 1
  and stage_at(quick_corn, 9_999) == 4

test "neighbors who planted three weeks apart are at different stages" {
  expect standing(Planting { planted_on: february(1) }, 25) == (3, 480)
  expect standing(Planting { planted_on: february(22) }, 25) == (1, 60)
}

test "the count begins on the day after planting" {
  planting = Planting { planted_on: february(10) }
  expect standing(planting, each(3, 10)) == (0, 0)
  expect standing(planting, 11) == (0, 20)
}

test "a missing day adds nothing, and is reported once it's over" {
  expect standing(Planting { planted_on: february(1) }, 9, missing: [3, 9]) == (1, 120)
  weather = warm_february(missing: [1, 3, 9, 12])
  expect missing_days(weather, february(1), february(9), february(9)) == [february(3)]
  expect missing_days(weather, february(1), february(9), february(20)) == [february(3), february(9)]
}

test "an observation overrides the estimate from its date on, whether it's ahead or behind" {
  ahead = Planting {
    planted_on: february(1),
    observations: [Observation { day: february(5), stage: 3 }],
  }

  expect standing(ahead, 4) == (1, 60)
  expect standing(ahead, 5) == (3, 300)
  expect standing(ahead, 15) == (4, 500)

  behind = Planting {
    planted_on: february(1),
    observations: [Observation { day: february(20), stage: 1 }],
  }

  expect standing(behind, 19) == (3, 360)
  expect standing(behind, 20) == (1, 50)
  expect standing(behind, 22, missing: [2, 3]) == (1, 90)
}

test "an observation can be partway through its stage, unless that's the last" {
  expect warmth_seen(quick_corn, Observation { day: february(5), stage: 2, progress: :halfway })
    == 225
  expect warmth_seen(quick_corn, Observation { day: february(5), stage: 3, progress: :nearly_over })
    == 460
  expect warmth_seen(quick_corn, Observation { day: february(5), stage: 4, progress: :halfway })
    == 500
}
