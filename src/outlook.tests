import ../share/temperature { Reading }
import ./helpers { february, quick_corn, warm_february }
import ./state { Temperature }

// Gives the pace on February 20, if one day added 34 degree days and the others 20.
fn pace_with_hot_day(day: Int, missing: [Int] = []) -> Warmth {
  var weather = warm_february(missing)
  weather.put(february(day), Temperature { reading: Reading { low: 84, high: 84 }, adviser_id: "" })
  recent_pace(quick_corn, weather, february(20))
}

test "the pace is taken from today and the thirteen days before it" {
  expect pace_with_hot_day(each(7, 20)) == 21
  expect pace_with_hot_day(each(6, 21)) == 20
}

test "a day with no temperature doesn't slow the pace" {
  expect pace_with_hot_day(7, missing: [8, 9, 10, 11, 12, 13, 20]) == 22
  expect pace_with_hot_day(7, missing: [20]) == 21.08
  expect pace_with_hot_day(6, missing: List.filled_by(14, i => 7 + i)) == 0
}
