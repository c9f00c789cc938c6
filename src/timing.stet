// Which tips are due in a field, and which of them is the most urgent.
import ../share/crop { Crop }
import ../share/tip { Tip }
import ./almanac { ComingDay }
import ./growth { Warmth }
import ./outlook { Countdown, Outlook }
import ./posted_tips { PostedTip }

// One tip for one field. A tip that lasts into the crop's final stage has no `expires_in`.
pub data Advice {
  field_id: Text,
  field_name: Text,
  posted: PostedTip,
  expires_in: Countdown?,
  is_done: Bool,
}

pub fn is_due(found: Outlook, tip: Tip) -> Bool {
  found.status is :growing
    and tip.crop_id == found.field.crop_id
    and tip.first_stage <= found.estimate.stage <= tip.last_stage
}

pub fn advice_for(found: Outlook, coming: [ComingDay], tips: [PostedTip]) -> List<Advice> {
  // A growing field gets every tip for its crop and its stage, and nothing else.
  claim result.map(advice => advice.posted) == tips.filter(it => {
    found.status is :growing
      and it.tip.crop_id == found.field.crop_id
      and it.tip.first_stage <= found.estimate.stage <= it.tip.last_stage
  })

  claim if tips.all_distinct(it => it.id) { result.all_distinct(it => it.posted.id) }

  // No tip comes too late, whether the warmth or the farmer says that its stage has passed.
  claim every advice in result {
    every number, stage in found.crop.stages {
      if number > advice.posted.tip.last_stage {
        found.estimate.warmth.units < 100 * stage.starts_at
      }
    }
  }

  claim every advice in result {
    every seen in found.field.planting.observations {
      if seen.day <= found.last_day { seen.stage <= advice.posted.tip.last_stage }
    }
  }

  claim every advice in result {
    is_expiry(advice.expires_in, advice.posted.tip, found.crop, found.estimate.warmth, coming)
  }

  tips.filter(it => is_due(found, it.tip)).map(posted => Advice {
    field_id: found.id,
    field_name: found.field.name,
    posted,
    expires_in: expiry(found, coming, posted.tip),
    is_done: found.field.done_tips.has(posted.id),
  })
}

pub fn expiry(found: Outlook, coming: [ComingDay], tip: Tip) -> Countdown? {
  claim is_expiry(result, tip, found.crop, found.estimate.warmth, coming)

  following = tip.last_stage + 1
  if following < found.crop.stages.size { found.until_start_of(following, coming) } else { none }
}

// A tip expires when the stage after its last one begins. If the crop has no such stage, it
// doesn't.
pub spec fn is_expiry(
  expires_in: Countdown?,
  tip: Tip,
  crop: Crop,
  warmth: Warmth,
  coming: [ComingDay],
) -> Bool {
  following = crop.stages.get(tip.last_stage + 1) else return expires_in is none
  expires_in is some(countdown) and countdown.leads_to(following, warmth, coming)
}

// Crops gain warmth at different speeds, so days are compared before degree days. An expiry
// with no date has no count of days, and can wait.
pub fn most_urgent_first(all: [Advice]) -> List<Advice> {
  claim is_permutation(result, all)
  claim is_most_urgent_first(result)

  all.sorted_by(advice => urgency(advice.expires_in))
}

pub fn urgency(expires_in: Countdown?) -> (Int, Int, Int) {
  countdown = expires_in else return (2, 0, 0)
  days = countdown.days else return (1, 0, countdown.warmth)
  (0, days, countdown.warmth)
}

pub spec fn is_most_urgent_first(all: [Advice]) -> Bool {
  every later in 0..all.size {
    every earlier in 0..later {
      not ends_sooner(all[later].expires_in, all[earlier].expires_in)
    }
  }
}

spec fn ends_sooner(one: Countdown?, other: Countdown?) -> Bool {
  first = one else return false
  second = other else return true
  if first.days == second.days { return first.warmth < second.warmth }
  first.days is some(days) and (second.days is none or days < (second.days else 0))
}
