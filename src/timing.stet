// Which tips are due in a field, and which of them is the most urgent.
import ../share/crop { Crop }
import ../share/tip { Tip }
import ./almanac { ComingDay }
import ./growth { Warmth }
import ./outlook { Countdown, Outlook }
import ./posted_tips { PostedTip }

// One tip for one field. A tip that lasts into the crop's final stage has no `expires_in`.
pub data Advice {
  field_id: Text,
  field_name: Text,
  posted: PostedTip,
  expires_in: Countdown?,
  is_done: Bool,
}

pub fn is_due(outlook: Outlook, tip: Tip) -> Bool {
  outlook.status is :growing
    and tip.crop_id == outlook.field.crop_id
    and tip.first_stage <= outlook.estimate.stage <= tip.last_stage
}

pub fn advice_for(outlook: Outlook, coming: [ComingDay], tips: [PostedTip]) -> List<Advice> {
  // A growing field gets every tip for its crop and its stage, and nothing else.
  claim result.map(advice => advice.posted) == tips.filter(it => {
    outlook.status is :growing
      and it.tip.crop_id == outlook.field.crop_id
      and it.tip.first_stage <= outlook.estimate.stage <= it.tip.last_stage
  })

  claim if tips.all_distinct(it => it.id) { result.all_distinct(it => it.posted.id) }

  // No tip comes too late, whether the warmth or the farmer says that its stage has passed.
  claim every advice in result {
    every number, stage in outlook.crop.stages {
      if number > advice.posted.tip.last_stage {
        outlook.estimate.warmth.units < 100 * stage.starts_at
      }
    }
  }

  claim every advice in result {
    every seen in outlook.field.planting.observations {
      if seen.day <= outlook.last_day { seen.stage <= advice.posted.tip.last_stage }
    }
  }

  claim every advice in result {
    is_expiry(advice.expires_in, advice.posted.tip, outlook.crop, outlook.estimate.warmth, coming)
  }

  tips.filter(it => is_due(outlook, it.tip)).map(posted => Advice {
    field_id: outlook.id,
    field_name: outlook.field.name,
    posted,
    expires_in: expiry(outlook, coming, posted.tip),
    is_done: outlook.field.done_tips.has(posted.id),
  })
}

pub fn expiry(outlook: Outlook, coming: [ComingDay], tip: Tip) -> Countdown? {
  claim is_expiry(result, tip, outlook.crop, outlook.estimate.warmth, coming)

  following = tip.last_stage + 1
  if following < outlook.crop.stages.size {
    outlook.until_start_of(following, coming)
  } else {
    none
  }
}

// A tip expires when the stage after its last one begins. If the crop has no such stage, it
// doesn't.
pub spec fn is_expiry(
  expires_in: Countdown?,
  tip: Tip,
  crop: Crop,
  warmth: Warmth,
  coming: [ComingDay],
) -> Bool {
  following = crop.stages.get(tip.last_stage + 1) else return expires_in is none
  expires_in is some(countdown) and countdown.leads_to(following, warmth, coming)
}

// Crops gain warmth at different speeds, so days are compared before degree days. An expiry
// with no date has no count of days, and can wait.
pub fn most_urgent_first(all: [Advice]) -> List<Advice> {
  claim is_permutation(result, all)
  claim is_most_urgent_first(result)

  all.sorted_by(advice => urgency(advice.expires_in))
}

pub fn urgency(expires_in: Countdown?) -> (Int, Int, Int) {
  countdown = expires_in else return (2, 0, 0)
  days = countdown.days else return (1, 0, countdown.warmth)
  (0, days, countdown.warmth)
}

pub spec fn is_most_urgent_first(all: [Advice]) -> Bool {
  every later in 0..all.size {
    every earlier in 0..later {
      not ends_sooner(all[later].expires_in, all[earlier].expires_in)
    }
  }
}

spec fn ends_sooner(one: Countdown?, other: Countdown?) -> Bool {
  first = one else return false
  second = other else return true
  if first.days == second.days { return first.warmth < second.warmth }
  first.days is some(days) and (second.days is none or days < (second.days else 0))
}
