// The tips that apply to a farmer's fields today.
import calls
import time { Date }
import server/backend { Now, User }
import ./access { Visible, is_farmer_of }
import ./advice_rules { has_all_due, is_right }
import ./almanac { Almanac }
import ./outlook { Outlook }
import ./posted_tips
import ./state { State }
import ./timing { Advice, advice_for, is_most_urgent_first, most_urgent_first }

fn due_in(db: State, visible: Visible, today: Date, edit expected: Almanac) -> List<Advice> {
  proved require visible.is_saved(db) and expected.is_up_to_date(db, today)
  claim expected.is_up_to_date(db, today)
  claim if db.fields_have_stages() { succeeds }
  claim if succeeds {
    every advice in result {
      advice.field_id == visible.id and is_right(db, today, advice)
    }
  }

  claim if succeeds { has_all_due(db, today, visible.id, result) }
  claim if succeeds { result.all_distinct(it => it.posted.id) }

  outlook = Outlook(db, visible, today)
  coming = expected.coming_days(db, outlook, today)
  due = advice_for(outlook, coming, posted_tips.for_crop(db, visible.field.crop_id))
  prove every advice in due { advice_rules.is_due(db, today, visible.id, advice.posted.id) }
  prove every advice in due { advice_rules.is_accurate(db, today, advice) }
  prove every advice in due { is_right(db, today, advice) } by {
    advice_rules.a_due_tip_is_right(db, today, advice)
  }

  due
}

export query mine(user: User, db: State, now: Now) -> List<Advice> {
  spec day = db.district.date_at(now)
  claim if db.fields_have_stages() { succeeds }
  claim if succeeds {
    every advice in result {
      is_farmer_of(db, user, advice.field_id) and is_right(db, day, advice)
    }
  }

  claim if succeeds {
    every id: Text {
      if is_farmer_of(db, user, id) { has_all_due(db, day, id, result) }
    }
  }

  claim if succeeds { is_most_urgent_first(result) }
  claim if succeeds { result.all_distinct(it => (it.field_id, it.posted.id)) }

  today = db.district.date_at(now)
  own = access.own_fields(db, user)
  var all = List<Advice>(), expected = Almanac()
  for done, field in own {
    invariant every advice in all {
      is_farmer_of(db, user, advice.field_id) and is_right(db, day, advice)
    }

    invariant expected.is_up_to_date(db, today)
    invariant every i in 0..done { has_all_due(db, day, own[i].id, all) }

    invariant all.all_distinct(it => (it.field_id, it.posted.id))
    invariant every advice in all {
      any i in 0..done { own[i].id == advice.field_id }
    }

    all.append(due_in(db, field, today, edit expected))
  }

  most_urgent_first(all)
}

export query for_field(user: User, db: State, now: Now, id: Text) -> List<Advice> {
  spec day = db.district.date_at(now)
  claim if db.fields_have_stages() { succeeds == access.may_see(db, user, id) }
  claim if succeeds {
    every advice in result { advice.field_id == id and is_right(db, day, advice) }
  }

  claim if succeeds {
    has_all_due(db, day, id, result) and is_most_urgent_first(result)
  }

  claim if succeeds { result.all_distinct(it => it.posted.id) }

  visible = access.visible_field(db, user, id)
  var expected = Almanac()
  most_urgent_first(due_in(db, visible, db.district.date_at(now), edit expected))
}

export mutation set_done(user: User, edit db: State, id: Text, tip_id: Text, is_done: Bool) {
  claim every field_id: Text, other_id: Text {
    is_the_one = succeeds and field_id == id and other_id == tip_id
    db.is_done(field_id, other_id)
      == if is_the_one { is_done } else { (old db).is_done(field_id, other_id) }
  }

  var field = access.own_field(db, user, id)
  if not db.tips.has(tip_id) { fail calls.not_found("That tip has been deleted.") }
  if is_done { _ = field.done_tips.add(tip_id) } else { _ = field.done_tips.swap_remove(tip_id) }
  access.save_field(edit db, user, id, field)
}
