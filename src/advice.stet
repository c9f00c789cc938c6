// The tips that apply to a farmer's fields today.
import calls
import server/backend { Now, User }
import ./access
import ./account
import ./outlook { Outlook }
import ./state { State }
import ./timing { Advice, PostedTip, advice_for, most_urgent_first }

fn due_in(db: State, found: Outlook) -> List<Advice> {
  posted = db.tips.all_with_key(it => it.crop, found.field.crop_id).to_list().map(((id, saved)) => {
    PostedTip { id, tip: saved.tip, author: account.name_of(db, saved.author_id) }
  })

  advice_for(found, posted)
}

export query mine(user: User, db: State, now: Now) -> List<Advice> {
  today = db.district.date_at(now)
  all = access.own_fields(db, user).flat_map(field => due_in(db, Outlook(db, field, today)))
  most_urgent_first(all)
}

export query for_field(user: User, db: State, now: Now, id: Text) -> List<Advice> {
  found = Outlook(db, access.visible_field(db, user, id), db.district.date_at(now))
  most_urgent_first(due_in(db, found))
}

export mutation set_done(user: User, edit db: State, id: Text, tip_id: Text, is_done: Bool) {
  var field = access.own_field(db, user, id)
  if not db.tips.has(tip_id) { fail calls.not_found("That tip has been deleted.") }
  if is_done { _ = field.done_tips.add(tip_id) } else { _ = field.done_tips.swap_remove(tip_id) }
  access.save_field(edit db, user, id, field)
}
