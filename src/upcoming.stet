// The tips that are still ahead in a farmer's fields, and when each is expected to fall due.
import unicode
import server/backend { Now, User }
import ./access
import ./advice { tips_for }
import ./almanac { Almanac }
import ./outlook { ExpectedDate, Outlook }
import ./state { State }
import ./timing { PostedTip }

// A planned field is only past a stage if a change of time zone has moved today back before its
// planting.
fn is_ahead(found: Outlook, posted: PostedTip) -> Bool {
  if posted.tip.crop_id != found.field.crop_id or found.field.done_tips.has(posted.id) { return false }
  match found.status {
    :planned => found.estimate.stage <= posted.tip.last_stage
    :growing => found.estimate.stage < posted.tip.first_stage
    :harvested => false
  }
}

// ## A field's own screen

// `date` and `stage_name` are those of the tip's first stage. `field_name` is how the access test
// would recognize a list that went to the wrong person.
pub data TipAhead { field_name: Text, posted: PostedTip, stage_name: Text, date: ExpectedDate? }

export query for_field(user: User, db: State, now: Now, id: Text) -> List<TipAhead> {
  today = db.district.date_at(now)
  found = Outlook(db, access.visible_field(db, user, id), today)
  var expected = Almanac()
  coming = expected.coming_days(db, found, today)
  all = tips_for(db, found.field.crop_id).filter(it => is_ahead(found, it)).map(posted => TipAhead {
    field_name: found.field.name,
    posted,
    stage_name: found.crop.stages[posted.tip.first_stage].name,
    date: found.date_of(posted.tip.first_stage, coming),
  })

  all.sorted_by(it => (it.posted.tip.first_stage, unicode.name_key(it.posted.tip.title)))
}
