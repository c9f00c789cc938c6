// The tips that are still ahead in a farmer's fields, and when each is expected to fall due.
import time { Date }
import unicode
import server/backend { Now, User }
import ./access
import ./advice { all_tips, tips_for }
import ./almanac { Almanac }
import ./outlook { ExpectedDate, Outlook }
import ./state { State }
import ./timing { PostedTip }

// A planned field is only past a stage if a change of time zone has moved today back before its
// planting.
fn is_ahead(found: Outlook, posted: PostedTip) -> Bool {
  if posted.tip.crop_id != found.field.crop_id or found.field.done_tips.has(posted.id) {
    return false
  }

  match found.status {
    :planned => found.estimate.stage <= posted.tip.last_stage
    :growing => found.estimate.stage < posted.tip.first_stage
    :harvested => false
  }
}

// ## A field's own screen

// `date` and `stage_name` are those of the tip's first stage. `field_name` is how the access test
// would recognize a list that went to the wrong person.
pub data TipAhead { field_name: Text, posted: PostedTip, stage_name: Text, date: ExpectedDate? }

export query for_field(user: User, db: State, now: Now, id: Text) -> List<TipAhead> {
  today = db.district.date_at(now)
  found = Outlook(db, access.visible_field(db, user, id), today)
  var expected = Almanac()
  coming = expected.coming_days(db, found, today)
  all = tips_for(db, found.field.crop_id).filter(it => is_ahead(found, it)).map(posted => TipAhead {
    field_name: found.field.name,
    posted,
    stage_name: found.crop.stages[posted.tip.first_stage].name,
    date: found.date_of(posted.tip.first_stage, coming),
  })

  all.sorted_by(it => (it.posted.tip.first_stage, unicode.name_key(it.posted.tip.title)))
}

// ## Today

const days_shown = 14

pub data FieldDate { key field_id: Text, field_name: Text, date: ExpectedDate }

// A tip is sent once, however many fields it's coming up in. Its soonest field comes first.
pub data Upcoming { posted: PostedTip, rows: List<FieldDate> } where not rows.is_empty()

// A field, with the date of each of its crop's stages.
data Dated { found: Outlook, dates: List<ExpectedDate?> }

fn dated_fields(db: State, user: User, today: Date) -> List<Dated> {
  var all = List<Dated>(), expected = Almanac()
  for field in access.own_fields(db, user) {
    found = Outlook(db, field, today)
    coming = expected.coming_days(db, found, today)
    dates = List.filled_by(found.crop.stages.size, stage => found.date_of(stage, coming))
    all.push(Dated { found, dates })
  }

  all
}

fn row_for(field: Dated, posted: PostedTip, today: Date) -> FieldDate? {
  if not is_ahead(field.found, posted) { return none }
  date = try field.dates[posted.tip.first_stage]
  if time.days_between(today, date.day) > days_shown { return none }
  FieldDate { field_id: field.found.id, field_name: field.found.field.name, date }
}

fn upcoming_in(fields: [Dated], posted: PostedTip, today: Date) -> Upcoming? {
  rows = fields.filter_map(field => row_for(field, posted, today))
  if rows.is_empty() { return none }
  Upcoming { posted, rows: rows.sorted_by(row => row.date.day) }
}

export query mine(user: User, db: State, now: Now) -> List<Upcoming> {
  today = db.district.date_at(now)
  fields = dated_fields(db, user, today)
  all = all_tips(db).filter_map(posted => upcoming_in(fields, posted, today))
  all.sorted_by(it => (it.rows[0].date.day, unicode.name_key(it.posted.tip.title)))
}
