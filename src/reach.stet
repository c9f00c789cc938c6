// Where each tip applies, which tells advisers whom it's reaching.
import fields as named_fields
import time { Date }
import unicode
import server/backend { Now, Request, Staff, User }
import server/members { Members }
import ./access { Visible }
import ./account
import ./almanac { Almanac, ComingDay }
import ./outlook { Countdown, ExpectedDate }
import ./posted_tips { PostedTip }
import ./reach_rules { applies, are_counts, is_shown, is_tip_status }
import ./roles { Role }
import ./state { database, State }
import ./timing
import ./upcoming { Schedule }

// How a tip applies in a field. One that stays until the harvest has no `expires_in`.
pub type TipStatus = due(expires_in: Countdown?) | coming_up(date: ExpectedDate) | done

// An adviser's own field has to be shared too, so all advisers get the same. No tip applies after a
// harvest, so past seasons needn't be worked out.
pub fn counted_fields(db: State, accounts: Members, adviser: User) -> List<Visible> {
  claim every it in result { it.is_saved(db) and is_shown(db, accounts, it.id) }
  claim result.all_distinct(it => it.id)
  claim if adviser.role >= Role.adviser.rank() {
    every id: Text {
      if is_shown(db, accounts, id) and db.field(id)?.harvested_on is none {
        any it in result { it.id == id }
      }
    }
  }

  access.shared_by_anyone(db, adviser).filter(it => {
    it.field.harvested_on is none and accounts.get(it.farmer_id)?.disabled != true
  })
}

fn tip_status(
  posted: PostedTip,
  schedule: Schedule,
  coming: [ComingDay],
  today: Date,
) -> TipStatus? {
  if not timing.is_due(schedule.outlook, posted.tip) {
    return :coming_up(try schedule.date_if_soon(posted, today))
  }

  if schedule.outlook.field.done_tips.has(posted.id) { return :done }
  :due(timing.expiry(schedule.outlook, coming, posted.tip))
}

// Each of these tips' status in one field, or none where it doesn't apply.
fn statuses_in(
  db: State,
  visible: Visible,
  today: Date,
  tips: [PostedTip],
  edit expected: Almanac,
) -> List<TipStatus?> {
  proved require visible.is_saved(db) and expected.is_up_to_date(db, today)
  proved require every posted in tips { posted.is_saved(db) }
  claim expected.is_up_to_date(db, today)
  claim if db.fields_have_stages() { succeeds }
  claim if succeeds {
    result.size == tips.size
      and every i, status in result { is_tip_status(status, db, today, visible.id, tips[i].id) }
  }

  schedule = upcoming.schedule_of(db, visible, today, edit expected)
  coming = expected.coming_days(db, schedule.outlook, today)
  prove every posted in tips {
    if tip_status(posted, schedule, coming, today) returns status {
      is_tip_status(status, db, today, visible.id, posted.id)
    }
  } by {
    upcoming.follows_the_rules(db, today, schedule, posted)
  }

  tips.map(posted => tip_status(posted, schedule, coming, today))
}

// ## The numbers

// In how many fields a tip has each status.
pub data Counts { due: Int = 0, done: Int = 0, coming_up: Int = 0 }

fn Counts.plus(self, status: TipStatus?) -> Counts {
  match status {
    some(:due(_)) => Counts { ..self, due: @due + 1 }
    some(:done) => Counts { ..self, done: @done + 1 }
    some(:coming_up(_)) => Counts { ..self, coming_up: @coming_up + 1 }
    none => self
  }
}

// Those of each of `tips`, in the same order.
pub fn counts_for(
  db: State,
  accounts: Members,
  adviser: User,
  today: Date,
  tips: [PostedTip],
) -> List<Counts> {
  proved require every posted in tips { posted.is_saved(db) }
  claim if db.fields_have_stages() { succeeds }
  claim if succeeds {
    result.size == tips.size and every i, counts in result {
      are_counts(counts, db, today, counted_fields(db, accounts, adviser), tips[i].id)
    }
  }

  counted = counted_fields(db, accounts, adviser)
  var all = List.filled(tips.size, Counts {}), expected = Almanac()
  for done, visible in counted {
    invariant all.size == tips.size and expected.is_up_to_date(db, today)
    invariant every i, counts in all { are_counts(counts, db, today, counted[..done], tips[i].id) }

    statuses = statuses_in(db, visible, today, tips, edit expected)
    all = List.filled_by(tips.size, i => all[i].plus(statuses[i]))
  }

  all
}

// ## The list

pub data ListedField { key id: Text, name: Text, farmer: Text, status: TipStatus }

pub ListedField is named_fields.Fields

pub spec fn ListedField.is_right(self, db: State, today: Date, tip_id: Str) -> Bool {
  @name == db.field(@id)?.name
    and db.fields.row(@id) is some(stored)
    and @farmer == (db.names.row(stored.owner) else "")
    and is_tip_status(@status, db, today, @id, tip_id)
}

pub spec fn counts_of(rows: [ListedField]) -> Counts {
  Counts {
    due: rows.count(row => row.status is :due(_)),
    done: rows.count(row => row.status is :done),
    coming_up: rows.count(row => row.status is :coming_up(_)),
  }
}

// A query that takes `db` can't read the accounts, so this one reads both for itself.
export query of_tip(adviser: Staff, request: Request, now: Now, id: Text) -> List<ListedField> {
  claim if succeeds {
    any where_it_applies(_, _, _, _, _) returned rows { result == rows }
  }

  (user, accounts) = (User.of_staff(adviser), database.members())
  database.read(request, db => where_it_applies(db, accounts, user, now, id))
}

pub fn where_it_applies(
  db: State,
  accounts: Members,
  adviser: User,
  now: Now,
  id: Str,
) -> List<ListedField> {
  spec day = db.district.date_at(now)
  claim if db.fields_have_stages() { succeeds == (db.tips.row(id) is not none) }
  claim if succeeds {
    every row in result { is_shown(db, accounts, row.id) and row.is_right(db, day, id) }
  }

  claim if succeeds and adviser.role >= Role.adviser.rank() {
    every field_id: Text {
      if is_shown(db, accounts, field_id) and applies(db, day, field_id, id) {
        any row in result { row.id == field_id }
      }
    }
  }

  claim if succeeds { result.all_distinct(row => row.id) }
  claim if succeeds {
    are_counts(counts_of(result), db, day, counted_fields(db, accounts, adviser), id)
  }

  posted = posted_tips.find(db, id)
  today = db.district.date_at(now)
  var rows = List<ListedField>(), expected = Almanac()
  counted = counted_fields(db, accounts, adviser)
  for done, visible in counted {
    invariant expected.is_up_to_date(db, today)
    invariant every row in rows { is_shown(db, accounts, row.id) and row.is_right(db, day, id) }
    invariant every i in 0..done {
      if applies(db, day, counted[i].id, id) {
        any row in rows { row.id == counted[i].id }
      }
    }

    invariant rows.all_distinct(row => row.id)
    invariant every row in rows {
      any i in 0..done { counted[i].id == row.id }
    }

    invariant are_counts(counts_of(rows), db, day, counted[..done], id)

    if visible.field.crop_id != posted.tip.crop_id { continue }
    status = statuses_in(db, visible, today, [posted], edit expected)[0] else continue
    farmer = account.name_of(db, visible.farmer_id)
    rows.push(ListedField { id: visible.id, name: visible.field.name, farmer, status })
  }

  rows.sorted_by(row => {
    (place_of(row.status, today), unicode.name_key(row.farmer), unicode.name_key(row.name))
  })
}

// The most urgent come first, then the soonest, and then those that are done.
fn place_of(status: TipStatus, today: Date) -> (Int, (Int, Int, Int)) {
  match status {
    :due(expires_in) => (0, timing.urgency(expires_in))
    :coming_up(date) => (1, (time.days_between(today, date.day), 0, 0))
    :done => (2, (0, 0, 0))
  }
}
