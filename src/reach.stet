// Where each tip applies, which tells advisers whom it's reaching.
import fields as named_fields
import time { Date }
import unicode
import server/backend { Now, Request, Staff, User }
import server/members { Members }
import ./access { Visible }
import ./account
import ./almanac { Almanac, ComingDay }
import ./outlook { Countdown, ExpectedDate }
import ./state { database, State }
import ./timing { PostedTip }
import ./tips as library
import ./upcoming { Dated }

// How a tip applies in a field. One that stays until the harvest has no `expires_in`.
pub type Status = due(expires_in: Countdown?) | coming_up(date: ExpectedDate) | done

// An adviser's own field has to be shared too, so all advisers get the same. No tip applies after a
// harvest, so past seasons needn't be worked out.
fn counted_fields(db: State, accounts: Members, adviser: User) -> List<Visible> {
  access.all_shared(db, adviser).filter(it => {
    it.field.harvested_on is none and accounts.get(it.farmer_id)?.disabled != true
  })
}

fn status_of(posted: PostedTip, field: Dated, coming: [ComingDay], today: Date) -> Status? {
  if not timing.is_due(field.found, posted.tip) {
    return :coming_up(try field.date_if_soon(posted, today))
  }

  if field.found.field.done_tips.has(posted.id) { return :done }
  :due(timing.expiry(field.found, coming, posted.tip))
}

// Each of these tips' status in one field, or none where it doesn't apply.
fn statuses_in(
  db: State,
  visible: Visible,
  today: Date,
  tips: [PostedTip],
  edit expected: Almanac,
) -> List<Status?> {
  field = upcoming.dated(db, visible, today, edit expected)
  coming = expected.coming_days(db, field.found, today)
  tips.map(posted => status_of(posted, field, coming, today))
}

// ## The numbers

// In how many fields a tip has each status.
pub data Counts { due: Int = 0, done: Int = 0, coming_up: Int = 0 }

fn Counts.add(edit self, status: Status?) {
  match status {
    some(:due(_)) => @due += 1
    some(:done) => @done += 1
    some(:coming_up(_)) => @coming_up += 1
    none => {}
  }
}

// Those of each of `tips`, in the same order.
pub fn counts_for(
  db: State,
  accounts: Members,
  adviser: User,
  today: Date,
  tips: [PostedTip],
) -> List<Counts> {
  var all = List.filled(tips.size, Counts {}), expected = Almanac()
  for visible in counted_fields(db, accounts, adviser) {
    for i, status in statuses_in(db, visible, today, tips, edit expected) { all[i].add(status) }
  }

  all
}

// ## The list

pub data ListedField { key id: Text, name: Text, farmer: Text, status: Status }

pub ListedField is named_fields.Fields

// A query that takes `db` can't read the accounts, so this one reads both for itself.
export query of_tip(adviser: Staff, request: Request, now: Now, id: Text) -> List<ListedField> {
  (user, accounts) = (User.of_staff(adviser), database.members())
  database.read(request, db => listed(db, accounts, user, now, id))
}

fn listed(db: State, accounts: Members, adviser: User, now: Now, id: Str) -> List<ListedField> {
  saved = library.find(db, id)
  posted = PostedTip { id, tip: saved.tip, author: account.name_of(db, saved.author_id) }
  today = db.district.date_at(now)
  var rows = List<ListedField>(), expected = Almanac()
  for visible in counted_fields(db, accounts, adviser) {
    if visible.field.crop_id != posted.tip.crop_id { continue }
    status = statuses_in(db, visible, today, [posted], edit expected)[0] else continue
    farmer = account.name_of(db, visible.farmer_id)
    rows.push(ListedField { id: visible.id, name: visible.field.name, farmer, status })
  }

  rows.sorted_by(row => {
    (place_of(row.status, today), unicode.name_key(row.farmer), unicode.name_key(row.name))
  })
}

// The most urgent come first, then the soonest, and then those that are done.
fn place_of(status: Status, today: Date) -> (Int, (Int, Int, Int)) {
  match status {
    :due(expires_in) => (0, timing.urgency(expires_in))
    :coming_up(date) => (1, (time.days_between(today, date.day), 0, 0))
    :done => (2, (0, 0, 0))
  }
}
