// Where each tip applies, which tells advisers whom it's reaching.
import time { Date }
import server/backend { User }
import server/members { Members }
import ./access { Visible }
import ./almanac { Almanac, ComingDay }
import ./outlook { Countdown, ExpectedDate }
import ./state { State }
import ./timing { PostedTip }
import ./upcoming { Dated }

// How a tip applies in a field. One that stays until the harvest has no `expires_in`.
pub type Status = due(expires_in: Countdown?) | coming_up(date: ExpectedDate) | done

// An adviser's own field has to be shared too, so all advisers get the same. No tip applies after a
// harvest, so past seasons needn't be worked out.
fn counted_fields(db: State, accounts: Members, adviser: User) -> List<Visible> {
  access.all_shared(db, adviser).filter(it => {
    it.field.harvested_on is none and accounts.get(it.farmer_id)?.disabled != true
  })
}

fn status_of(posted: PostedTip, field: Dated, coming: [ComingDay], today: Date) -> Status? {
  if not timing.is_due(field.found, posted.tip) {
    return :coming_up(try field.date_if_soon(posted, today))
  }

  if field.found.field.done_tips.has(posted.id) { return :done }
  :due(timing.expiry(field.found, coming, posted.tip))
}

// Each of these tips' status in one field, or none where it doesn't apply.
fn statuses_in(
  db: State,
  visible: Visible,
  today: Date,
  tips: [PostedTip],
  edit expected: Almanac,
) -> List<Status?> {
  field = upcoming.dated(db, visible, today, edit expected)
  coming = expected.coming_days(db, field.found, today)
  tips.map(posted => status_of(posted, field, coming, today))
}

// ## The numbers

// In how many fields a tip has each status.
pub data Counts { due: Int = 0, done: Int = 0, coming_up: Int = 0 }

fn Counts.add(edit self, status: Status?) {
  match status {
    some(:due(_)) => @due += 1
    some(:done) => @done += 1
    some(:coming_up(_)) => @coming_up += 1
    none => {}
  }
}

// Those of each of `tips`, in the same order.
pub fn counts_for(
  db: State,
  accounts: Members,
  adviser: User,
  today: Date,
  tips: [PostedTip],
) -> List<Counts> {
  var all = List.filled(tips.size, Counts {}), expected = Almanac()
  for visible in counted_fields(db, accounts, adviser) {
    for i, status in statuses_in(db, visible, today, tips, edit expected) { all[i].add(status) }
  }

  all
}
