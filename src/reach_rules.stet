// What a tip's list of fields and its numbers have to be, in terms of just the saved rows, the
// accounts and today's date. reach.stet and tips.stet claim these. None of it runs.
import time { Date }
import server/members { Members }
import ./access { Visible }
import ./advice_rules { estimate_of, is_due }
import ./almanac
import ./outlook { Countdown }
import ./reach { Counts, Status }
import ./state { State }
import ./timing
import ./upcoming_rules { date_of, is_soon, is_still_to_come }

// The harm to avoid is showing advisers a field that's private, or sending them to someone who has
// left. This doesn't ask who the adviser is.
pub spec fn is_shown(db: State, accounts: Members, field_id: Str) -> Bool {
  db.field(field_id)?.is_shared == true
    and db.fields.row(field_id) is some(stored)
    and accounts.get(stored.owner)?.disabled != true
}

pub spec fn applies(db: State, today: Date, field_id: Str, tip_id: Str) -> Bool {
  is_due(db, today, field_id, tip_id) or is_soon(db, today, field_id, tip_id)
}

// Whether this is how the tip applies in the field, where none says that it doesn't.
pub spec fn is_status(status: Status?, db: State, today: Date, field_id: Str, tip_id: Str) -> Bool {
  opaque

  (due, done) = (is_due(db, today, field_id, tip_id), db.is_done(field_id, tip_id))
  match status {
    some(:due(left)) => due and not done and is_time_left(left, db, today, field_id, tip_id)
    some(:done) => due and done
    some(:coming_up(date)) => {
      is_soon(db, today, field_id, tip_id)
        and date == date_of(db, today, field_id, tip_id)
        and is_still_to_come(db, today, field_id, tip_id)
    }
    none => not applies(db, today, field_id, tip_id)
  }
}

spec fn is_time_left(left: Countdown?, db: State, today: Date, field_id: Str, tip_id: Str) -> Bool {
  db.field(field_id) is some(field)
    and db.tips.row(tip_id) is some(saved)
    and db.crops.row(field.crop_id) is some(grown)
    and estimate_of(db, field, grown.crop, today) is some(estimate)
    and timing.is_expiry(
      left,
      saved.tip,
      grown.crop,
      estimate.warmth,
      almanac.coming_days(grown.crop, db.temperatures, estimate.since, today),
    )
}

// Whether these are the tip's numbers among those fields.
pub spec fn are_counts(
  counts: Counts,
  db: State,
  today: Date,
  among: [Visible],
  tip_id: Str,
) -> Bool {
  counts.due
      == among.count(it => is_due(db, today, it.id, tip_id) and not db.is_done(it.id, tip_id))
    and counts.done
      == among.count(it => is_due(db, today, it.id, tip_id) and db.is_done(it.id, tip_id))
    and counts.coming_up == among.count(it => is_soon(db, today, it.id, tip_id))
}
