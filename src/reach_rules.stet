// What a tip's list of fields and its numbers have to be, in terms of just the saved rows, the
// accounts and today's date. reach.stet and tips.stet claim these. None of it runs.
import time { Date }
import server/backend { Now, User }
import server/members { Members }
import ../share/crop { Stage }
import ./access { Visible }
import ./advice
import ./advice_rules { estimate_of, is_due, is_time_left }
import ./almanac { ComingDay }
import ./date_rules { gain_never_falls }
import ./growth { Warmth }
import ./outlook { Countdown }
import ./reach { Counts, ListedField, TipStatus }
import ./state { State }
import ./timing { Advice }
import ./tips
import ./upcoming
import ./upcoming_rules { date_of, is_soon, is_still_to_come }

// The harm to avoid is showing advisers a field that's private, or sending them to someone who has
// left. This doesn't ask who the adviser is.
pub spec fn is_shown(db: State, accounts: Members, field_id: Str) -> Bool {
  db.field(field_id)?.is_shared == true
    and db.fields.row(field_id) is some(stored)
    and accounts.get(stored.owner)?.disabled != true
}

pub spec fn applies(db: State, today: Date, field_id: Str, tip_id: Str) -> Bool {
  is_due(db, today, field_id, tip_id) or is_soon(db, today, field_id, tip_id)
}

// Whether this is how the tip applies in the field, where none says that it doesn't.
pub spec fn is_tip_status(
  status: TipStatus?,
  db: State,
  today: Date,
  field_id: Str,
  tip_id: Str,
) -> Bool {
  opaque

  (due, done) = (is_due(db, today, field_id, tip_id), db.is_done(field_id, tip_id))
  match status {
    some(:due(left)) => due and not done and is_time_left(left, db, today, field_id, tip_id)
    some(:done) => due and done
    some(:coming_up(date)) => {
      is_soon(db, today, field_id, tip_id)
        and date == date_of(db, today, field_id, tip_id)
        and is_still_to_come(db, today, field_id, tip_id)
    }
    none => not applies(db, today, field_id, tip_id)
  }
}

// Whether these are the tip's numbers among those fields.
pub spec fn are_counts(
  counts: Counts,
  db: State,
  today: Date,
  among: [Visible],
  tip_id: Str,
) -> Bool {
  counts.due
      == among.count(it => is_due(db, today, it.id, tip_id) and not db.is_done(it.id, tip_id))
    and counts.done
      == among.count(it => is_due(db, today, it.id, tip_id) and db.is_done(it.id, tip_id))
    and counts.coming_up == among.count(it => is_soon(db, today, it.id, tip_id))
}

// ## How the screens agree

// The Tips table's numbers are those of the rows on the tip's own screen.
pub proof fn the_numbers_match_the_list(db: State, accounts: Members, adviser: User, now: Now) {
  claim if tips.tip_rows(db, accounts, adviser, now) returns library {
    every tip in library {
      if reach.where_it_applies(db, accounts, adviser, now, tip.id) returns rows {
        tip.counts == reach.counts_of(rows)
      }
    }
  }
}

// The field's own screen, whoever opens it, says the same of the tip as the row does.
pub proof fn a_row_matches_its_field(
  db: State,
  accounts: Members,
  adviser: User,
  now: Now,
  tip_id: Str,
  row: ListedField,
  reader: User,
) {
  require db.district.date_at(now) returns _
    and reach.counted_fields(db, accounts, adviser) returns _
  require reach.where_it_applies(db, accounts, adviser, now, tip_id) returns rows and rows.has(row)

  claim if advice.for_field(reader, db, now, row.id) returns due {
    (any it in due { it.posted.id == tip_id }) == (row.status is not :coming_up(_))
      and every it in due {
        if it.posted.id == tip_id {
          row.status == if it.is_done { :done } else { :due(it.expires_in) }
        }
      }
  }

  claim if upcoming.for_field(reader, db, now, row.id) returns ahead {
    (any it in ahead { it.posted.id == tip_id }) == (row.status is :coming_up(_))
      and every it in ahead {
        if it.posted.id == tip_id { it.date is some(date) and row.status == :coming_up(date) }
      }
  }

  today = db.district.date_at(now)
  prove is_tip_status(row.status, db, today, row.id, tip_id)
  if advice.for_field(reader, db, now, row.id) returns due {
    prove every it in due {
      if it.posted.id == tip_id {
        row.status == if it.is_done { :done } else { :due(it.expires_in) }
      }
    } by {
      if it.posted.id == tip_id { a_status_matches_the_advice(row.status, db, today, it) }
    }
  }
}

proof fn a_status_matches_the_advice(status: TipStatus, db: State, today: Date, sent: Advice) {
  require is_tip_status(status, db, today, sent.field_id, sent.posted.id)
  require advice_rules.is_right(db, today, sent)
  claim status == if sent.is_done { :done } else { :due(sent.expires_in) }

  if status is :due(some(left))
      and sent.expires_in is some(other)
      and db.field(sent.field_id) is some(field)
      and db.crops.row(field.crop_id) is some(grown)
      and estimate_of(db, field, grown.crop, today) is some(estimate)
      and grown.crop.stages.get(sent.posted.tip.last_stage + 1) is some(next) {
    coming = almanac.coming_days(grown.crop, db.temperatures, estimate.since, today)
    a_stage_has_one_countdown(left, other, next, estimate.warmth, coming)
  }
}

proof fn a_stage_has_one_countdown(
  one: Countdown,
  other: Countdown,
  stage: Stage,
  warmth: Warmth,
  coming: [ComingDay],
) {
  require one.leads_to(stage, warmth, coming) and other.leads_to(stage, warmth, coming)
  claim one == other

  (days, other_days) = (one.days else coming.size + 1, other.days else coming.size + 1)
  if days != other_days {
    gain_never_falls(coming, min(days, other_days), max(days, other_days) - 1)
  }
}
