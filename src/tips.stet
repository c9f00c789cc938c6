// The advisers' library of tips. A farmer can't browse it, and only gets the tips that are due or
// ahead in their fields.
import calls { Edit, Seen }
import fields
import unicode
import server/backend { Now, Request, Staff, Tx, User }
import server/members { Members }
import ../share/crop { Crop }
import ../share/tip { Tip }
import ./crops
import ./posted_tips { PostedTip }
import ./reach { Counts }
import ./reach_rules { are_counts }
import ./state { database, SavedTip, State }

pub data TipRow {
  key id: Text,
  title: Text,
  crop: Text,
  stages: Text,
  topic: Text,
  author: Text,
  counts: Counts,
}

pub TipRow is fields.Fields

fn stages_of(crop: Crop, tip: Tip) -> Text {
  (first, last) = (crop.stages[tip.first_stage].name, crop.stages[tip.last_stage].name)
  if tip.first_stage == tip.last_stage { first } else { "{first} to {last}" }
}

// A query that takes `db` can't read the accounts, so this one reads both for itself.
export query list(adviser: Staff, request: Request, now: Now) -> List<TipRow> {
  claim if succeeds {
    any tip_rows(_, _, _, _) returned rows { result == rows }
  }

  (user, accounts) = (User.of_staff(adviser), database.members())
  database.read(request, db => tip_rows(db, accounts, user, now))
}

// Each crop's tips are in the order that a field meets them.
pub fn tip_rows(db: State, accounts: Members, adviser: User, now: Now) -> List<TipRow> {
  spec counted = reach.counted_fields(db, accounts, adviser)
  claim if succeeds {
    every row in result {
      are_counts(row.counts, db, db.district.date_at(now), counted, row.id)
    }
  }

  all = posted_tips.all(db).sorted_by(it => (it.tip.first_stage, it.tip.last_stage))
  counts = reach.counts_for(db, accounts, adviser, db.district.date_at(now), all)
  rows = List.filled_by(all.size, i => {
    PostedTip { id, tip, author } = all[i]
    crop = copy crops.find(db, tip.crop_id).crop
    TipRow {
      id,
      title: tip.title,
      crop: crop.name,
      stages: stages_of(crop, tip),
      topic: tip.topic.label,
      author,
      counts: counts[i],
    }
  })

  rows.sorted_by(row => unicode.name_key(row.crop))
}

// Unlike `list`, this doesn't have to work out every shared field.
export query count(_adviser: Staff, db: State) -> Int { db.tips.size() }

export query one(_adviser: Staff, db: State, id: Text) -> Tip { posted_tips.find(db, id).tip }

fn check_stages(db: State, tip: Tip) {
  if not db.has_stage(tip.crop_id, tip.last_stage) {
    fail calls.invalid("Choose a crop, and then its stages.")
  }
}

export mutation post(_adviser: Staff, edit db: State, edit tx: Tx, tip: Tip) -> Text {
  check_stages(db, tip)
  id = tx.new_id()
  db.tips.insert(id, SavedTip { tip, author_id: tx.user_id })
  id
}

// Any adviser may correct any tip, which then carries their name.
export mutation update(
  _adviser: Staff,
  edit db: State,
  edit tx: Tx,
  id: Text,
  change: Edit<Tip>,
) -> Tip {
  saved = posted_tips.find(db, id)
  tip = change.over(saved.tip)
  check_stages(db, tip)
  if tip != saved.tip { db.tips.put(id, SavedTip { tip, author_id: tx.user_id }) }
  tip
}

export mutation delete(_adviser: Staff, edit db: State, id: Text, seen: Seen<Tip>) {
  saved = db.tips.get(id) else return
  seen.check_unchanged(saved.tip)
  db.tips.remove(id)
}
