// The advisers' library of tips. A farmer can't browse it, and only gets the tips that are due or
// ahead in their fields.
import calls { Edit, Seen }
import fields
import unicode
import server/backend { Staff, Tx }
import ../share/crop { Crop }
import ../share/tip { Tip }
import ./account
import ./crops
import ./state { SavedTip, State }

pub data TipRow { key id: Text, title: Text, crop: Text, stages: Text, topic: Text, author: Text }

pub TipRow is fields.Fields

fn find(db: State, id: Str) -> SavedTip {
  db.tips.get(id) else fail calls.not_found("That tip has been deleted.")
}

fn stages_of(crop: Crop, tip: Tip) -> Text {
  (first, last) = (crop.stages[tip.first_stage].name, crop.stages[tip.last_stage].name)
  if tip.first_stage == tip.last_stage { first } else { "{first} to {last}" }
}

// Each crop's tips are in the order that a field meets them.
export query list(_adviser: Staff, db: State) -> List<TipRow> {
  var all = db.tips.all().to_list()
  all.sort_by(((_, saved)) => (saved.tip.first_stage, saved.tip.last_stage))
  rows = all.map(((id, saved)) => {
    crop = copy crops.find(db, saved.tip.crop_id).crop
    TipRow {
      id,
      title: saved.tip.title,
      crop: crop.name,
      stages: stages_of(crop, saved.tip),
      topic: saved.tip.topic.label,
      author: account.name_of(db, saved.author_id),
    }
  })

  rows.sorted_by(row => unicode.name_key(row.crop))
}

export query one(_adviser: Staff, db: State, id: Text) -> Tip { find(db, id).tip }

fn check_stages(db: State, tip: Tip) {
  if not db.has_stage(tip.crop_id, tip.last_stage) {
    fail calls.invalid("Choose a crop, and then its stages.")
  }
}

export mutation post(_adviser: Staff, edit db: State, edit tx: Tx, tip: Tip) -> Text {
  check_stages(db, tip)
  id = tx.new_id()
  db.tips.insert(id, SavedTip { tip, author_id: tx.user_id })
  id
}

// Any adviser may correct any tip, which then carries their name.
export mutation update(
  _adviser: Staff,
  edit db: State,
  edit tx: Tx,
  id: Text,
  change: Edit<Tip>,
) -> Tip {
  saved = find(db, id)
  tip = change.over(saved.tip)
  check_stages(db, tip)
  if tip != saved.tip { db.tips.put(id, SavedTip { tip, author_id: tx.user_id }) }
  tip
}

export mutation delete(_adviser: Staff, edit db: State, id: Text, seen: Seen<Tip>) {
  saved = db.tips.get(id) else return
  seen.check_unchanged(saved.tip)
  db.tips.remove(id)
}
