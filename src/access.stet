// Who may see and change a field. Fields are saved as private rows, so queries and mutations can
// only get one from here. What's just for advisers takes `Staff`, and needs no test of its own.
import calls
import server/backend { User }
import server/private_rows { Private }
import ./roles { Role }
import ./state { Field, State, max_fields_each }

pub fn open(user: User, stored: Private<Field>) -> Field? {
  // Its farmer can always read a field. The only others who can are advisers, while it's shared.
  claim if stored.owner == user.id { result is not none }
  claim if result is some(opened) and stored.owner != user.id {
    opened.is_shared and user.role >= Role.adviser.rank()
  }

  field = try stored.read(private_rows.read_as(stored.owner))
  is_let_in = field.is_shared and user.role >= Role.adviser.rank()
  if stored.owner == user.id or is_let_in { field } else { none }
}

// A field that the user may read.
pub data Visible { id: Text, farmer_id: Text, field: Field, may_change: Bool }

// Whether this is the field that's saved under its id.
pub spec fn Visible.is_saved(self, db: State) -> Bool {
  db.fields.row(@id)?.owner == @farmer_id
    and db.field(@id) is some(saved)
    and identical(saved, @field)
}

pub spec fn is_farmer_of(db: State, user: User, id: Str) -> Bool {
  db.fields.row(id)?.owner == user.id
}

pub spec fn may_see(db: State, user: User, id: Str) -> Bool {
  is_farmer_of(db, user, id)
    or (db.field(id)?.is_shared == true and user.role >= Role.adviser.rank())
}

fn find(db: State, user: User, id: Str) -> Visible? {
  claim (result is not none) == may_see(db, user, id)
  claim if result is some(found) {
    found.id == id and found.is_saved(db) and found.may_change == is_farmer_of(db, user, id)
  }

  stored = try db.fields.get(id)
  field = try open(user, stored)
  Visible { id, farmer_id: stored.owner, field, may_change: stored.owner == user.id }
}

// A field that's hidden from the user gets the same answer as one that doesn't exist.
pub fn visible_field(db: State, user: User, id: Str) -> Visible {
  claim succeeds == may_see(db, user, id)
  claim if succeeds { result.id == id and result.is_saved(db) }

  find(db, user, id)
    else fail calls.not_found("There's no such field, or it isn't shared with you.")
}

pub fn own_field(db: State, user: User, id: Str) -> Field {
  claim succeeds == is_farmer_of(db, user, id)
  claim if succeeds { db.field(id) is some(saved) and identical(saved, result) }

  visible = visible_field(db, user, id)
  if not visible.may_change { fail calls.forbidden("Only its farmer can change a field.") }
  visible.field
}

pub fn own_fields(db: State, user: User) -> List<Visible> {
  claim every it in result { it.is_saved(db) and it.farmer_id == user.id }
  claim result.all_distinct(it => it.id)
  claim every id: Text {
    if is_farmer_of(db, user, id) {
      any it in result { it.id == id }
    }
  }

  db.fields.all_with_key(it => it.farmer, user.id).keys().filter_map(id => find(db, user, id))
}

// The fields that anyone has shared, including the user.
pub fn shared_by_anyone(db: State, user: User) -> List<Visible> {
  claim every it in result {
    it.is_saved(db) and it.field.is_shared and may_see(db, user, it.id)
  }

  claim result.all_distinct(it => it.id)
  claim every id: Text {
    if db.field(id)?.is_shared == true and user.role >= Role.adviser.rank() {
      any it in result { it.id == id }
    }
  }

  // An index could give a row several times. This one never does, but a proof can't tell.
  ids = Set.of(db.fields.all_by(it => it.shared).keys()).into_list()
  prove every id in ids { db.field(id)?.is_shared == true }
  prove every id: Text {
    if db.field(id)?.is_shared == true { ids.has(id) }
  }

  prove ids.all_distinct(id => id)
  ids.filter_map(id => find(db, user, id))
}

// The fields that other people have shared.
pub fn shared_by_others(db: State, user: User) -> List<Visible> {
  claim every it in result {
    it.is_saved(db) and it.field.is_shared and may_see(db, user, it.id)
  }

  shared_by_anyone(db, user).filter(it => not it.may_change)
}

pub fn add_field(edit db: State, user: User, id: Str, take field: Field) {
  claim if succeeds { db.field(id) is some(saved) and identical(saved, old field) }

  if db.fields.count_by(it => it.farmer, user.id) >= max_fields_each {
    fail calls.invalid("You have as many fields as one person can. Delete some old ones first.")
  }

  db.fields.insert(id, Private(user.id, field))
}

// Saves a field that came from `own_field`.
pub fn save_field(edit db: State, user: User, id: Str, take field: Field) {
  claim db.field(id) is some(saved) and identical(saved, old field)

  db.fields.put(id, Private(user.id, field))
}
