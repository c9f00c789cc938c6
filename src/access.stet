// Who may see and change a field. Fields are saved as private rows, so queries and mutations can
// only get one from here. What's just for advisers takes `Staff`, and needs no test of its own.
import calls
import server/backend { User }
import server/private_rows { Private }
import ./state { Field, State }

pub fn open(user: User, stored: Private<Field>) -> Field? {
  claim (result is not none) == (stored.owner == user.id)

  stored.read(private_rows.read_as(user.id))
}

// Someone else's field gets the same answer as one that doesn't exist.
fn no_such_field() -> calls.CallError {
  calls.not_found("There's no such field. It may have been deleted.")
}

pub fn own_field(db: State, user: User, id: Str) -> Field {
  stored = db.fields.get(id) else fail no_such_field()
  open(user, stored) else fail no_such_field()
}

// Each comes with its id.
pub fn own_fields(db: State, user: User) -> List<(Text, Field)> {
  db.fields
    .all_with_key(it => it.farmer, user.id)
    .to_list()
    .filter_map(((id, stored)) => { open(user, stored).map(field => (copy id, field)) })
}

pub fn add_field(edit db: State, user: User, id: Str, take field: Field) {
  db.fields.insert(id, Private(user.id, field))
}

// Saves a field that came from `own_field`.
pub fn save_field(edit db: State, user: User, id: Str, take field: Field) {
  db.fields.put(id, Private(user.id, field))
}
