// Proves that a field makes no difference to someone who may not see it, when they ask for any
// field by its id. Nothing calls this code. The lists of fields have claims of their own.
import calls { Edit, Seen }
import server/backend { Now, Tx, User }
import server/private_rows { Private }
import ../share/observation { Observation }
import ./advice
import ./fields { FieldDetails }
import ./observations
import ./roles { Role }
import ./season
import ./standings
import ./state { Field, State }
import ./upcoming

// This doesn't use access.stet, or a mistake there would change the rule along with the code.
spec fn is_hidden(stored: Private<Field>?, user: User) -> Bool {
  row = stored else return true
  is_shared = row.read(private_rows.read_as(row.owner))?.is_shared == true
  row.owner != user.id and not (is_shared and user.role >= Role.adviser.rank())
}

// This can add a field, remove one, or change anything about it.
fn with_field(take db: State, id: Str, other: Private<Field>?) -> State {
  if other is some(stored) { db.fields.put(id, stored) } else { db.fields.remove(id) }
  db
}

type Outcome<T, E> = replied(T) | refused(E)

fn outcome<T, E>(call: fn() -> T fails E) -> Outcome<T, E> {
  :replied(call() catch refusal { return :refused(refusal) })
}

// ## Queries

// Every query that takes a field's id. Add a case for each new one.
pub type Query = details | page | season | tips | tips_ahead

pub fn a_hidden_field_changes_no_reply(
  user: User,
  db: State,
  now: Now,
  query: Query,
  id: Text,
  hidden_id: Str,
  other: Private<Field>?,
) -> ProofOnly<Bool> fails nothing {
  proved require is_hidden(db.fields.row(hidden_id), user) and is_hidden(other, user)
  claim result

  changed = with_field(copy db, hidden_id, other)
  match query {
    :details => agrees(db, changed, it => fields.details(user, it, id))
    :page => agrees(db, changed, it => standings.one(user, it, now, id))
    :season => agrees(db, changed, it => season.of_field(user, it, now, id))
    :tips => agrees(db, changed, it => advice.for_field(user, it, now, id))
    :tips_ahead => agrees(db, changed, it => upcoming.for_field(user, it, now, id))
  }
}

fn agrees<T, E>(one: State, other: State, ask: fn(State) -> T fails E) -> ProofOnly<Bool> {
  (first, second) = (outcome(() => ask(one)), outcome(() => ask(other)))
  proof_only(identical(first, second))
}

// ## Mutations

// Every mutation that takes a field's id. Add a case for each new one.
pub type Mutation =
  | update(Edit<FieldDetails>)
  | set_harvested(Bool)
  | delete(Seen<FieldDetails>)
  | report(crop_id: Text, seen: Observation)
  | remove_report(Seen<Observation>)
  | set_done(tip_id: Text, is_done: Bool)

fn send(user: User, edit db: State, edit tx: Tx, id: Text, mutation: Mutation) {
  match mutation {
    :update(change) => _ = fields.update(user, edit db, edit tx, id, change)
    :set_harvested(is_harvested) => fields.set_harvested(user, edit db, edit tx, id, is_harvested)
    :delete(seen) => fields.delete(user, edit db, id, seen)
    :report(crop_id, seen) => observations.report(user, edit db, edit tx, id, crop_id, seen)
    :remove_report(seen) => observations.remove(user, edit db, id, seen)
    :set_done(tip_id, is_done) => advice.set_done(user, edit db, id, tip_id, is_done)
  }
}

// Trying to change a hidden field is refused in just the same way as if there were no such field.
pub fn a_hidden_field_changes_no_refusal(
  user: User,
  edit db: State,
  edit tx: Tx,
  mutation: Mutation,
  hidden_id: Text,
) -> ProofOnly<Bool> fails nothing {
  proved require is_hidden(db.fields.row(hidden_id), user)
  claim result

  before = outcome(() => send(user, edit db, edit tx, hidden_id, mutation))
  db.fields.remove(hidden_id)
  after = outcome(() => send(user, edit db, edit tx, hidden_id, mutation))
  proof_only(before is :refused(_) and identical(before, after))
}
