// The fields that farmers have shared, which tell advisers where the district's crops stand.
import fields as named_fields
import time { Date }
import server/backend { Now, Request, Staff, User }
import server/members { Members }
import ./access
import ./account
import ./outlook { Outlook, field_status }
import ./state { database, State }

pub data SharedField {
  key id: Text,
  name: Text,
  farmer: Text,
  crop: Text,
  planted_on: Date,
  stage: Text,
  warmth: Int,
}

pub SharedField is named_fields.Fields

// A query that takes `db` can't read the accounts, so this one reads both for itself.
export query list(adviser: Staff, request: Request, now: Now) -> List<SharedField> {
  claim if succeeds {
    any growing_fields(_, _, _, _) returned rows { result == rows }
  }

  (user, accounts) = (User.of_staff(adviser), database.members())
  database.read(request, db => growing_fields(db, accounts, user, now))
}

// A field is listed while it's growing, unless its farmer is disabled.
fn growing_fields(db: State, accounts: Members, adviser: User, now: Now) -> List<SharedField> {
  claim if succeeds {
    every it in result { db.field(it.id)?.is_shared == true }
  }

  claim if succeeds {
    every it in result {
      db.fields.row(it.id) is some(stored) and accounts.get(stored.owner)?.disabled != true
    }
  }

  today = db.district.date_at(now)
  access.shared_by_others(db, adviser).filter_map(visible => {
    if accounts.get(visible.farmer_id)?.disabled == true { return none }
    if field_status(visible.field, today) is not :growing { return none }
    outlook = Outlook(db, visible, today)
    SharedField {
      id: visible.id,
      name: outlook.field.name,
      farmer: account.name_of(db, visible.farmer_id),
      crop: outlook.crop.name,
      planted_on: outlook.field.planting.planted_on,
      stage: outlook.crop.stages[outlook.estimate.stage].name,
      warmth: outlook.estimate.warmth.to_int(:down),
    }
  })
}
