// The fields that farmers have shared, which tell advisers where the district's crops stand.
import fields as named_fields
import time { Date }
import server/backend { Now, Staff, User }
import ./access
import ./account
import ./outlook { Outlook }
import ./state { State }

pub data SharedField {
  key id: Text,
  name: Text,
  farmer: Text,
  crop: Text,
  planted_on: Date,
  stage: Text,
  warmth: Int,
}

pub SharedField is named_fields.Fields

// Only those that are growing are listed.
export query list(adviser: Staff, db: State, now: Now) -> List<SharedField> {
  claim if succeeds {
    every it in result { db.field(it.id)?.is_shared == true }
  }

  today = db.district.date_at(now)
  access.shared_fields(db, User.of_staff(adviser)).filter_map(visible => {
    if outlook.status_of(visible.field, today) is not :growing { return none }
    found = Outlook(db, visible, today)
    SharedField {
      id: visible.id,
      name: found.field.name,
      farmer: account.name_of(db, visible.farmer_id),
      crop: found.crop.name,
      planted_on: found.field.planting.planted_on,
      stage: found.crop.stages[found.estimate.stage].name,
      warmth: found.estimate.warmth.to_int(:down),
    }
  })
}
