// The crops that the district grows. Everyone reads them, and advisers set them up.
import calls { Edit }
import unicode
import server/backend { Staff, Tx, User }
import ../share/crop { Crop }
import ../share/keyed_crop { KeyedCrop, with_keys, without_keys }
import ../share/temperature { Unit, show_degrees }
import ./state { SavedCrop, State }

pub data ListedCrop { key id: Text, crop: Crop, is_retired: Bool }

pub fn find(db: State, id: Str) -> SavedCrop {
  db.crops.get(id) else fail calls.not_found("There's no such crop.")
}

fn listed_crop(id: Str, saved: SavedCrop) -> ListedCrop {
  ListedCrop { id, crop: saved.crop, is_retired: saved.is_retired }
}

export query list(_user: User, db: State) -> List<ListedCrop> {
  all = db.crops.all().map(row => listed_crop(row.key(), row.value()))
  all.sorted_by(it => (it.is_retired, unicode.name_key(it.crop.name)))
}

export query one(_adviser: Staff, db: State, id: Text) -> ListedCrop {
  listed_crop(id, find(db, id))
}

// Farmers pick a crop by its name, so two can't share one.
fn check_name_is_free(db: State, id: Str, name: Str) {
  for row in db.crops.all() {
    if row.key() != id and unicode.name_key(row.value().crop.name) == unicode.name_key(name) {
      fail calls.invalid("There's already a crop called {name}.")
    }
  }
}

// Fahrenheit figures on a Celsius board would make a crop that never grows. This isn't part of
// Crop's type, since an earlier release could save such a crop, and it still has to load.
fn check_cap(crop: Crop, unit: Unit) {
  claim fails == (unit is :celsius and crop.cap > 60)

  if crop.cap > unit.hottest {
    fail calls.invalid("A cap of {show_degrees(crop.cap)} is too hot to be in {unit.symbol}.")
  }
}

export mutation add(_adviser: Staff, edit db: State, edit tx: Tx, crop: Crop) -> Text {
  id = tx.new_id()
  check_name_is_free(db, id, crop.name)
  check_cap(crop, db.district.unit)
  db.crops.insert(id, SavedCrop { crop })
  id
}

export mutation update(
  _adviser: Staff,
  edit db: State,
  id: Text,
  change: Edit<KeyedCrop>,
) -> KeyedCrop {
  saved = find(db, id)
  crop = without_keys(change.over(with_keys(saved.crop)))
  check_name_is_free(db, id, crop.name)
  check_cap(crop, db.district.unit)
  if crop.stages.size != saved.crop.stages.size {
    fail calls.invalid("Stages can't be added or removed, since tips and observations name them.")
  }

  db.crops.put(id, SavedCrop { ..saved, crop })
  with_keys(crop)
}

// A crop is never deleted, since a field that no adviser can see may have it.
export mutation set_retired(_adviser: Staff, edit db: State, id: Text, is_retired: Bool) {
  db.crops.put(id, SavedCrop { ..find(db, id), is_retired })
}
