// The district that the board serves. An admin sets its name, its time zone and its unit.
import calls { Edit }
import text_search
import time { Date }
import tzdata
import server/backend { Staff }
import ../share/temperature { Unit }
import ./roles
import ./state { State }

pub type DistrictName = Text
  where not it.is_blank() and it.char_count() <= 60, "Enter a name of up to 60 characters."

pub data District { name: DistrictName, zone: Text, unit: Unit }

// Everyone shares one "today", wherever their device is, since they share one thermometer.
pub fn District.date_at(self, moment: Moment) -> Date {
  zone = tzdata.load(@zone) else panic("only a known zone is saved")
  zone.to_local(moment).date
}

pub data Settings { name: DistrictName, zone: Text, unit: Unit }

fn District.settings(self) -> Settings { Settings { name: @name, zone: @zone, unit: @unit } }

// The board is empty until it has a temperature or a crop.
pub data SettingsForm { settings: Settings, is_empty: Bool }

export query settings(staff: Staff, db: State) -> SettingsForm {
  roles.check_at_least(staff.role, :admin)
  SettingsForm { settings: db.district.settings(), is_empty: not db.has_degrees() }
}

export query zones(_staff: Staff, search: Text) -> List<Text> {
  var found = tzdata.names().filter(name => text_search.contains(name, search.replace(" ", "_")))
  found.truncate(20)
  found
}

export mutation update(staff: Staff, edit db: State, change: Edit<Settings>) -> Settings {
  roles.check_at_least(staff.role, :admin)
  wanted = change.over(db.district.settings())
  if tzdata.load(wanted.zone) is none {
    fail calls.invalid("Choose a time zone from the list, such as America/Chicago.")
  }

  if wanted.unit != db.district.unit and db.has_degrees() {
    fail calls.invalid("The unit can't be changed once a temperature or a crop has been saved.")
  }

  db.district = District { name: wanted.name, zone: wanted.zone, unit: wanted.unit }
  wanted
}
