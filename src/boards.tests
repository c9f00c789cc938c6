// Boards for a scene to start from, whose totals and dates can be worked out by hand.
import server/scenarios { TestClient }
import ./account { joined, signed_in }
import ./actions { fill, plant, plant_shared, post_tip, set_shared }
import ./crops
import ./helpers { date, february, march, quick_corn, slow_corn }
import ./people { invited }
import ./weather

// ## With the quick corn, and no fields

// Sets up the quick corn, and gives its id. Each day of February adds 20 degree days to it, apart
// from those in `missing`.
pub fn open_season(admin: TestClient, missing: [Int] = []) -> Text {
  var lines = ""
  for day in 1..=28 {
    if not missing.has(day) { lines.add("{february(day)},80,60\n") }
  }

  _ = admin.send(Server.weather.paste(lines))
  admin.send(Server.crops.add(quick_corn))
}

// The tips are posted from the last to expire to the first, so that they have to be sorted.
pub fn season_with_tips(admin: TestClient) -> Text {
  crop_id = open_season(admin)
  _ = post_tip(admin, "Keep records", crop_id, 1, 4)
  _ = post_tip(admin, "Watch for rust", crop_id, 3, 3)
  _ = post_tip(admin, "Side-dress", crop_id, 1, 2)
  _ = post_tip(admin, "Count the stand", crop_id, 1, 1)
  crop_id
}

// ## With the slow corn

// The slow corn's tips, one for each stage.
pub const tip_titles: List<Text> = ["Check seed depth", "Count the stand", "Spray", "Side-dress"]

// The past years that have temperatures for March and April. With one or with two, a day in those
// months is expected to add 20.
pub type History = no_years | one_year | two_years

// `tip_ids` has the one tip of each stage.
pub data Farm {
  admin: TestClient,
  ann: TestClient,
  crop_id: Text,
  tip_ids: List<Text>,
  north: Text,
}

// Each day from February 1 to today has this low and high. By default that adds 10, so Ann's North
// has 150. It's private.
pub fn open_farm(history: History = :two_years, low: Int = 50, high: Int = 70) -> Farm {
  (admin, ann) = (signed_in("admin"), joined("ann"))
  fill(admin, february(1), march(1), low, high)
  match history {
    :no_years => {}
    :one_year => fill(admin, date(2026, 3, 1), date(2026, 4, 30), 60, 80)
    :two_years => {
      fill(admin, date(2025, 3, 1), date(2025, 4, 30), 60, 70)
      fill(admin, date(2026, 3, 1), date(2026, 4, 30), 70, 80)
    }
  }

  crop_id = admin.send(Server.crops.add(slow_corn))

  // They're posted from last to first, so that they have to be sorted.
  tip_ids =
    [3, 2, 1, 0].map(stage => post_tip(admin, tip_titles[stage], crop_id, stage, stage)).reversed()
  Farm { admin, ann, crop_id, tip_ids, north: plant(ann, "North", crop_id, february(14)) }
}

pub data Board {
  admin: TestClient,
  ann: TestClient,
  bo: TestClient,
  bo_id: Text,
  crop_id: Text,
  tip_ids: List<Text>,
  north: Text,
  south: Text,
  east: Text,
}

// That farm, along with Ann's South, which has 50, and Bo's East, which has 250. All three fields
// are shared.
pub fn open_board() -> Board {
  Farm { admin, ann, crop_id, tip_ids, north } = open_farm(history: :one_year)
  (bo, bo_id) = invited("bo")
  set_shared(ann, north, true)
  south = plant_shared(ann, "South", crop_id, february(24))
  east = plant_shared(bo, "East", crop_id, february(4))
  Board { admin, ann, bo, bo_id, crop_id, tip_ids, north, south, east }
}
