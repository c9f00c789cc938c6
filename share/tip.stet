// A piece of advice, and the stages of a crop for which it holds.
import ./crop { StageNumber }

pub table Topic | label: Str {
  scouting      | "Scouting"
  weeds         | "Weeds"
  disease       | "Disease"
  nutrients     | "Nutrients"
  water         | "Water"
  harvest       | "Harvest"
  general       | "General"
}

pub type Title = Text
  where not it.is_blank() and it.char_count() <= 100, "Enter a title of up to 100 characters."

pub type Body = Text where it.char_count() <= 2_000, "Keep the advice to 2,000 characters."

// It appears when `first_stage` begins, and expires when `last_stage` ends.
pub data Tip {
  crop_id: Text,
  first_stage: StageNumber,
  last_stage: StageNumber,
  topic: Topic = :general,
  title: Title,
  body: Body = "",
} where first_stage <= last_stage, "A tip's last stage can't come before its first."
