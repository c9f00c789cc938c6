// A crop's growth stages, and the total of warmth at which each begins.
import ./temperature { Degrees }

pub type Name = Text
  where not it.is_blank() and it.char_count() <= 60, "Enter a name of up to 60 characters."

pub type Signs = Text where it.char_count() <= 200, "Keep this to 200 characters."

pub type DegreeDays = Int where 0 <= it <= 20_000, "Enter a whole number from 0 to 20,000."

// `signs` tells a farmer how to recognize the stage.
pub data Stage { name: Name, starts_at: DegreeDays, signs: Signs = "" }

// Tips and observations name a stage by its position in its crop's list.
pub type StageNumber = Int where 0 <= it < max_stages

pub const max_stages = 20

pub type Stages = List<Stage>
  where 2 <= it.size <= max_stages and it[0].starts_at == 0 and are_in_order(it),
    "List 2 to 20 stages. The first begins at 0, and each needs more warmth than the one before."

pub fn are_in_order(stages: [Stage]) -> Bool {
  every later in 0..stages.size {
    every earlier in 0..later { stages[earlier].starts_at < stages[later].starts_at }
  }
}

// A crop doesn't grow below its `base` temperature, and grows no faster above its `cap`.
pub data Crop { name: Name, base: Degrees, cap: Degrees, stages: Stages }
  where base < cap, "The cap has to be above the base temperature."
