// A crop as its forms hold it. A form can only tell a list's rows apart by a key, and without one
// it takes all the stages for one box. The keys aren't saved.
import ./crop { Crop, Name, Stage, Stages }
import ./temperature { Degrees }

pub data KeyedStage { key id: Int, stage: Stage }

pub type KeyedStages = List<KeyedStage>
  where Stages.of(it.map(row => row.stage)) is not none,
    "List 2 to 20 stages. The first begins at 0, and each needs more warmth than the one before."

pub data KeyedCrop { name: Name, base: Degrees, cap: Degrees, stages: KeyedStages }
  where base < cap, "The cap has to be above the base temperature."

// A stage's key is its position, which never changes once the crop is saved.
pub fn with_keys(crop: Crop) -> KeyedCrop {
  Crop { name, base, cap, stages } = crop
  KeyedCrop {
    name,
    base,
    cap,
    stages: List.filled_by(stages.size, id => KeyedStage { id, stage: stages[id] }),
  }
}

pub fn without_keys(keyed: KeyedCrop) -> Crop {
  KeyedCrop { name, base, cap, stages } = keyed
  Crop { name, base, cap, stages: stages.map(row => row.stage) }
}
