// What a farmer saw in their field.
import time { Date }
import ./crop { StageNumber }

// A stage can last for weeks. Without this, a farmer who reported "still silking" would set their
// field back to the day that silking began.
pub table Progress | label: Str      | percent: Int {
  just_begun       | "Just begun"    | 0
  halfway          | "About halfway" | 50
  nearly_over      | "Nearly over"   | 80
}

pub type Remark = Text where it.char_count() <= 300, "Keep the note to 300 characters."

pub data Observation {
  key day: Date,
  stage: StageNumber,
  progress: Progress = :just_begun,
  note: Remark = "",
}

// Whether there's at most one for each day, oldest first, and the crop never goes back a stage.
pub fn go_forward(observations: [Observation]) -> Bool {
  every later in 0..observations.size {
    every earlier in 0..later {
      observations[earlier].day < observations[later].day
        and observations[earlier].stage <= observations[later].stage
    }
  }
}
