// Crops for an adviser to start from. The totals are round figures for the northern United States,
// in Fahrenheit, and vary with the variety.
import ./crop { Crop, DegreeDays, Stage }
import ./temperature { Degrees, Unit }

fn stage(starts_at: DegreeDays, name: Text, signs: Text) -> Stage {
  Stage { name, starts_at, signs }
}

pub const corn = Crop {
  name: "Corn",
  base: 50,
  cap: 86,
  stages: [
    stage(0, "Planted", "The seed is in the ground."),
    stage(120, "Emerged (VE)", "Shoots have broken through the soil."),
    stage(290, "Three leaves (V3)", "Three leaves have a visible collar."),
    stage(475, "Six leaves (V6)", "Six leaves have a collar, and the stalk is lengthening."),
    stage(740, "Ten leaves (V10)", "Ten leaves have a collar, with a new one every few days."),
    stage(1135, "Tasseling (VT)", "The tassel's last branch is out."),
    stage(1400, "Silking (R1)", "Silks show outside the husks."),
    stage(1925, "Dough (R4)", "The kernels are pasty inside."),
    stage(2450, "Dent (R5)", "Most kernels have a dent in the crown."),
    stage(2700, "Mature (R6)", "A black layer has formed at the kernel's tip."),
  ],
}

pub const soybeans = Crop {
  name: "Soybeans",
  base: 50,
  cap: 86,
  stages: [
    stage(0, "Planted", "The seed is in the ground."),
    stage(130, "Emerged (VE)", "The seed leaves are above the soil."),
    stage(330, "Second trifoliate (V2)", "Two three-part leaves have unrolled."),
    stage(700, "First flower (R1)", "One flower is open on the main stem."),
    stage(1150, "First pods (R3)", "A small pod is on one of the top four nodes."),
    stage(1550, "Seed fill (R5)", "Seeds can be felt in the upper pods."),
    stage(2200, "Ripening (R7)", "One pod on the main stem has turned brown."),
    stage(2450, "Mature (R8)", "Nearly all the pods are brown."),
  ],
}

const spring_wheat = Crop {
  name: "Spring wheat",
  base: 32,
  cap: 95,
  stages: [
    stage(0, "Planted", "The seed is in the ground."),
    stage(180, "Emerged", "The first leaf is through the soil."),
    stage(600, "Tillering", "Side shoots are growing from the base."),
    stage(950, "Jointing", "A node can be felt above the soil."),
    stage(1250, "Flag leaf", "The last leaf has unrolled."),
    stage(1550, "Flowering", "Yellow anthers hang from the heads."),
    stage(2250, "Dough", "The kernels are soft, but no longer milky."),
    stage(2850, "Ripe", "A thumbnail can't dent the kernels."),
  ],
}

pub fn all(unit: Unit) -> List<Crop> { [corn, soybeans, spring_wheat].map(it => in_unit(it, unit)) }

pub fn in_unit(usual: Crop, unit: Unit) -> Crop {
  if unit is :fahrenheit { return usual }
  Crop {
    name: usual.name,
    base: to_celsius(usual.base),
    cap: to_celsius(usual.cap),
    stages: usual.stages.map(it => Stage { ..it, starts_at: (it.starts_at * 5 + 4) / 9 }),
  }
}

pub fn to_celsius(fahrenheit: Degrees) -> Degrees { ((fahrenheit - 32) * 5).div(9, :half_up) }

test "in Celsius, temperatures move and shrink, and totals only shrink" {
  converted = copy all(:celsius)[0]
  expect (converted.base, converted.cap) == (10.0, 30.0)
  expect converted.stages[1].starts_at == 67 and converted.stages[9].starts_at == 1500
}
