// A day's temperature, as an adviser reads it from a thermometer.

// `hottest` is above any temperature that has been measured on Earth.
pub table Unit | title: Str   | symbol: Str | hottest: Degrees {
  fahrenheit   | "Fahrenheit" | "°F"        | 140
  celsius      | "Celsius"    | "°C"        | 60
}

pub type Tenths = Decimal(1)

// The range has room for Fahrenheit and for Celsius.
pub type Degrees = Tenths where -80 <= it <= 140, "Enter a temperature from -80 to 140."

pub data Reading { low: Degrees, high: Degrees }
  where low <= high, "The low can't be above the high."

pub fn show_degrees(degrees: Degrees) -> Text { "{degrees.text().without_trailing_zeros()}°" }

pub fn Unit.show(self, degrees: Degrees) -> Text {
  "{degrees.text().without_trailing_zeros()}{@symbol}"
}

expect show_degrees(-3.5) == "-3.5°" and show_degrees(70.0) == "70°"
