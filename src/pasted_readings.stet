// Reads temperatures that were copied from a spreadsheet or a weather station's log.
import calls
import csv
import time { Date }
import ../share/temperature { Degrees, Reading, Tenths, Unit }

// Each row has a date and two temperatures, in either order, since logs differ on which comes
// first. The first row may be headings. Any other mistake refuses the whole text.
pub fn read(text: Str, unit: Unit) -> Map<Date, Reading> {
  rows = csv.rows(text, csv.guess_separator(text)) catch e { fail mistake("{e}") }
  var readings = Map<Date, Reading>()
  for index, cells in rows {
    if cells.all(cell => cell.is_blank()) { continue }
    (day, reading) = read_row(cells) else {
      for cell in cells { check_unit(cell, unit) }
      if index == 0 and is_heading(cells) { continue }
      fail mistake("“{cells.join(", ")}” should be like “2027-05-14, 78, 55”.")
    }

    if readings.has(day) { fail mistake("{day} is there twice.") }
    readings[day] = reading
  }

  if readings.size == 0 { fail mistake("Paste at least one day.") }
  readings
}

// Nothing is converted, so figures in the other unit would give the wrong warmth with no warning.
fn check_unit(heading: Str, unit: Unit) {
  for other in Unit.all {
    if other != unit and names_unit(heading.lower_ascii(), other) {
      fail mistake("“{heading.trim()}” is in {other.title}, but this board uses {unit.title}.")
    }
  }
}

fn names_unit(lowercase: Str, unit: Unit) -> Bool {
  marks: [Str] = match unit {
    :celsius => ["°c", "(c)", "celsius"]
    :fahrenheit => ["°f", "(f)", "fahrenheit"]
  }

  marks.any(mark => lowercase.contains(mark))
}

// A heading may have a digit in it, as in "temperature_2m_max", but doesn't begin with a number.
fn is_heading(cells: [Text]) -> Bool {
  not cells[0].bytes.any(byte => byte.is_digit())
    and not cells.any(cell => begins_with_number(cell))
}

fn begins_with_number(cell: Str) -> Bool {
  cell.chars.first_where(it => it is not ' ' | '+' | '-' | '−')?.is_digit() == true
}

fn read_row(cells: [Text]) -> (Date, Reading)? {
  [date, first, second] = cells else return none
  (one, other) = (try read_degrees(first), try read_degrees(second))
  (try Date.parse(date.trim()), Reading { low: min(one, other), high: max(one, other) })
}

// A file whose cells are split by semicolons or tabs may have decimal commas.
fn read_degrees(cell: Str) -> Degrees? {
  Degrees.of(try Tenths.read(cell.trim().replace(",", ".")))
}

pub fn mistake(message: Str) -> calls.CallError { calls.invalid(message, field: "text") }
