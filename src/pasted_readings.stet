// Reads temperatures that were copied from a spreadsheet or a weather station's log.
import calls
import csv
import time { Date }
import ../share/temperature { Degrees, Reading, Tenths, Unit }

// Each row has a date and two temperatures, in either order, since logs differ on which comes
// first. The first row may be headings. Any other mistake refuses the whole text.
pub fn read(text: Str, unit: Unit) -> Map<Date, Reading> {
  rows = csv.rows(text, csv.guess_separator(text)) catch e { fail mistake("{e}") }
  var readings = Map<Date, Reading>()
  for cells in below_headings(rows, unit) {
    if cells.all(cell => cell.is_blank()) { continue }
    (day, reading) = read_row(cells) else {
      // This may be headings that weren't taken for such. If they name the other unit, say that
      // first, or the adviser would just delete the line and save the figures below it.
      check_unit(cells, unit)
      fail mistake("“{cells.join(", ")}” should be like “2027-05-14, 78, 55”.")
    }

    if readings.has(day) { fail mistake("{day} is there twice.") }
    readings[day] = reading
  }

  if readings.size == 0 { fail mistake("Paste at least one day.") }
  readings
}

// Leaves out the first row if it's headings, which then mustn't name the other unit.
fn below_headings(rows: [List<Text>], unit: Unit) -> [List<Text>] {
  first = rows.first() else return rows
  if not are_headings(first) { return rows }
  check_unit(first, unit)
  rows[1..]
}

// The first heading has no digit at all, so that a mistyped date is never taken for one. The others
// may have one, as in "temperature_2m_max", but don't begin with a number.
fn are_headings(cells: [Text]) -> Bool {
  not cells[0].bytes.any(byte => byte.is_digit())
    and not cells.any(cell => begins_with_number(cell))
}

fn begins_with_number(cell: Str) -> Bool {
  cell.chars.first_where(it => it is not ' ' | '+' | '-' | '−')?.is_digit() == true
}

// Nothing is converted, so figures in the other unit would give the wrong warmth with no warning.
fn check_unit(cells: [Text], unit: Unit) {
  for cell in cells {
    for other in Unit.all {
      if other != unit and names_unit(cell.lower_ascii(), other) {
        fail mistake("“{cell.trim()}” is in {other.title}, but this board uses {unit.title}.")
      }
    }
  }
}

fn names_unit(lowercase: Str, unit: Unit) -> Bool {
  marks: [Str] = match unit {
    :celsius => ["°c", "(c)", "celsius"]
    :fahrenheit => ["°f", "(f)", "fahrenheit"]
  }

  marks.any(mark => lowercase.contains(mark))
}

fn read_row(cells: [Text]) -> (Date, Reading)? {
  [date, first, second] = cells else return none
  (one, other) = (try read_degrees(first), try read_degrees(second))
  (try Date.parse(date.trim()), Reading { low: min(one, other), high: max(one, other) })
}

// A file whose cells are split by semicolons or tabs may have decimal commas.
fn read_degrees(cell: Str) -> Degrees? {
  Degrees.of(try Tenths.read(cell.trim().replace(",", ".")))
}

pub fn mistake(message: Str) -> calls.CallError { calls.invalid(message, field: "text") }
