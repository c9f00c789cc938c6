import ./helpers { february }

test "a day is read whatever its separator, and whichever temperature is first" {
  text = each(
    "2027-02-03, 41.5, -3",
    "Date\tLow\tHigh\r\n2027-02-03\t-3\t41.5\r\n\r\n",
    "Date;High;Low\n2027-02-03;41,5;-3",
    "Дата;Макс (2 м);Мин (2 м)\n2027-02-03;41,5;-3",
  )

  readings = read(text, :fahrenheit)
  expect readings.size == 1 and readings.get(february(3)) == Reading { low: -3, high: 41.5 }
}

test "a mistake is named" {
  expect read("2027-02-30, 50, 40", :fahrenheit) fails e and e.message.contains("“2027-02-30,")
  expect read("2027-02-03, 500, 40", :fahrenheit) fails e and e.message.contains("should be like")
  expect read("2027-02-03, 50", :fahrenheit) fails e and e.message.contains("should be like")
  expect read("2027-02-03,50,40\n2027-02-03,51,40", :fahrenheit) fails e
    and e.message == "2027-02-03 is there twice."
  expect read(each("", "Date,High,Low"), :fahrenheit) fails e
    and e.message == "Paste at least one day."
}

test "a first line that has temperatures but no date isn't taken for headings" {
  first = each(",78,55", "yesterday,78,55")
  expect read("{first}\n2027-02-03,50,40", :fahrenheit) fails e
    and e.message.contains("78, 55” should be like")
}

test "only the first line that isn't empty can be headings, and its first cell has no digit" {
  expect read("\nDate,High,Low\n2026-05-01,81,61", :fahrenheit).size == 1

  (text, quoted) = each(
    ("Date,High,Low\n2026-05-01,81,61\nDate,High,Low\n2026-05-02,80,60", "Date, High, Low"),
    (" \nDate,High,Low\n2026-05-01,81,61", "Date, High, Low"),
    ("Date (UTC-6),High,Low\n2026-05-01,81,61", "Date (UTC-6), High, Low"),
  )

  expect read(text, :fahrenheit) fails e
    and e.message == "“{quoted}” should be like “2027-05-14, 78, 55”."
}

test "headings in the other unit are named, even where they wouldn't be taken for headings" {
  headings =
    each("Date (UTC-6),High (°C),Low", " \nDate,High (°C),Low", "Date,High,Low\n,High (°C),")
  expect read("{headings}\n2027-02-03,27,16", :fahrenheit) fails e
    and e.message == "“High (°C)” is in Celsius, but this board uses Fahrenheit."
}

// What's wrong with a generated line. Each still has a temperature that an adviser meant to enter.
type Slip = right | no_date | word_for_date | degree_signs | no_low
data Line { low: i8, spread: u8, slip: Slip }
type Lines = List<Line> where 1 <= it.size <= 4

test "every line that has a temperature is read, or else they're all refused" (lines: Lines) {
  var rows: List<Text> = each([], ["Date,High,Low"], ["time,temperature_2m_max,temperature_2m_min"])
  var wanted = Map<Date, Reading>()
  for index, line in lines {
    (day, low) = (february(index + 1), Int(line.low) / 2)
    high = low + line.spread / 8
    wanted[day] = Reading { low: Tenths.units(10 * low), high: Tenths.units(10 * high) }
    rows.push(match line.slip {
      :right => "{day},{high},{low}"
      :no_date => ",{high},{low}"
      :word_for_date => "Monday,{high},{low}"
      :degree_signs => "today, {high}°, {low}°"
      :no_low => "today,{high}"
    })
  }

  text = rows.join("\n").replace(",", each(",", ";", "\t"))
  if lines.all(line => line.slip is :right) {
    expect read(text, :fahrenheit) == wanted
  } else {
    expect read(text, :fahrenheit) fails e and e.message.contains("should be like")
  }
}

test "no text causes a panic" (text: Text) {
  _ = read(text, :fahrenheit) catch _ { return }
}
