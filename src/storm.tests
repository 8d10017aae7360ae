fn refusal(text: Str) -> Text {
  _ = parse(text, :neutral) catch e { return e.text() }
  "accepted"
}

fn described(text: Str) -> List<Text> {
  parse(text, :unstable).periods.map(period => {
    wind = period.forecast
    "{time_text(period.start)} for {period.days()}: {wind.speed} {wind.from} {wind.stability.name}"
  })
}

test "each wind lasts until the next line's time, and has the usual stability unless it gives one" {
  lines: List<Str> = [
    "\u{feff}# Over a leap day",
    "2028-02-28 06:00 8 250",
    "",
    "  2028-02-28\t18:00  1.45e1 360 very-stable ",
    "2028-03-01 00:00 0 0",
    "2028-03-01 03:00 end",
    "# That's all",
  ]
  expect described(lines.join(each("\n", "\r\n", "\r"))) == [
    "2028-02-28 06:00 for 0.5: 8 250 unstable",
    "2028-02-28 18:00 for 1.25: 14.5 360 very_stable",
    "2028-03-01 00:00 for 0.125: 0 0 unstable",
  ]
}

test "lines in a row with the same wind make one period, however it's written" {
  expect described("""
    2027-01-09 00:00 8 250
    2027-01-09 03:00 8.0 250 unstable
    2027-01-09 06:00 8 250 stable
    2027-01-09 12:00 8 250
    2027-01-10 00:00 end
    """)
    == [
      "2027-01-09 00:00 for 0.25: 8 250 unstable",
      "2027-01-09 06:00 for 0.25: 8 250 stable",
      "2027-01-09 12:00 for 0.5: 8 250 unstable",
    ]
}

test "any real time is read, and written back as it was" (date: time.Date, clock: time.TimeOfDay) {
  (day, minute) = ("{date}", "{clock.hour.zero_pad(2)}:{clock.minute.zero_pad(2)}")
  expect time_text(parse_time(day, minute)) == "{day} {minute}"
}

// Returns why a line is refused, as the third of its file.
fn refusal_of(line: Str) -> Text {
  refusal("# A storm\r2027-01-09 06:00 8 250\r\n{line}\n2030-01-01 00:00 end")
    .trim_prefix("line 3: ")
}

test "a date or a time that isn't real, or isn't written in full, is refused" {
  for date in ["2027-02-29", "2100-02-29", "2027-04-31", "2027-13-01", "2027-2-1", "01/02/2027"] {
    expect refusal_of("{date} 06:00 8 250")
      == "expected a real date such as 2027-01-09, but found {date}"
  }

  for clock in ["24:00", "23:60", "7:00", "07:00:00", "0700", "+7:00", "07:00Z"] {
    expect refusal_of("2027-01-09 {clock} 8 250")
      == "expected a time from 00:00 to 23:59, but found {clock}"
  }
}

test "a wind that the options wouldn't take is refused" {
  for speed in ["-1", "200.1", "nan", "inf", "8m/s", "end"] {
    expect refusal_of("2027-01-09 07:00 {speed} 250")
      == "expected a speed from 0 to 200 m/s, but found {speed}"
  }

  for from in ["-1", "360.1", "nan", "W"] {
    expect refusal_of("2027-01-09 07:00 8 {from}")
      == "expected a direction from 0 to 360 degrees, but found {from}"
  }

  expect refusal_of("2027-01-09 07:00 8 250 Stable")
    == "expected unstable, neutral, stable or very-stable, but found Stable"
  for rest in ["", "8", "END", "8 250 stable air", "8 250 # gusty"] {
    expect refusal_of("2027-01-09 07:00 {rest}")
      == "expected a date and a time, and then end, or a speed, a direction and any stability"
  }
}

test "times have to rise, even with the same wind, and at the end" {
  line = each("2027-01-09 06:00 8 250", "2027-01-08 23:00 9 250", "2027-01-09 06:00 end")
  expect refusal_of(line) == "the time has to be later than 2027-01-09 06:00"
}

test "a storm has at least one wind, and then ends once" {
  expect refusal("# Nothing\n") == "a storm needs at least one wind"
  expect refusal("\n2027-01-09 06:00 end") == "line 2: expected a wind before end"
  expect refusal("2027-01-09 06:00 8 250\n2027-01-09 07:00 8 250")
    == "expected a last line such as 2027-01-10 03:00 end"
  expect refusal_of("2027-01-09 07:00 end") == "line 4: the storm has already ended"
}
