import ./samples { friday_manchester, manchester, midnight_fridays, oslo }

test "the board has a time's text, its instant and its mark" {
  board = json.parse(file(timetable.build(oslo())))
  expect board.at("days").items().count() == 366
  expect board.at("fallback_notes").at("fajr").text().contains("the last night when twilight ended")

  midsummer = board.at("days").item(172)
  expect midsummer.at("date").text() == "2028-06-21"
  expect midsummer.at("prayers").at("fajr").at("begins").json()
    == `{"text":"01:37*","at":"2028-06-21T01:37:00+02:00","is_fallback":true}`
  expect midsummer.at("prayers").at("isha").at("gathering").json()
    == `{"text":"00:15+1","at":"2028-06-22T00:15:00+02:00","is_fallback":false}`
}

test "just the fasts have a Ramadan day and an end of suhoor" {
  days = json.decode<Board>(file(timetable.build(manchester()))).days
  fasts = days.filter(day => day.suhoor_ends is not none)
  expect fasts == days.filter(day => day.ramadan_day is not none)
  expect fasts.size == 30 and "{fasts[0].date}" == "2027-02-08"
  expect fasts[2].ramadan_day == 3 and fasts[2].suhoor_ends?.text == "05:34"
}

test "a Friday has its sittings, and no gathering for Dhuhr" {
  text = file(timetable.build(friday_manchester()))
  expect text.count(`"jumuah"`) == 53 and text.count(`"gathering"`) == 365 * 5 - 53

  board = json.parse(text)
  friday = board.at("days").item(0)
  expect friday.at("prayers").at("dhuhr").json()
    == `{"begins":{"text":"12:18","at":"2027-01-01T12:18:00+00:00","is_fallback":false}}`
  expect friday.at("jumuah").json()
    == `[{"sermon":{"text":"12:30","at":"2027-01-01T12:30:00+00:00","is_fallback":false},`
      + `"prayer":{"text":"12:45","at":"2027-01-01T12:45:00+00:00","is_fallback":false}},`
      + `{"sermon":{"text":"13:15","at":"2027-01-01T13:15:00+00:00","is_fallback":false},`
      + `"prayer":{"text":"13:30","at":"2027-01-01T13:30:00+00:00","is_fallback":false}}]`
}

test "without the setting, every day has five gatherings and no Jumu'ah" {
  text = file(timetable.build(manchester()))
  expect not text.contains("jumuah") and text.count(`"gathering"`) == 365 * 5
}

test "a board reads back as its timetable's gatherings" {
  chosen = each(oslo(), friday_manchester(), midnight_fridays())
  year = timetable.build(chosen)
  expect read_edition(file(year), chosen.year)
    == Edition { rows: editions.rows(year), legend: marks.legend(chosen) }
  expect read_edition(file(year), chosen.year + 1) is none
}

test "a board that leaves a gathering in doubt can't be read" {
  text = file(timetable.build(friday_manchester()))
  (before, after) = each(
    (`"date":"2027-06-02"`, `"date":"2027-06-01"`),
    (`"gathering"`, `"meeting"`),
    (`"jumuah"`, `"friday"`),
    (`"jumuah":[`, `"jumuah":[],"other":[`),
    (`"asr"`, `"third"`),
    (`"text":"12:45"`, `"text":"12:50"`),
    ("T12:45:00+00:00", ""),
    (`"fajr":"* Fajr`, `"asr":"* Fajr`),
  )
  expect read_edition(text.replace(before, after), 2027) is none
  expect read_edition(text[..text.size / 2], 2027) is none
}
