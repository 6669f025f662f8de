import ./samples { manchester, oslo }

test "the board has a time's text, its instant and its mark" {
  board = json.parse(file(timetable.build(oslo())))
  expect board.at("days").items().count() == 366
  expect board.at("fallback_notes").at("fajr").text().contains("the last night when twilight ended")

  midsummer = board.at("days").item(172)
  expect midsummer.at("date").text() == "2028-06-21"
  expect midsummer.at("prayers").at("fajr").at("begins").json()
    == `{"text":"01:37*","at":"2028-06-21T01:37:00+02:00","is_fallback":true}`
  expect midsummer.at("prayers").at("isha").at("gathering").json()
    == `{"text":"00:15+1","at":"2028-06-22T00:15:00+02:00","is_fallback":false}`
}

test "just the fasts have a Ramadan day and an end of suhoor" {
  days = json.decode<Board>(file(timetable.build(manchester()))).days
  fasts = days.filter(day => day.suhoor_ends is not none)
  expect fasts == days.filter(day => day.ramadan_day is not none)
  expect fasts.size == 30 and "{fasts[0].date}" == "2027-02-08"
  expect fasts[2].ramadan_day == 3 and fasts[2].suhoor_ends?.text == "05:34"
}
