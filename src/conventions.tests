import ./samples {
  date, friday_setting, manchester, manchester_file, manchester_file_with, oslo_file,
  with_change_day,
}
import ./wording

// Why the file is refused, or else "accepted".
fn complaint(file: Str) -> Text {
  _ = parse(file) catch e { return e.message }
  "accepted"
}

fn replacing(before: Str, after: Str) -> Text { manchester_file.replace(before, after) }

test "clock changes are given by the clock that they end" {
  changes = manchester().clocks().changes
  expect changes.map(change => time.format(Moment.from_seconds(change.at * 60)))
    == ["2027-03-28T01:00:00.000Z", "2027-10-31T01:00:00.000Z"]
}

test "no convention can be left out" {
  (line, name) = each(
    (`"horizon_angle": 0.833,`, "horizon_angle"),
    (`"shadow_ratio": 2,`, "shadow_ratio"),
    (`"angle": 18,`, "dawn.angle"),
    (`"applies": "as_a_limit", `, "dawn.fallback.applies"),
    (`"isha_ends": "half_way_to_sunrise",`, "isha_ends"),
    (`"rounding": "cautious",`, "rounding"),
    (`"isha_nights": "before_each_fast",`, "ramadan.isha_nights"),
    (`"utc_offset": "+00:00",`, "utc_offset"),
    (`"delay": 5,`, "dhuhr.delay"),
    (`"margin": 45,`, "asr.margin"),
    (`"allow_short_runs": [],`, "allow_short_runs"),
  )
  expect complaint(replacing(line, "")).ends_with("\"{name}\": is needed")
}

// Each way to leave one member out of a value, at any depth, as its name and the JSON that's left.
fn omissions(node: json.Node) -> List<(Text, Text)> {
  var found = List<(Text, Text)>()
  if node.as_list() is some(items) {
    for item in items {
      for (name, rest) in omissions(item) {
        found.push((name, node.json().replace(item.json(), rest)))
      }
    }
  }

  members = node.as_object() else return found
  var texts = List<Text>()
  for each in members { texts.push("\"{each.name}\":{each.value.json()}") }

  for index, each in node.entries() {
    others = texts[..index] + texts[index + 1..]
    found.push(("{each.name}", object(others)))
    for (name, rest) in omissions(each.value) {
      found.push((name, object(others + ["\"{each.name}\":{rest}"])))
    }
  }

  found
}

fn object(members: [Text]) -> Text { `{` + members.join(",") + `}` }

test "only a fallback, a Ramadan gathering, change_day and the whole of friday may be left out" {
  other_rules = manchester_file
    .replace(`"angle_fraction"`, `"reference_latitude", "latitude": 45`)
    .replace(`"night_fraction", "parts": 6`, `"fixed_minutes", "minutes": 90`)
  fullest = with_change_day(manchester_file_with(friday_setting), `"sunday"`)
  file = json.parse(each("{manchester_file}", "{oslo_file}", other_rules, fullest))
  damaged = omissions(file.root())
  expect damaged.size > 60
  for (name, rest) in damaged {
    if name is "fallback" | "ramadan_gathering" | "change_day" | "friday" {
      expect parse(rest) succeeds
    } else {
      expect complaint(rest).ends_with("{name}\": is needed")
    }
  }
}

test "the list of clock changes is needed even if it's empty" {
  (start, some(rest)) = manchester_file.cut_text(`"clock_changes"`) else panic("it has them")
  (_, some(end)) = rest.cut_text("],") else panic("the list ends")
  expect parse(start + `"clock_changes": [],` + end).clock_changes.is_empty()
  expect parse(start + end) fails Invalid { .. }
}

test "a misspelled name or rule is refused" {
  expect complaint(replacing("ramadan_gathering", "ramadan_gatherings"))
    .starts_with(`line 35: "fajr": ramadan_gatherings isn't allowed here.`)
  expect complaint(replacing(`"angle_fraction"`, `"mecca"`))
    .starts_with(`line 14: "dawn.fallback.use.rule": must be night_fraction, angle_fraction,`)
}

test "a value that makes no sense is refused" {
  expect complaint(replacing("53.4808", "93"))
    == `line 4: "place.latitude": must be from -90 (south) to 90 (north)`
  expect complaint(replacing("Northgate ", `North\n`))
    == `line 2: "mosque": must be a name on one line`
  expect complaint(replacing(`"angle": 15`, `"angle": 0.5`))
    == `"nightfall.angle": must exceed horizon_angle`
  expect complaint(replacing(`"angle_fraction"`, `"reference_latitude", "latitude": -45`))
    == `"dawn.fallback.use.latitude": must be on the mosque's side of the equator`
  expect complaint(replacing(`"max_wait": 50`, `"max_wait": 5`))
    == `line 45: "asr.gathering": has a min_wait above its max_wait`
  expect complaint(replacing(`"round_to": 15`, `"round_to": 25`))
    == `line 34: "fajr.gathering.round_to": must divide an hour, as 5 or 15 does`
  expect complaint(replacing(`"wait": 5`, `"wait": 0`))
    == `line 50: "maghrib.gathering.wait": must be 1 to 1440`
}

test "clock changes are whole minutes, in order, and in the year" {
  expect complaint(replacing(`"+01:00"`, `"1"`)).contains("must be an offset from UTC")
  expect complaint(replacing(`"01:00"`, `"01:00:30"`))
    == `line 7: "clock_changes[0].at": must be a whole minute`
  expect complaint(replacing(`"year": 2027`, `"year": 2028`)) == `"clock_changes[0]": isn't in 2028`
  expect complaint(replacing("2027-10-31", "2027-03-01"))
    == `"clock_changes[1]": must come after the change before it`
}

// Manchester's file at this longitude, with these offsets in turn, in minutes.
fn with_clocks(longitude: sun.Longitude, offsets: [time.Offset; 3]) -> Text {
  var chosen = manchester()
  chosen.place.longitude = longitude
  chosen.utc_offset.minutes = offsets[0]
  for n, edit change in chosen.clock_changes { change.utc_offset.minutes = offsets[n + 1] }
  json.encode(chosen)
}

// The sun crosses one of these in a minute.
type QuarterDegrees = Int where -720 <= it <= 720

test "clocks are accepted just if they put the average noon from 08:00 to 16:00 all year" (
  east: QuarterDegrees,
  offset: time.Offset,
) {
  var offsets: [time.Offset; 3] = [east; 3]
  offsets[each(0..3)] = offset
  message = complaint(with_clocks(F64(east) / 4.0, offsets))

  noon = (12 * 60 - east + offset).floor_mod(24 * 60)
  if 8 * 60 <= noon <= 16 * 60 {
    expect message == "accepted"
  } else {
    expect message.contains("longitude") and message.contains("utc_offset")
  }
}

test "clocks may be exactly four hours from the sun, either way round" {
  (longitude, offset, further) =
    each((15.0, 300, 14.999), (15.0, -180, 15.001), (-165.0, 540, -164.999))
  expect complaint(with_clocks(longitude, [offset; 3])) == "accepted"
  expect complaint(with_clocks(further, [offset; 3])).contains("longitude")
}

test "Kashgar's clocks and Apia's are accepted" {
  expect complaint(with_clocks(75.99, [8 * 60; 3])) == "accepted"
  expect complaint(with_clocks(-171.77, [13 * 60; 3])) == "accepted"
}

test "Ramadan is a month of this year" {
  expect complaint(replacing("2027-03-09", "2027-03-08")) == "accepted"
  expect complaint(replacing("2027-03-09", each("2027-03-07", "2027-03-10")))
    == `line 26: "ramadan.dates[0]": must have 29 or 30 fasts`

  given = `{ "first_fast": "2027-02-08", "last_fast": "2027-03-09" }`
  expect complaint(replacing(given, given.replace("2027", "2026")))
    == `"ramadan.dates[0]": isn't in 2027`
  expect complaint(replacing(given, "")) == `"ramadan.dates": must give the Ramadan of 2027`
  expect complaint(replacing(given, "{given}, {given}"))
    == `"ramadan.dates[1]": must come after the Ramadan before it`
}

// Manchester's file for this year and these Ramadans.
fn with_ramadans(year: Year, dates: [Fast]) -> Text {
  usual = manchester()
  ramadan = Ramadan { ..usual.ramadan, dates }
  json.encode(Conventions { ..usual, year, clock_changes: [], ramadan })
}

test "a year with two Ramadans needs both" {
  january = Fast { first_fast: date("2030-01-06"), last_fast: date("2030-02-03") }
  december = Fast { first_fast: date("2030-12-26"), last_fast: date("2031-01-23") }
  expect complaint(with_ramadans(2030, [january, december])) == "accepted"
  expect complaint(with_ramadans(2030, [january]))
    == `"ramadan.dates": must leave out no Ramadan, but has none from 2030-02-04 to 2030-12-31`
  expect complaint(with_ramadans(2030, [december]))
    == `"ramadan.dates": must leave out no Ramadan, but has none from 2030-01-01 to 2030-12-25`

  // Last year's, left over in the file.
  expect complaint(with_ramadans(2031, [december]))
    == `"ramadan.dates": must leave out no Ramadan, but has none from 2031-01-24 to 2031-12-31`
}

// The Ramadans that have a fast in the year, by the tabular Islamic calendar. The moon is sighted
// `shift` days late in one Islamic year, and as many early in the next.
fn tabular_ramadans(year: Year, shift: Int) -> List<Fast> {
  var dates = List<Fast>()
  for hijri in 1317..=1628 {
    sighting = if hijri % 2 == 0 { shift } else { -shift }
    first = (hijri - 1) * 354 + (11 * hijri + 3) / 30 - 491_912 + sighting
    first_fast = time.Date.from_day_number(first)
    last_fast = time.Date.from_day_number(first + 29)
    if first_fast.year == year or last_fast.year == year {
      dates.push(Fast { first_fast, last_fast })
    }
  }

  dates
}

test "any year's Ramadans are accepted, and none with more than a few fasts in it can be left out" {
  expect tabular_ramadans(2027, 0) == manchester().ramadan.dates

  shift = each(-1, 0, 1)
  for year in 1900..=2200 {
    dates = tabular_ramadans(year, shift)
    expect complaint(with_ramadans(year, dates)) == "accepted"

    for missing in dates {
      fasts = missing.first_fast.through(missing.last_fast).count(day => day.year == year)

      // The rest of the year can't tell a few fasts from a late sighting.
      if fasts < 5 + 2 * shift.abs() { continue }
      expect complaint(with_ramadans(year, dates.filter(fast => fast != missing))) != "accepted"
    }
  }
}

test "Ramadan's Isha is on the nights that the committee says" {
  (isha_nights, first, last) = each(
    (IshaNights.before_each_fast, "2027-02-07", "2027-03-08"),
    (IshaNights.after_each_fast, "2027-02-08", "2027-03-09"),
  )
  ramadan = Ramadan { ..manchester().ramadan, isha_nights }
  year = date("2027-01-01").through(date("2027-12-31"))
  expect year.filter(day => ramadan.covers(:isha, day)) == date(first).through(date(last))

  fasts = date("2027-02-08").through(date("2027-03-09"))
  prayer = each(Prayer.fajr, :dhuhr, :asr, :maghrib)
  expect year.filter(day => ramadan.covers(prayer, day)) == fasts
  expect year.filter(day => ramadan.fast_on(day) is not none) == fasts
  expect ramadan.fast_on(date("2027-03-09")) == 30
}

test "each prayer gets its own settings, and Ramadan's only where it has some" {
  chosen = manchester()
  expect Prayer.all.map(prayer => chosen.rules(prayer))
    == [chosen.fajr, chosen.dhuhr, chosen.asr, chosen.maghrib, chosen.isha]
  expect chosen.gathering_on(:isha, date("2027-02-06")) == chosen.isha.gathering
  expect chosen.gathering_on(:isha, date("2027-02-07")) == chosen.isha.ramadan_gathering
  expect chosen.gathering_on(:asr, date("2027-02-20")) == chosen.asr.gathering
}

// Manchester's file with a Friday setting, on line 60, in which `name` has this value.
fn with_friday_part(name: Str, value: Str) -> Text {
  usual = json.parse(friday_setting)
  setting = friday_setting.replace("\"{name}\": {usual.at(name).json()}", "\"{name}\": {value}")
  manchester_file_with(setting)
}

test "each part of friday has its range" {
  for name in ["sittings", "ramadan_sittings"] {
    for value in ["1", "6"] {
      expect complaint(with_friday_part(name, value)) == "accepted"
    }

    for value in ["0", "7"] {
      expect complaint(with_friday_part(name, value))
        == "line 60: \"friday.{name}\": must be 1 to 6"
    }
  }

  for name in ["max_wait", "spacing", "sermon"] {
    for value in ["0", "1441"] {
      expect complaint(with_friday_part(name, value))
        == "line 60: \"friday.{name}\": must be 1 to 1440"
    }
  }

  for name in ["earliest", "latest"] {
    expect complaint(with_friday_part(name, `"13:00:30"`))
      == "line 60: \"friday.{name}\": must be a whole minute"
    expect complaint(with_friday_part(name, `"24:00"`))
      .starts_with("line 60: \"friday.{name}\": must be")
  }

  for value in ["0", "9", "120"] {
    expect complaint(with_friday_part("round_to", value))
      == `line 60: "friday.round_to": must divide an hour, as 5 or 15 does`
  }
}

test "the parts of friday have to fit together" {
  expect complaint(with_friday_part("earliest", `"13:30"`)) == "accepted"
  expect complaint(with_friday_part("earliest", `"13:31"`))
    == `line 60: "friday": has an earliest that's after its latest`
  expect complaint(with_friday_part("spacing", "40"))
    == `line 60: "friday": has a spacing that isn't a multiple of its round_to`
  expect complaint(with_friday_part("sermon", "44")) == "accepted"
  expect complaint(with_friday_part("sermon", "45"))
    == `line 60: "friday": has a spacing that doesn't exceed its sermon`
}

test "friday needs a week's notice" {
  (week, less) = (`"notice_days": 7`, `"notice_days": 6`)
  expect complaint(replacing(week, less)) == "accepted"
  expect parse(manchester_file_with(friday_setting).replace(week, less)) fails Invalid {
    message: `"notice_days": must be 7 or more when friday is given`,
  }
}

test "change_day is a weekday's full name in lower case" {
  expect manchester().change_day is none
  for day in date("2027-01-01").through(date("2027-01-07")) {
    name = wording.weekday(day).lower_ascii()
    expect parse(with_change_day(manchester_file, "\"{name}\"")).change_day?.number == day.weekday()
  }
}

test "a change_day that isn't a weekday's full name in lower case is refused" {
  value = each(
    `"fri"`,
    `"Friday"`,
    `"friday "`,
    `""`,
    "5",
    "true",
    "null",
    `["friday"]`,
    `{"friday":null}`,
    `{"friday":[]}`,
  )
  expect complaint(with_change_day(manchester_file, value)).contains(`"change_day": must be `)
}

test "a null friday counts as left out" {
  expect parse(manchester_file_with("null")).friday is none
}
