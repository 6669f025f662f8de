import ./samples { british, date }

fn minute(timestamp: Str) -> Minute {
  (time.parse(timestamp) else panic("not a timestamp")).seconds().floor_div(60)
}

fn shown(row: Str, timestamp: Str) -> Text {
  "{british().time_on(date(row), minute(timestamp), is_fallback: false)}"
}

test shown {
  "2027-03-28", "2027-03-28T00:59:00Z" => "00:59"
  "2027-03-28", "2027-03-28T01:00:00Z" => "02:00"
  "2027-10-31", "2027-10-31T00:59:00Z" => "01:59"
  "2027-10-31", "2027-10-31T01:00:00Z" => "01:00"
  "2027-06-21", "2027-06-21T23:15:00Z" => "00:15+1"
  "2027-06-21", "2027-06-20T22:50:00Z" => "23:50-1"
}

test "just the hour that happens twice is ambiguous" {
  wall = british()
  back = minute("2027-10-31T01:00:00Z")
  forward = minute("2027-03-28T01:00:00Z")
  for distance in -200..200 {
    expect wall.is_ambiguous(back + distance) == (-60 <= distance < 60)
    expect not wall.is_ambiguous(forward + distance)
  }
}

test "an offset reads back" (offset: Offset) { expect Offset.read("{offset}") == offset }

test "an offset needs a sign, hours and minutes" {
  expect Offset.read("-03:30") == Offset { minutes: -210 }
  expect Offset.read(each("", "01:00", "+1:00", "+24:00", "+01:60", "+01:00:30", "001:00")) is none
}

type NearbyMinutes = Int where -3000 <= it <= 3000

test "a timestamp names the instant" (offset: Offset, distance: NearbyMinutes) {
  row = date(each("1900-01-01", "2027-12-31"))
  instant = midnight(row) + distance
  clocks = Clocks { first_offset: offset, changes: [] }
  expect minute(clocks.clock_on(row, instant).timestamp(row)) == instant
}

test "the date turns at the mosque's midnight" {
  late = Moment.from_seconds(minute("2027-06-21T23:00:00Z") * 60)
  expect british().date_at(late) == date("2027-06-22")
  expect british().date_at(late - 1s) == date("2027-06-21")
}
