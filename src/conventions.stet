// The committee's choices, as its file gives them. No field has a default, so that a convention
// that's left out is refused and never guessed.
import json { Json }
import scan
import time
import ./clocks { Clocks, Offset }
import ./sun
import ./twilight { Depression, Minutes, Twilight }

pub table Prayer | title: Str {
  fajr           | "Fajr"
  dhuhr          | "Dhuhr"
  asr            | "Asr"
  maghrib        | "Maghrib"
  isha           | "Isha"
}

// Each has the number that `Date.weekday` gives it.
pub table Weekday | number: Int {
  monday          | 1
  tuesday         | 2
  wednesday       | 3
  thursday        | 4
  friday          | 5
  saturday        | 6
  sunday          | 7
}

pub data Conventions {
  mosque: Name,
  year: Year,
  place: sun.Place,
  utc_offset: Offset,  // Until the first clock change.
  clock_changes: List<ClockChange>,
  horizon_angle: Depression,
  dawn: Twilight,
  shadow_ratio: ShadowRatio,
  nightfall: Nightfall,
  isha_ends: IshaEnd,
  rounding: Rounding,
  ramadan: Ramadan,
  fajr: PrayerRules,
  dhuhr: PrayerRules,
  asr: PrayerRules,
  maghrib: PrayerRules,
  isha: PrayerRules,
  friday: Friday?,       // Without it, Fridays have Dhuhr like any other day.
  change_day: Weekday?,  // Without it, a steady time may change on any day.
  allow_short_runs: List<Prayer>,
  notice_days: NoticeDays,
}

pub Conventions is Json

pub type Name = Text
  where not it.is_blank() and not it.char_list().any(c => Int(c) < 32 or 127 <= Int(c) < 160),
    "must be a name on one line"

// The sun's formulas are checked for these years.
pub type Year = Int where 1900 <= it <= 2200
pub type ShadowRatio = F64 where it > 0.0, "must be more than 0"
pub type MinutesOrZero = Int where 0 <= it <= 1440
pub type NoticeDays = Int where 1 <= it <= 366

// `at` is what the clocks show just before they change.
pub data ClockChange { date: time.Date, at: WholeMinute, utc_offset: Offset }
pub type WholeMinute = time.TimeOfDay where it.second == 0 and it.ms == 0, "must be a whole minute"

pub type Nightfall = angle(Twilight) | after_sunset(AfterSunset)
pub data AfterSunset { minutes: Minutes, ramadan_minutes: Minutes }
pub Nightfall is Json { tag = :member("rule") }

// Each half is measured from sunset.
pub type IshaEnd = dawn | half_way_to_dawn | half_way_to_sunrise

// `cautious` rounds a prayer's beginning up, and sunrise and the end of suhoor down.
pub type Rounding = nearest | cautious

pub data Ramadan {
  dates: List<Fast>,  // Some years have parts of two.
  isha_nights: IshaNights,
  suhoor_margin: MinutesOrZero,  // How long before dawn suhoor ends.
}

pub data Fast { first_fast: time.Date, last_fast: time.Date }
  where 28 <= time.days_between(first_fast, last_fast) <= 29, "must have 29 or 30 fasts"

pub type IshaNights = before_each_fast | after_each_fast

pub data PrayerRules {
  delay: MinutesOrZero,  // From the sun's event to the prayer's beginning.
  margin: Minutes,       // From the gathering to the end of the period, at least.
  gathering: Gathering,
  ramadan_gathering: Gathering?,
}

pub type Gathering = steady(Steady) | fixed_wait(FixedWait)
pub Gathering is Json { tag = :member("rule") }

pub data Steady { min_wait: Minutes, max_wait: Minutes, round_to: RoundStep }
  where min_wait <= max_wait, "has a min_wait above its max_wait"

pub type RoundStep = Int
  where 1 <= it <= 60 and 60 % it == 0, "must divide an hour, as 5 or 15 does"

pub data FixedWait { wait: Minutes }

// The rules for Jumu'ah. `earliest`, `latest`, `max_wait` and `round_to` are for the first sermon.
pub data Friday {
  sittings: SittingCount,
  ramadan_sittings: SittingCount,
  earliest: WholeMinute,
  latest: WholeMinute,
  max_wait: Minutes,  // From Dhuhr's beginning.
  round_to: RoundStep,
  spacing: Minutes,  // From the start of one sermon to the start of the next.
  sermon: Minutes,   // From the start of a sermon to its prayer.
}
  where earliest <= latest, "has an earliest that's after its latest",
    spacing % round_to == 0, "has a spacing that isn't a multiple of its round_to",
    spacing > sermon, "has a spacing that doesn't exceed its sermon"

pub type SittingCount = Int where 1 <= it <= 6

pub fn Conventions.rules(self, prayer: Prayer) -> PrayerRules {
  claim result == [@fajr, @dhuhr, @asr, @maghrib, @isha][Int(prayer)]

  match prayer {
    :fajr => @fajr
    :dhuhr => @dhuhr
    :asr => @asr
    :maghrib => @maghrib
    :isha => @isha
  }
}

// `day` is counted from the start of 1970.
pub spec fn Fast.includes(self, day: Int) -> Bool {
  @first_fast.day_number() <= day <= @last_fast.day_number()
}

// Which fast of Ramadan falls on this date, counting from 1.
pub fn Ramadan.fast_on(self, date: time.Date) -> Int? {
  claim (result is not none) == any fast in @dates { fast.includes(date.day_number()) }
  claim if result is some(number) {
    1 <= number <= 30 and any fast in @dates {
      fast.includes(date.day_number())
        and fast.first_fast.day_number() + number - 1 == date.day_number()
    }
  }

  fast = try @dates.first_where(each => each.first_fast <= date <= each.last_fast)
  time.days_between(fast.first_fast, date) + 1
}

// Whether Ramadan's rules are in force for this prayer.
pub fn Ramadan.covers(self, prayer: Prayer, date: time.Date) -> Bool {
  claim if prayer == :isha and @isha_nights == :before_each_fast {
    result == any fast in @dates { fast.includes(date.day_number() + 1) }
  } else {
    result == any fast in @dates { fast.includes(date.day_number()) }
  }

  days_ahead = if prayer == :isha and @isha_nights == :before_each_fast { 1 } else { 0 }
  @dates.any(fast => {
    fast.first_fast.day_number() <= date.day_number() + days_ahead <= fast.last_fast.day_number()
  })
}

// From sunset to nightfall on this date.
pub fn AfterSunset.minutes_on(self, date: time.Date, ramadan: Ramadan) -> Minutes {
  if ramadan.covers(:isha, date) { @ramadan_minutes } else { @minutes }
}

pub fn Conventions.gathering_on(self, prayer: Prayer, date: time.Date) -> Gathering {
  claim result
    == if @ramadan.covers(prayer, date) {
      @rules(prayer).ramadan_gathering else @rules(prayer).gathering
    } else {
      @rules(prayer).gathering
    }

  rules = @rules(prayer)
  if rules.ramadan_gathering is some(special) and @ramadan.covers(prayer, date) {
    special
  } else {
    rules.gathering
  }
}

pub fn Conventions.first_day(self) -> time.Date { time.Date { year: @year, month: 1, day: 1 } }
pub fn Conventions.last_day(self) -> time.Date { time.Date { year: @year, month: 12, day: 31 } }

pub fn Conventions.clocks(self) -> Clocks {
  claim result.first_offset == @utc_offset and result.changes.size == @clock_changes.size

  // Each change comes when the clock that it ends shows the committee's date and time.
  claim every n, given in @clock_changes {
    ended = if n == 0 { @utc_offset } else { @clock_changes[n - 1].utc_offset }
    result.changes[n].offset == given.utc_offset
      and result.changes[n].at + ended.minutes
        == given.date.day_number() * 1440 + given.at.hour * 60 + given.at.minute
  }

  var changes = List<clocks.Change>(), before = @utc_offset
  for change in @clock_changes {
    reading = clocks.midnight(change.date) + change.at.hour * 60 + change.at.minute
    changes.push(clocks.Change { at: reading - before.minutes, offset: change.utc_offset })
    before = change.utc_offset
  }

  Clocks { first_offset: @utc_offset, changes }
}

pub data Invalid { message: Text }

pub fn parse(text: Str) -> Conventions {
  conventions = json.decode_strict<Conventions>(text, accepts_non_finite: false) catch e {
    // The message for a misspelled name has its line already.
    line = if e.offset is some(offset) { "line {scan.position(text, offset).line}: " } else { "" }
    fail Invalid { message: line + "{e}".replace(line, "") }
  }

  conventions.check_clock_changes()
  conventions.check_ramadan()
  conventions.check_twilight("dawn", conventions.dawn)
  if conventions.nightfall is :angle(dusk) { conventions.check_twilight("nightfall", dusk) }
  conventions.check_notice_days()
  conventions.check_change_day(text)
  conventions.check_offset("utc_offset", conventions.utc_offset)
  for index, change in conventions.clock_changes {
    conventions.check_offset("clock_changes[{index}].utc_offset", change.utc_offset)
  }

  conventions
}

fn invalid(path: Str, reason: Str) -> Invalid { Invalid { message: "\"{path}\": {reason}" } }

// Whether any of these days is in the year, or is the day after, when its last night ends. Dates
// that aren't have most likely been left over from last year's file.
fn Conventions.touches(self, first: time.Date, last: time.Date) -> Bool {
  last >= @first_day() and time.days_between(@last_day(), first) <= 1
}

fn Conventions.check_clock_changes(self) {
  changes = @clocks().changes
  for index, change in @clock_changes {
    path = "clock_changes[{index}]"
    if not @touches(change.date, change.date) { fail invalid(path, "isn't in {@year}") }
    if index > 0 and changes[index].at <= changes[index - 1].at {
      fail invalid(path, "must come after the change before it")
    }
  }
}

const most_hours_from_sun = 4

// Clocks that are a whole day out, as they are beside the date line, still agree with the sun.
fn Conventions.check_offset(self, path: Str, offset: Offset) {
  day = F64(clocks.minutes_per_day)
  minutes_per_degree = day / 360.0
  ahead = (F64(offset.minutes) - @place.longitude * minutes_per_degree).floor_mod(day)
  if min(ahead, day - ahead) > F64(most_hours_from_sun * 60) {
    reason = "{offset} is more than {most_hours_from_sun} hours from the sun's time at longitude "
      + "{@place.longitude}. Check the sign of each: west is negative"
    fail invalid(path, reason)
  }
}

// Eleven lunar months are about 325 days, and the moon may be sighted early or late at each end.
const most_days_between_ramadans = 328

fn Conventions.check_ramadan(self) {
  dates = @ramadan.dates
  if dates.is_empty() {
    fail invalid("ramadan.dates", "must give the Ramadan of {@year}")
  }

  for index, fast in dates {
    path = "ramadan.dates[{index}]"
    if not @touches(fast.first_fast, fast.last_fast) { fail invalid(path, "isn't in {@year}") }
    if index > 0 and fast.first_fast <= dates[index - 1].last_fast {
      fail invalid(path, "must come after the Ramadan before it")
    }
  }

  days = @first_day().through(@last_day())
  for gap in days.split_where(day => @ramadan.fast_on(day) is not none) {
    if gap.size > most_days_between_ramadans {
      span = "from {gap[0]} to {gap[gap.size - 1]}"
      fail invalid("ramadan.dates", "must leave out no Ramadan, but has none {span}")
    }
  }
}

fn Conventions.check_twilight(self, path: Str, chosen: Twilight) {
  if chosen.angle <= @horizon_angle { fail invalid("{path}.angle", "must exceed horizon_angle") }

  if chosen.fallback?.use is some(:reference_latitude(reference))
      and reference.latitude * @place.latitude < 0.0 {
    fail invalid("{path}.fallback.use.latitude", "must be on the mosque's side of the equator")
  }
}

// Someone who comes only on Fridays has to see a notice on the Friday before its change.
fn Conventions.check_notice_days(self) {
  if @friday is not none and @notice_days < 7 {
    fail invalid("notice_days", "must be 7 or more when friday is given")
  }
}

// The decoder takes a null for a setting that's left out, but it isn't a weekday's name.
fn Conventions.check_change_day(self, text: Str) {
  file = json.parse(text) catch _ { panic("the text has been decoded") }
  if @change_day is none and file.root().get("change_day") is not none {
    fail invalid("change_day", "must be a weekday, from monday to sunday")
  }
}
