// Conventions for tests to draw, which vary every setting within what a mosque might choose.
import json
import time
import ./clocks { Offset }
import ./conventions { ClockChange, Conventions, Fast, Gathering, Prayer, PrayerRules, Steady }
import ./sun
import ./twilight

pub data Committee {
  year: conventions.Year,
  latitude: Latitude,
  longitude: Longitude,
  zone_error: ZoneError,
  summer_time: SummerTime,
  change_hour: ChangeHour,
  is_on_high_ground: Bool,
  dawn: TwilightChoice,
  has_late_asr: Bool,
  nightfall: NightfallChoice,
  isha_ends: conventions.IshaEnd,
  rounding: conventions.Rounding,
  ramadan_ends: DayOfLunarYear,
  has_thirty_fasts: Bool,
  isha_nights: conventions.IshaNights,
  suhoor_margin: Delay,
  prayers: [PrayerChoice; 5],
  notice_days: conventions.NoticeDays,
}

pub type Latitude = Int where -64 <= it <= 64
pub type Longitude = Int where -180 <= it <= 180
pub type ZoneError = Int where -120 <= it <= 120
pub type ChangeHour = Int where 0 <= it <= 3
pub type Angle = Int where 12 <= it <= 20
pub type Interval = Int where 60 <= it <= 120
pub type Delay = Int where 0 <= it <= 10
pub type Wait = Int where 1 <= it <= 15
pub type Leeway = Int where 0 <= it <= 60

const lunar_year = 354
pub type DayOfLunarYear = Int where 0 <= it < lunar_year

pub table SummerTime | shift: Int {
  hour               | 60
  half_hour          | 30
  not_kept           | 0
}

pub table Step | minutes: conventions.RoundStep {
  five         | 5
  ten          | 10
  quarter      | 15
}

pub data TwilightChoice { angle: Angle, applies: twilight.Applies, rule: RuleChoice }
pub type RuleChoice = seventh | third | by_angle | minutes(Interval) | last_night | latitude_45
pub type NightfallChoice = angle(TwilightChoice) | after_sunset(Interval, Interval)
pub type GatheringChoice = steady(Wait, Leeway, Step) | fixed(Wait)

pub data PrayerChoice {
  delay: Delay,
  margin: Wait,
  usual: GatheringChoice,
  in_ramadan: GatheringChoice?,
}

// Most of these leave room for every sitting, except in a winter that's far from the equator.
pub data FridayChoice {
  sittings: conventions.SittingCount,
  ramadan_sittings: conventions.SittingCount,
  earliest: Leeway,  // From half an hour before winter's average noon.
  latest: Leeway,    // From half an hour after summer's.
  wait: Leeway,
  step: Step,
  sermon: Wait,
  pause: Wait,  // From a prayer to the next sermon, at least.
}

// Near Cape Horn in 2030. The clocks go back in April and forward in October. There are two
// Ramadans, both when twilight never ends, and the second runs into the next year.
pub fn southern() -> Committee {
  quarter_hours: GatheringChoice = :steady(10, 30, :quarter)
  Committee {
    year: 2030,
    latitude: -55,
    longitude: -68,
    zone_error: 32,
    summer_time: :hour,
    change_hour: 0,
    is_on_high_ground: false,
    dawn: TwilightChoice { angle: 18, applies: :when_twilight_never_ends, rule: :latitude_45 },
    has_late_asr: false,
    nightfall: :angle(TwilightChoice { angle: 17, applies: :as_a_limit, rule: :third }),
    isha_ends: :dawn,
    rounding: :cautious,
    ramadan_ends: 33,
    has_thirty_fasts: false,
    isha_nights: :before_each_fast,
    suhoor_margin: 10,
    prayers: [
      PrayerChoice { delay: 1, margin: 15, usual: quarter_hours, in_ramadan: :fixed(15) },
      PrayerChoice { delay: 5, margin: 14, usual: :steady(5, 20, :five), in_ramadan: none },
      PrayerChoice { delay: 2, margin: 13, usual: quarter_hours, in_ramadan: :steady(5, 20, :ten) },
      PrayerChoice { delay: 3, margin: 12, usual: :fixed(5), in_ramadan: :fixed(10) },
      PrayerChoice { delay: 4, margin: 11, usual: :fixed(10), in_ramadan: quarter_hours },
    ],
    notice_days: 14,
  }
}

// The same mosque, in a year that starts and ends in Ramadan, and in one that ends on its eve.
pub fn southern_years() -> List<Conventions> {
  [(2030, 33), (2031, 22), (2030, 39)].map(((year, ramadan_ends)) => {
    Committee { ..southern(), year, ramadan_ends }.conventions()
  })
}

// The same mosque with Jumu'ah, in a year that starts and ends on a Friday, in one that starts on a
// Saturday, and in one whose first and last Fridays are fasts.
pub fn southern_fridays() -> List<Conventions> {
  friday = FridayChoice {
    sittings: 2,
    ramadan_sittings: 6,
    earliest: 20,
    latest: 10,
    wait: 10,
    step: :five,
    sermon: 12,
    pause: 8,
  }

  [(2027, 33), (2028, 39), (2031, 22)].map(((year, ramadan_ends)) => {
    Committee { ..southern(), year, ramadan_ends }.with_friday(friday)
  })
}

// These go through a file, so they're conventions that the command would accept.
pub fn Committee.conventions(self) -> Conventions {
  (utc_offset, clock_changes) = @clock_settings()
  conventions.parse(json.encode(Conventions {
    mosque: "Any Mosque",
    year: @year,
    place: sun.Place { latitude: F64(@latitude), longitude: F64(@longitude) },
    utc_offset,
    clock_changes,
    horizon_angle: if @is_on_high_ground { 1.5 } else { 0.833 },
    dawn: @twilight(@dawn),
    shadow_ratio: if @has_late_asr { 2.0 } else { 1.0 },
    nightfall: match @nightfall {
      :angle(choice) => :angle(@twilight(choice))
      :after_sunset(minutes, ramadan_minutes) =>
        :after_sunset(conventions.AfterSunset { minutes, ramadan_minutes })
    },
    isha_ends: @isha_ends,
    rounding: @rounding,
    ramadan: conventions.Ramadan {
      dates: @ramadans(),
      isha_nights: @isha_nights,
      suhoor_margin: @suhoor_margin,
    },
    fajr: @prayers[0].rules(),
    dhuhr: @prayers[1].rules(),
    asr: @prayers[2].rules(),
    maghrib: @prayers[3].rules(),
    isha: @prayers[4].rules(),
    friday: none,
    change_day: none,
    allow_short_runs: copy Prayer.all[..],
    notice_days: @notice_days,
  }))
}

pub fn Committee.with_friday(self, choice: FridayChoice) -> Conventions {
  noon = 12 * 60 + @zone_error
  step = choice.step.minutes
  friday = conventions.Friday {
    sittings: choice.sittings,
    ramadan_sittings: choice.ramadan_sittings,
    earliest: time_of_day(noon - 30 + choice.earliest),
    latest: time_of_day(noon + @summer_time.shift + 30 + choice.latest),
    max_wait: step + choice.wait * 2,
    round_to: step,
    spacing: (choice.sermon + choice.pause).round_up(step),
    sermon: choice.sermon,
  }

  notice_days = max(@notice_days, 7)
  conventions.parse(json.encode(Conventions { ..@conventions(), friday, notice_days }))
}

fn time_of_day(minutes: Int) -> time.TimeOfDay {
  time.TimeOfDay.from_ms_since_midnight(minutes * 60_000)
}

// The date that's this many days after 1 January.
fn Committee.day(self, days: Int) -> time.Date {
  time.Date { year: @year, month: 1, day: 1 }.plus_days(days) else panic("not a date")
}

// A southern year starts in summer time.
fn Committee.clock_settings(self) -> (Offset, List<ClockChange>) {
  winter = Offset { minutes: @longitude * 4 + @zone_error }
  if @summer_time == :not_kept { return (winter, []) }

  summer = Offset { minutes: winter.minutes + @summer_time.shift }
  (in_january, in_july) = if @latitude < 0 { (summer, winter) } else { (winter, summer) }
  at = time.TimeOfDay.parse("{@change_hour.zero_pad(2)}:00") else panic("not a time")
  changes: List<ClockChange> = [
    ClockChange { date: @day(90), at, utc_offset: in_july },
    ClockChange { date: @day(290), at, utc_offset: in_january },
  ]
  (in_january, changes)
}

// Each Ramadan that has a fast or an evening in the year.
fn Committee.ramadans(self) -> List<Fast> {
  var dates = List<Fast>()
  for last in [@ramadan_ends, @ramadan_ends + lunar_year] {
    first = last - if @has_thirty_fasts { 29 } else { 28 }
    if @day(first - 1).year <= @year {
      dates.push(Fast { first_fast: @day(first), last_fast: @day(last) })
    }
  }

  dates
}

fn Committee.twilight(self, choice: TwilightChoice) -> twilight.Twilight {
  use: twilight.Rule = match choice.rule {
    :seventh => :night_fraction(twilight.NightFraction { parts: 7 })
    :third => :night_fraction(twilight.NightFraction { parts: 3 })
    :by_angle => :angle_fraction
    :minutes(minutes) => :fixed_minutes(twilight.FixedMinutes { minutes })
    :last_night => :last_true_night
    :latitude_45 => :reference_latitude(twilight.ReferenceLatitude {
      latitude: if @latitude < 0 { -45.0 } else { 45.0 },
    })
  }

  twilight.Twilight {
    angle: F64(choice.angle),
    fallback: twilight.Fallback { applies: choice.applies, use },
  }
}

fn PrayerChoice.rules(self) -> PrayerRules {
  PrayerRules {
    delay: @delay,
    margin: @margin,
    gathering: @usual.rule(),
    ramadan_gathering: @in_ramadan.map(choice => choice.rule()),
  }
}

// A steady gathering's waits always take in a round time.
fn GatheringChoice.rule(self) -> Gathering {
  match self {
    :steady(min_wait, leeway, step) => :steady(Steady {
      min_wait,
      max_wait: min_wait + step.minutes - 1 + leeway,
      round_to: step.minutes,
    })
    :fixed(wait) => :fixed_wait(conventions.FixedWait { wait })
  }
}

// The same conventions, with each steady wait this much longer at most. Few times can be kept
// across a clock change unless that's an hour or so.
pub fn with_longer_waits(take chosen: Conventions, extra_wait: Int) -> Conventions {
  for prayer in Prayer.all {
    chosen = with_waits(chosen, prayer, rule => (rule.min_wait, rule.max_wait + extra_wait))
  }

  conventions.parse(json.encode(chosen))
}

// The same conventions, with a new `min_wait` and `max_wait` in each of the prayer's steady rules.
pub fn with_waits(
  take chosen: Conventions,
  prayer: Prayer,
  waits: fn(Steady) -> (Int, Int),
) -> Conventions {
  usual = chosen.rules(prayer)
  rules = PrayerRules {
    ..usual,
    gathering: rule_with_waits(usual.gathering, waits),
    ramadan_gathering: usual.ramadan_gathering.map(rule => rule_with_waits(rule, waits)),
  }

  match prayer {
    :fajr => chosen.fajr = rules
    :dhuhr => chosen.dhuhr = rules
    :asr => chosen.asr = rules
    :maghrib => chosen.maghrib = rules
    :isha => chosen.isha = rules
  }

  chosen
}

fn rule_with_waits(rule: Gathering, waits: fn(Steady) -> (Int, Int)) -> Gathering {
  :steady(usual) = rule else return rule
  (min_wait, max_wait) = waits(usual)
  :steady(Steady { ..usual, min_wait, max_wait })
}
