{
  "mosque": "Northgate Central Mosque",
  "year": 2027,
  "place": { "latitude": 53.4808, "longitude": -2.2426 },
  "utc_offset": "+00:00",
  "clock_changes": [
    { "date": "2027-03-28", "at": "01:00", "utc_offset": "+01:00" },
    { "date": "2027-10-31", "at": "02:00", "utc_offset": "+00:00" }
  ],

  "horizon_angle": 0.833,
  "dawn": {
    "angle": 18,
    "fallback": { "applies": "as_a_limit", "use": { "rule": "angle_fraction" } }
  },
  "shadow_ratio": 2,
  "nightfall": {
    "rule": "angle",
    "angle": 15,
    "fallback": { "applies": "as_a_limit", "use": { "rule": "night_fraction", "parts": 6 } }
  },
  "isha_ends": "half_way_to_sunrise",
  "rounding": "cautious",

  "ramadan": {
    "dates": [{ "first_fast": "2027-02-08", "last_fast": "2027-03-09" }],
    "isha_nights": "before_each_fast",
    "suhoor_margin": 5
  },

  "fajr": {
    "delay": 0,
    "margin": 25,
    "gathering": { "rule": "steady", "min_wait": 20, "max_wait": 75, "round_to": 15 },
    "ramadan_gathering": { "rule": "fixed_wait", "wait": 15 }
  },
  "dhuhr": {
    "delay": 5,
    "margin": 30,
    "gathering": { "rule": "steady", "min_wait": 15, "max_wait": 75, "round_to": 15 }
  },
  "asr": {
    "delay": 0,
    "margin": 45,
    "gathering": { "rule": "steady", "min_wait": 10, "max_wait": 50, "round_to": 15 }
  },
  "maghrib": {
    "delay": 3,
    "margin": 30,
    "gathering": { "rule": "fixed_wait", "wait": 5 },
    "ramadan_gathering": { "rule": "fixed_wait", "wait": 10 }
  },
  "isha": {
    "delay": 0,
    "margin": 30,
    "gathering": { "rule": "steady", "min_wait": 10, "max_wait": 60, "round_to": 15 },
    "ramadan_gathering": { "rule": "steady", "min_wait": 20, "max_wait": 75, "round_to": 15 }
  },
  "allow_short_runs": [],
  "notice_days": 7
}
