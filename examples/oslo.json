{
  "mosque": "Fjord Street Mosque",
  "year": 2028,
  "place": { "latitude": 59.9139, "longitude": 10.7522 },
  "utc_offset": "+01:00",
  "clock_changes": [
    { "date": "2028-03-26", "at": "02:00", "utc_offset": "+02:00" },
    { "date": "2028-10-29", "at": "03:00", "utc_offset": "+01:00" }
  ],

  "horizon_angle": 0.833,
  "dawn": {
    "angle": 18,
    "fallback": { "applies": "when_twilight_never_ends", "use": { "rule": "last_true_night" } }
  },
  "shadow_ratio": 1,
  "nightfall": { "rule": "after_sunset", "minutes": 80, "ramadan_minutes": 100 },
  "isha_ends": "dawn",
  "rounding": "nearest",

  "ramadan": {
    "dates": [{ "first_fast": "2028-01-28", "last_fast": "2028-02-25" }],
    "isha_nights": "before_each_fast",
    "suhoor_margin": 1
  },

  "fajr": {
    "delay": 0,
    "margin": 30,
    "gathering": { "rule": "steady", "min_wait": 15, "max_wait": 60, "round_to": 15 }
  },
  "dhuhr": {
    "delay": 2,
    "margin": 15,
    "gathering": { "rule": "steady", "min_wait": 5, "max_wait": 45, "round_to": 5 }
  },
  "asr": {
    "delay": 0,
    "margin": 30,
    "gathering": { "rule": "steady", "min_wait": 5, "max_wait": 45, "round_to": 5 }
  },
  "maghrib": { "delay": 1, "margin": 20, "gathering": { "rule": "fixed_wait", "wait": 5 } },
  "isha": {
    "delay": 0,
    "margin": 20,
    "gathering": { "rule": "steady", "min_wait": 5, "max_wait": 60, "round_to": 15 }
  },
  "allow_short_runs": ["fajr"],
  "notice_days": 10
}
