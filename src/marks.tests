test "a fallback rule is described for its own end of the night" {
  expect description(:night_fraction(twilight.NightFraction { parts: 7 }), :morning)
    == "1/7 of the night before sunrise"
  expect description(:fixed_minutes(twilight.FixedMinutes { minutes: 75 }), :evening)
    == "75 minutes after sunset"
}
