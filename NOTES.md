# Notes

## Open questions
- **What if the waits can't hold a time for a week?** The spec promises a week, and also keeps to
  the committee's waits. For now the year is refused, with the dates, unless the committee lists
  that prayer in `allow_short_runs`.
- **Should the few days at either end of a year count as a short run?** In 2030 Ramadan starts on
  6 January, so a prayer with a fixed wait in Ramadan has five steady days first, whatever its
  waits. For now the year is refused, unless that prayer is in `allow_short_runs`. The alternative
  is to let those days pass, as the end of last year's run, which the program can't check.
- **Which comes first, whole weeks or fewest changes?** Now and then one more change avoids a run of
  under a week. For now whole weeks come first.
- **Must every gathering be steady?** Most mosques gather for Maghrib a few minutes after sunset, so
  the committee may give any prayer a fixed wait. Such a gathering moves daily and isn't round.
- **Friday prayer** isn't in the spec. Fridays show Dhuhr like any other day.
- **Days with no sunrise or sunset** aren't covered by a rule for twilight, so such a place is
  refused.
- **Should `nearest` rounding apply to a fast?** With no `suhoor_margin` it can end suhoor up to 30
  seconds after dawn, and with no delay it can begin Maghrib as long before sunset. For now it does,
  since those are the committee's choices. The Oslo example does each on 15 of its 29 fasts. The
  alternative is to round those two cautiously whatever the setting, or to refuse such a file.
- **Should `publish` protect a file that has an output's name?** For now a hand-written
  `notices.txt` in the year's folder is replaced, as an old edition's would be. The alternative is
  to keep a record of what was published, and refuse if a file differs from it.

## Rules that must always hold
1. We never gather before the prayer has begun, and always have the committee's margin left before
   its period ends.
2. A steady gathering is at a round time, within the waits that the committee permits.
3. A steady time lasts a week or more, unless the committee allows less, and changes as seldom as it
   can.
4. The sheets, the display board and the notices agree to the minute.
5. A time that comes from the fallback rule is marked wherever it appears.
6. Every convention is the committee's. If one is missing or can't be met, we're told, and nothing
   is published.
7. No steady time changes without a notice.

## Other rules
- Fajr's period ends at sunrise, Dhuhr's at Asr's shadow, Asr's at sunset and Maghrib's at
  nightfall. A prayer's delay doesn't lengthen the period before it.
- Isha's period never runs past the next dawn, whatever `isha_ends` says.
- Waits count from the published beginning. Margins count back from the period's exact end, and
  both are at least a minute.
- Of schedules that are equally steady, the one with the earliest gatherings is chosen.
- A time may change on any day of the week, and each prayer's changes are planned separately.
- Each year is planned alone, so its first and last runs must last a week too, and the notice for
  1 January gives every gathering.
- Nobody is called to gather at a clock time that happens twice, on the night that clocks go back.
- A gathering is marked on the days when its prayer's beginning is, and suhoor when Fajr's is.
  In a message, a short run is marked if any of its days is, and a period's end if it's worked out
  from a fallback.
- A fixed wait's daily drift gets no notice. Clock changes, Ramadan's first fast, a change in the
  minutes from sunset to Isha, and the start and end of a fallback do.
- Ramadan has 29 or 30 fasts. A file with no Ramadan, or with dates from another year, is refused.
  So is one with more than 328 days in a row without a fast, since it has left a Ramadan out. One
  that leaves out just a few fasts at the year's start or end can't be told from a late sighting.
- `round_to` has to divide an hour.
- `month` and `upcoming` work the whole year out again from the conventions, so after editing those,
  publish again. `upcoming` refuses a date whose notice period is wholly outside the year.
