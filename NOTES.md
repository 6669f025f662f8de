# Notes

## Open questions
None.

## Rules that must always hold
1. We never gather before the prayer has begun, and always have the committee's margin left before
   its period ends.
2. A steady gathering is at a round time, within the waits that the committee permits.
3. A steady time lasts a week or more, unless the committee allows less, and changes as seldom as it
   can while keeping rule 10. Dhuhr's week includes the Friday on which Jumu'ah takes its place.
4. The sheets, the display board and the notices agree to the minute, and on every sitting.
5. A time that comes from the fallback rule is marked wherever it appears.
6. Every convention is the committee's. If one is missing or can't be met, we're told, and nothing
   is published.
7. No steady time or sitting changes without a notice.
8. With `friday`, every Friday has all its sittings, and shows no gathering for Dhuhr. Each sermon
   starts after Dhuhr begins and after the previous sitting's prayer, and each prayer leaves Dhuhr's
   margin.
9. Adding `friday` moves no other time.
10. With `change_day`, one steady time gives way to another only on that weekday, going by the row's
    date, or else in a week that no one time suits, and then we're told. If the day has Jumu'ah,
    Dhuhr's new time is first shown on the Saturday.
11. Adding `change_day` moves no prayer's beginning, no fixed wait's gathering and no sitting.
12. Publishing again never changes a gathering or sitting without telling us. This has one limit: if
    a kill, a power cut or a failing disk cuts `publish` off just after it replaces the folder, the
    changes go unlisted, and publishing again finds none. README.md warns us to compare the sheets.
13. Publishing never removes or overwrites the conventions that it's reading.
14. We're told that wider waits wouldn't prevent a short run only if no wider waits would.

## Other rules
- Fajr's period ends at sunrise, Dhuhr's at Asr's shadow, Asr's at sunset and Maghrib's at
  nightfall. A prayer's delay doesn't lengthen the period before it.
- Isha's period never runs past the next dawn, whatever `isha_ends` says.
- Waits count from the published beginning. Margins count back from the period's exact end, and
  both are at least a minute.
- Whole weeks come before fewest changes, where one more change avoids a run of under a week.
- Any prayer may have a fixed wait. Such a gathering moves daily and isn't round.
- Of schedules that are equally steady, the one with the earliest gatherings is chosen.
- Without `change_day`, a time may change on any day of the week. Each prayer's changes are planned
  separately.
- In a week that one time suits, `change_day` holds even when the clocks change, when Ramadan has
  steady waits of its own, and for a prayer in `allow_short_runs`. If a fixed wait starts and stops
  within one week, the steady days on each side of it are judged separately.
- A refusal's advice is about all of that prayer's short runs together. If it says that wider waits
  wouldn't prevent that, they may still prevent some of those that it lists.
- A time that starts on 1 January or after a fixed wait needn't start on `change_day`. If it then
  has to change within a week, that's a short run like any other.
- With `friday`, Dhuhr is planned as if it gathered every day. So a short run or a refusal counts
  its Fridays, even for a run that's just one Friday and so is on no sheet. A change off
  `change_day` is listed for the date that it's planned, even if that has Jumu'ah.
- Each year is planned alone, so its first and last runs must last a week too, and the notice for
  1 January gives every gathering. If that day has Jumu'ah, Dhuhr's comes on 2 January.
- A place that has a day with no sunrise or sunset is refused.
- `nearest` rounding applies to a fast too. With no `suhoor_margin` it can end suhoor up to 30 seconds
  after dawn, and with no delay it can begin Maghrib as long before sunset.
- Jumu'ah's first sermon changes as seldom as it can over the year, and of equally steady plans the
  earliest on average is chosen. A time that's kept for one Friday isn't a short run.
- If the clocks change during Jumu'ah, `spacing` and `sermon` are real minutes, and no sermon or
  prayer is at a clock time that happens twice.
- A Friday with no room for all its sittings refuses the year, unless something else does first. The
  message names the first such date.
- Jumu'ah has a notice on the year's first Friday, and whenever its sittings differ on the clocks
  from the last Friday's. A day with Jumu'ah has no line for Dhuhr, so Saturday's Dhuhr is compared
  with Thursday's.
- Nobody is called to gather at a clock time that happens twice, on the night that clocks go back.
- A gathering is marked on the days when its prayer's beginning is, and suhoor when Fajr's is.
  In a message, a short run is marked if any of its days is, and a period's end if it's worked out
  from a fallback.
- A fixed wait's daily drift gets no notice. Clock changes, Ramadan's first fast, a change in the
  minutes from sunset to Isha, and the start and end of a fallback do. Where a notice gives a
  prayer's beginning and that prayer has a fixed wait, it gives the gathering too, once.
- Ramadan has 29 or 30 fasts. A file with no Ramadan, or with dates from another year, is refused.
  So is one with more than 328 days in a row without a fast, since it has left a Ramadan out. One
  that leaves out just a few fasts at the year's start or end can't be told from a late sighting.
- `round_to` has to divide an hour.
- `month` and `upcoming` work the whole year out again from the conventions, so after editing those,
  publish again. `upcoming` refuses a date whose notice period is wholly outside the year.
- The earlier edition's times are those in its board.json. They can't be read if that's missing from
  a folder with other files, lacks a day or a gathering, or contradicts itself. An empty folder is
  no edition.
- `publish` explains each prayer's `*` once: by the new edition's rule, or by the earlier one's if
  only old times have the mark.
- A hard link to the conventions in the year's folder counts as the conventions. A copy doesn't.
