# Notes

## Rules that must always hold
1. We never gather before the prayer has begun, and always have the committee's margin left before
   its period ends.
2. A steady gathering is at a round time, within the waits that the committee permits. It lasts a
   week or more, unless the committee allows less, and changes as seldom as it can while keeping to
   any `change_day`. Dhuhr's week includes the Friday on which Jumu'ah takes its place.
3. The sheets, the display board and the notices agree to the minute, and on every sitting.
4. A time that comes from the fallback rule is marked wherever it appears.
5. Every convention is the committee's. If one is missing or can't be met, we're told, and nothing
   is published.
6. No steady time or sitting changes without a notice.
7. With `friday`, every Friday has all its sittings, and shows no gathering for Dhuhr. Each sermon
   starts after Dhuhr begins and after the previous sitting's prayer, and each prayer leaves Dhuhr's
   margin. Adding `friday` moves no other time.
8. With `change_day`, one steady time gives way to another only on that weekday, going by the row's
   date, or else in a week that no one time suits, and then we're told. If the day has Jumu'ah,
   Dhuhr's new time is first shown on the Saturday. Adding `change_day` moves no prayer's beginning,
   no fixed wait's gathering and no sitting.
9. Publishing again never changes a gathering or sitting without telling us. This has one limit: if
   a kill, a power cut or a failing disk cuts `publish` off just after it replaces the folder, the
   changes go unlisted, and publishing again finds none. README.md warns us to compare the sheets.
10. Publishing never removes or overwrites the conventions that it's reading.
11. We're told that wider waits wouldn't prevent a short run only if no wider waits would.

## Other rules
- **Periods.** A prayer's delay doesn't lengthen the period before it. A place that has a day with
  no sunrise or sunset is refused.
- **Waits and margins.** Waits count from the published beginning. Margins count back from the
  period's exact end, and both are at least a minute.
- **Plans.** Each prayer and each year is planned alone, so a year's first and last runs must last a
  week too. So must a run that starts after a fixed wait, even off `change_day`.
- **`change_day`.** In a week that one time suits, it holds even when the clocks change, when
  Ramadan has steady waits of its own, and for a prayer in `allow_short_runs`. If a fixed wait
  starts and stops within one week, the steady days on each side of it are judged separately.
- **Advice.** It's about all of a prayer's short runs together. If it says that wider waits wouldn't
  prevent that, they may still prevent some of those that are listed.
- **Jumu'ah.** Of equally steady plans, the earliest on average is chosen, and a time that's kept
  for one Friday isn't a short run. If the clocks change during it, `spacing` and `sermon` are real
  minutes, and no sermon or prayer is at a clock time that happens twice. The first Friday with no
  room for all its sittings is named, and refuses the year, unless something else does first.
- **Dhuhr with `friday`.** It's planned as if it gathered every day. So a short run or a refusal
  counts its Fridays, even for a run that's just one Friday and so is on no sheet. A change off
  `change_day` is listed for the date that it's planned, even if that has Jumu'ah.
- **Marks.** A gathering is marked when its prayer's beginning is, and suhoor when Fajr's is. In a
  message, a short run is marked if any of its days is, and a period's end if it's worked out from a
  fallback. `publish` explains each prayer's `*` once: by the new edition's rule, or by the earlier
  one's if only old times have the mark.
- **Notices of gatherings.** The notice for 1 January gives every gathering. A day with Jumu'ah has
  no line for Dhuhr, so Saturday's is compared with Thursday's, or is the year's first. Sittings are
  compared on the clocks with the last Friday's. A fixed wait's daily drift gets no notice.
- **Other notices.** Clock changes, Ramadan's first fast, a change in the minutes from sunset to
  Isha, and the start and end of a fallback each get one. Where a notice gives a prayer's beginning
  and that prayer has a fixed wait, it gives the gathering too, once.
- **Ramadan.** It has 29 or 30 fasts. A file is refused if it has no Ramadan, dates from another
  year, or more than 328 days in a row without a fast.
- **`month` and `upcoming`.** They work the whole year out again from the conventions, so after
  editing those, publish again. `upcoming` refuses a date whose notice period is wholly outside the
  year.
- **The year's folder.** The earlier edition's times are those in its board.json. They can't be read
  if that's missing from a folder with other files, lacks a day or a gathering, or contradicts
  itself. An empty folder is no edition. A hard link there to the conventions counts as the
  conventions, and a copy doesn't.
