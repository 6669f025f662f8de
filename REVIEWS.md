# Reviews

## January 2027, after `change_day` (c58f855)
**No bug was found.**

Tried on the built program:
- 1,000 random committees, from 62° south to 63° north, against a separate model of the sun, the
  fallback rules and the planner. 498 were published, 392 of them with `change_day`. Their
  beginnings, marks, margins and plans matched, and the sheets, pages, board and notices agreed. The
  model also bore out all 443 refusals for `change_day` and all 10 for short runs. It didn't judge
  the other 49 refusals, whether Dhuhr's plan is the best with `friday`, a twilight that only just
  ends, or `last_true_night`, which was read by hand for Oslo and Punta Arenas.
- Wrong, doubled and cut-off settings and files, odd names, the poles, Isha after midnight, two
  Ramadans in a year, and `upcoming` at each end of the year. The widest file took 0.5 s.
- Publishing through links, into the year's own folder, eight times at once, and 200 times with a
  kill at varying moments. No folder was left mixed or incomplete.

### For the owner to decide
Each of these is as NOTES.md says, but could hurt a user. Gaps that the owner has already settled
are left out. Each input is examples/manchester.json, with the changes that are given.

1. **The committee can't have the Friday that it asked for.** With `"change_day": "friday"`, the
   year is refused for Fajr on 26 to 28 March, over the clock change. This is NOTES.md's open
   question. **The start of a fallback can do the same,** so allowing a change when the clocks do
   wouldn't settle it all. Give dawn a `night_fraction` of 7 `when_twilight_never_ends`, and Fajr
   waits of 10 to 75. Even `"sunday"` is then refused, for Fajr on 9 to 14 May. Should a time be
   allowed to change on such a day too?
2. **A fixed wait's gathering can jump by hours, and no notice gives its new time.** With that same
   fallback, and a fixed wait of 15 for Fajr, it gathers at 01:48 on 13 May and at 04:16* on 14 May.
   The notice says only "Fajr begins by the fallback rule, at 04:01* on this day", and explains the
   mark. Should it give the gathering too?
3. **A Dhuhr that's never held can have the year refused.** Add `friday` (README.md's, with a
   `spacing` of 30) and `"change_day": "friday"`. Move the clock changes to Saturday 27 March and
   30 October, set Dhuhr's `max_wait` to 60, add an hour to the other prayers', and set Asr's margin
   to 15. It's refused because no one time for Dhuhr suits 26 and 27 March, though the 26th has
   Jumu'ah, and a new time would first be shown on the 27th anyway. The owner has settled that a
   short run counts its Fridays. Should this refusal count them too?
4. **The last fasts of a Ramadan can be left out with no warning.** For 2033, list only the Ramadan
   of 23 November to 22 December, and not the one that ends on 2 January. It's accepted, and 1 and
   2 January have no suhoor, and Fajr at 06:45 in place of 06:30. Should a gap that long (326 days)
   get a warning?

## January 2027, a second look at the same code (ebddade)
**No bug was found.** This looked where the review above didn't.

Tried on the built program:
- 2,000 random committees, up to 65.9° from the equator, with the clocks of real time zones. Those
  include changes at midnight, by half an hour and for Ramadan, and places beside the date line. A
  model with its own planner, and a copy of the sun's formulas, bore out all 818 refusals, with
  their advice on wider waits. It matched the sheets' rows, the board, and the notices of gatherings
  and sittings in the 1,182 that were published. Of those, 666 had `friday`, where it also judged
  Dhuhr's and Jumu'ah's plans, and 50 had a dawn by `last_true_night`.
- The sun's formulas against finer ones (VSOP87's main terms), at seven latitudes for a year. Noon,
  sunrise and sunset were within 3 seconds. For a twilight that only just ends, see 2 below.
- `upcoming` on every day of Oslo's year against notices.txt, and with no `--on` in a place whose
  date wasn't UTC's.
- About 65 odd spellings of rules, times, offsets and numbers. A file with a byte order mark, with
  CRLF, in UTF-16, from a pipe, and kept in the year's folder. A write that fails part way, and a
  full standard output.
- Correcting Ramadan's dates by a day, and publishing again. See 1 below.

Not tried: whether a page fits on A4, since there was no browser. No test shows that either.

### For the owner to decide
1. **Correcting Ramadan after the moon is sighted can move a steady time with no notice.** Each
   `publish` plans the whole year afresh, past days included, and its notices compare the new plan
   only with itself. Publish examples/oslo.json. Isha is at 17:45 from 16 January, and the notice
   that's posted on the 17th says 18:45 from the 27th. On the 26th, move Ramadan a day earlier, to
   27 January to 24 February, and publish again. Isha is now at 18:15 on both nights, so whoever
   goes by that notice is half an hour late. `upcoming --on 2028-01-26` has no line for that
   change, since the new plan made it on the 23rd, and `publish` doesn't say that anything moved.
   Ending Manchester's Ramadan on 8 March likewise moves Fajr on 19 days. Each edition keeps rule 7
   by itself, so this isn't counted as a bug, but a committee may make such a correction in any
   year. Should `publish` list the times that differ from the edition that it replaces, or keep
   those that have been announced?
2. **With `last_true_night`, a tiny error in the sun can move Fajr by over 20 minutes for a whole
   summer.** README.md gives this gap only for the nights when twilight only just ends, but this
   rule repeats such a night's time. Take examples/oslo.json to London (51.5074, -0.1278) in 2060,
   at `+00:00` with no clock changes, and Ramadan from 4 February to 3 March. Fajr begins at 00:21*
   from 22 May to 20 July. The finer formulas find one more true night, and give 23:58-1. It's rare:
   of 1,450 summers in ten cities, two differed by over 20 minutes, one by 2, and the rest by under
   1. Moving the mosque 110 m north makes the two agree, so the rule itself is that delicate. Should
   README.md warn a committee that chooses it?
