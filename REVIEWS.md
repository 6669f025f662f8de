# Reviews

## January 2027, after `change_day` (c58f855)
**No bug was found.**

Tried on the built program:
- 1,000 random committees, from 62° south to 63° north, against a separate model of the sun, the
  fallback rules and the planner. 498 were published, 392 of them with `change_day`. Their
  beginnings, marks, margins and plans matched, and the sheets, pages, board and notices agreed. The
  model also bore out all 443 refusals for `change_day` and all 10 for short runs. It didn't judge
  the other 49 refusals, whether Dhuhr's plan is the best with `friday`, a twilight that only just
  ends, or `last_true_night`, which was read by hand for Oslo and Punta Arenas.
- Wrong, doubled and cut-off settings and files, odd names, the poles, Isha after midnight, two
  Ramadans in a year, and `upcoming` at each end of the year. The widest file took 0.5 s.
- Publishing through links, into the year's own folder, eight times at once, and 200 times with a
  kill at varying moments. No folder was left mixed or incomplete.

### For the owner to decide
Each of these is as NOTES.md says, but could hurt a user. Gaps that the owner has already settled
are left out. Each input is examples/manchester.json, with the changes that are given.

1. **The committee can't have the Friday that it asked for.** With `"change_day": "friday"`, the
   year is refused for Fajr on 26 to 28 March, over the clock change. This is NOTES.md's open
   question. **The start of a fallback can do the same,** so allowing a change when the clocks do
   wouldn't settle it all. Give dawn a `night_fraction` of 7 `when_twilight_never_ends`, and Fajr
   waits of 10 to 75. Even `"sunday"` is then refused, for Fajr on 9 to 14 May. Should a time be
   allowed to change on such a day too?
2. **A fixed wait's gathering can jump by hours, and no notice gives its new time.** With that same
   fallback, and a fixed wait of 15 for Fajr, it gathers at 01:48 on 13 May and at 04:16* on 14 May.
   The notice says only "Fajr begins by the fallback rule, at 04:01* on this day", and explains the
   mark. Should it give the gathering too?
3. **A Dhuhr that's never held can have the year refused.** Add `friday` (README.md's, with a
   `spacing` of 30) and `"change_day": "friday"`. Move the clock changes to Saturday 27 March and
   30 October, set Dhuhr's `max_wait` to 60, add an hour to the other prayers', and set Asr's margin
   to 15. It's refused because no one time for Dhuhr suits 26 and 27 March, though the 26th has
   Jumu'ah, and a new time would first be shown on the 27th anyway. The owner has settled that a
   short run counts its Fridays. Should this refusal count them too?
4. **The last fasts of a Ramadan can be left out with no warning.** For 2033, list only the Ramadan
   of 23 November to 22 December, and not the one that ends on 2 January. It's accepted, and 1 and
   2 January have no suhoor, and Fajr at 06:45 in place of 06:30. Should a gap that long (326 days)
   get a warning?
