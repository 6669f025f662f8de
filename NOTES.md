# Notes

## Open questions
- **What if the waits can't hold a time for a week?** The spec promises a week, and also keeps to
  the committee's waits. For now the year is refused, with the dates, unless the committee lists
  that prayer in `allow_short_runs`.
- **Which comes first, whole weeks or fewest changes?** Now and then one more change avoids a run of
  under a week. For now whole weeks come first.
- **Must every gathering be steady?** Most mosques gather for Maghrib a few minutes after sunset, so
  the committee may give any prayer a fixed wait. Such a gathering moves daily and isn't round.
- **Friday prayer** isn't in the spec. Fridays show Dhuhr like any other day.
- **Days with no sunrise or sunset** aren't covered by a rule for twilight, so such a place is
  refused.

## Rules that must always hold
1. We never gather before the prayer has begun, and always have the committee's margin left before
   its period ends.
2. A steady gathering is at a round time, within the waits that the committee permits.
3. A steady time lasts a week or more, unless the committee allows less, and changes as seldom as it
   can.
4. The sheets, the display board and the notices agree to the minute.
5. A time that comes from the fallback rule is marked wherever it appears.
6. Every convention is the committee's. If one is missing or can't be met, we're told, and nothing
   is published.
7. No steady time changes without a notice.
