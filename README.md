# timetable

This command makes a mosque's prayer timetable for a year. The committee writes its conventions in
one file. The command works out when each prayer begins, and finds round times for the congregation
to gather, which hold for a week or more and change as seldom as they can. It writes monthly sheets,
a file for a display board, and notices of the changes.

## Making a timetable
Build the command, and publish the year of an example mosque:

    stet release -o out/timetable
    out/timetable publish examples/manchester.json out/times

It prints `Published Northgate Central Mosque's timetable in out/times/2027`, and that folder then
has these files:

| File | What it is |
|-|-|
| `2027-01.html`, `2027-01.txt`, … | Each month's sheet, as a page to print and as plain text. |
| `board.json` | Every day's times for a display board. Each has its `text`, its timestamp `at`, and `is_fallback`. |
| `notices.txt` | Every change in the year, with the date to post it. |

To see one sheet, run `out/timetable month examples/manchester.json 4`. Here are a few of its rows:

    Northgate Central Mosque
    Prayer times for April 2027

            Fajr                      Dhuhr            Asr              Maghrib           Isha
    Date    Begins  Gathers  Sunrise  Begins  Gathers  Begins  Gathers  Begins   Gathers  Begins  Gathers
    …
    Wed 07  04:20   05:15    06:28    13:17   13:45    17:47   18:15    19:58    20:03    21:40   22:15
    Thu 08  04:17   05:15    06:26    13:16   13:45    17:48   18:15    20:00    20:05    21:42*  22:15*
    Fri 09  04:13   05:15    06:23    13:16   13:45    17:49   18:15    20:02    20:07    21:43*  22:15*
    Sat 10  04:10   04:30    06:21    13:16   13:45    17:51   18:15    20:04    20:09    21:44*  22:15*
    …

    * Isha by the committee's fallback rule: 1/6 of the night after sunset.
    Dawn is at 18°, Asr at a shadow ratio of 2, and nightfall at 15°.

The sheet shows most of the terms that this page uses:
- A prayer's **period** runs from its beginning until sunrise for Fajr, Asr's shadow for Dhuhr,
  sunset for Asr, nightfall for Maghrib, and the committee's choice for Isha. Its **gathering**
  always leaves a **margin** before that end.
- The **wait** is the time from a prayer's beginning to its gathering. Maghrib here has a **fixed
  wait** of 5 minutes, so its gathering moves daily and isn't round.
- The other prayers have **steady times**, which are round, and stay the same while the wait varies
  within the committee's limits. The days that one steady time lasts are a **run**, and a **short
  run** is under a week.
- A **fallback rule** gives dawn or nightfall when twilight never ends, or lasts too long. A `*`
  marks a time that comes from it. You may also see `00:15+1`, which is after midnight, or
  `23:50-1`, which is on the evening before.

`upcoming` prints the notices that should be up today, or on the date that you give. So
`out/timetable upcoming examples/manchester.json --on 2027-03-21` begins:

    Northgate Central Mosque
    Changes from Sunday 21 March 2027 to Sunday 28 March 2027

    From Sunday 28 March 2027
      At 01:00 the clocks go forward 60 minutes.
      Fajr gathers at 05:15 (it was at 05:00).

## The conventions
Start from [examples/manchester.json](examples/manchester.json) or
[examples/oslo.json](examples/oslo.json), whose mosques are made up. There are no defaults. Only
`fallback`, `ramadan_gathering`, `friday` and `change_day` may be left out. Angles are degrees below
the horizon, and waits, delays and margins are minutes.

| Setting | Meaning |
|-|-|
| `mosque`, `year` | The name on each output, and a year from 1900 to 2200. |
| `place` | `latitude` and `longitude`. South and west are negative. |
| `utc_offset`, `clock_changes` | The clocks at the start of the year, and each change. A change's `at` is the time on the old clock. |
| `horizon_angle` | The sun's angle at sunrise and sunset. Most tables use 0.833, and more on high ground. |
| `dawn` | Fajr's `angle`, and its `fallback`. |
| `shadow_ratio` | Asr begins when a shadow has grown by this many times its object's height, usually 1 or 2. |
| `nightfall` | For Isha, `"rule": "angle"` with an `angle` and a `fallback`, or `"rule": "after_sunset"` with `minutes` and `ramadan_minutes`. |
| `isha_ends` | `dawn`, or from sunset `half_way_to_dawn` or `half_way_to_sunrise`. Isha never runs past the next dawn. |
| `rounding` | `nearest`, or `cautious`, which rounds beginnings up, and sunrise and suhoor down. |
| `ramadan.dates` | The `first_fast` and `last_fast` of each Ramadan that touches the year. |
| `ramadan.isha_nights` | Whether Ramadan's Isha is `before_each_fast` or `after_each_fast`. |
| `ramadan.suhoor_margin` | How long before dawn suhoor ends. |
| `fajr` … `isha` | Each has a `delay` from the sun's event to its beginning, a `margin` to leave before its period ends, a `gathering`, and perhaps a `ramadan_gathering`. |
| `friday` | The sittings of [Friday prayer](#friday-prayer). Without it, Fridays show Dhuhr like any other day. |
| `change_day` | The [one weekday](#a-day-for-changes) on which steady times change, from `monday` to `sunday`. Without it, they change on any day. |
| `allow_short_runs` | The prayers whose time may last less than a week, where the waits leave no other way. `publish` lists each such run. |
| `notice_days` | How many days ahead a change is posted. With `friday`, it must be 7 or more. |

For any prayer, a gathering's `rule` is either `steady`, with a `min_wait`, a `max_wait` and a
`round_to` that divides an hour, or `fixed_wait`, with a `wait`.

A fallback `applies` either `when_twilight_never_ends`, or `as_a_limit`, which also shortens any
twilight that's longer than the rule's. Its `use` has one of these rules. A night runs from sunset
to sunrise.

| `rule` | Twilight lasts |
|-|-|
| `night_fraction` | One of the night's `parts`, such as 7, or 2 for the middle of the night. |
| `angle_fraction` | A sixtieth of the night for each degree of the angle. |
| `fixed_minutes` | The given `minutes`. |
| `last_true_night` | Until its time on the last night when it really ended, moved by any clock change. |
| `reference_latitude` | The same share of the night as at the given `latitude`. |

### What to check yourselves
- **The place and the clocks.** A file is refused if any `utc_offset` is more than four hours from
  `longitude` ÷ 15, the shorter way round a 24-hour clock. Smaller slips aren't caught, such as a
  lost minus sign in Manchester's longitude, and nor is a wrong latitude. Compare a day's sunrise
  and sunset with times that you trust.
- **Fasts at the year's start or end.** If you leave out a Ramadan that has only a few fasts in the
  year, the file is accepted. Those days then have no suhoor, and their usual gatherings. Check
  whether one Ramadan runs into January, or another starts in late December.
- **`last_true_night` is delicate.** It repeats the time from a night when twilight only just ended.
  A tiny difference in the sun's formulas, or 100 metres in your latitude, can make that another
  night, and move Fajr by over 20 minutes for the whole summer. Isha is as delicate under this rule.

### Friday prayer
To hold Jumu'ah in place of Friday's Dhuhr, add this setting, with all its parts:

    "friday": { "sittings": 2, "ramadan_sittings": 3, "earliest": "12:30", "latest": "13:30",
                "max_wait": 60, "round_to": 15, "spacing": 45, "sermon": 15 }

| Part | Meaning |
|-|-|
| `sittings`, `ramadan_sittings` | How many there are, from 1 to 6, on a usual Friday and on one that's a fast. |
| `earliest`, `latest` | The first sermon starts at or between these times on the clocks. |
| `max_wait` | It starts from 1 to this many minutes after Dhuhr begins. Dhuhr's own waits don't apply. |
| `round_to` | It's on a multiple of this many minutes, which must divide an hour. |
| `spacing` | The minutes from one sermon's start to the next. It must be a multiple of `round_to`, and exceed `sermon`. |
| `sermon` | The minutes from a sermon's start to its prayer. Every prayer leaves Dhuhr's `margin`. |

The first sermon's time changes as seldom as it can. A sheet has `Jumu'ah` in Dhuhr's gathering
cell, and the sittings in its first footnotes. On the board, a Friday's `dhuhr` has no `gathering`,
and `jumuah`, beside `prayers`, lists each sitting's `sermon` and `prayer`. The notices give the
year's first sittings, and each change in them.

### A day for changes
To have every prayer's steady time change on the same weekday, add:

    "change_day": "friday"

The year's first times still start on 1 January. A fixed wait still starts and stops on its own
dates, and the steady time after it starts the next day. Jumu'ah's sittings aren't affected, and on
a day with Jumu'ah, a new time for Dhuhr is first shown and announced on the Saturday.

Each time then has to suit every day until the next such weekday, so there may be more changes, or
later times. A week runs from one `change_day` to the day before the next. If no one time suits all
of a prayer's steady days in a week, its time may change on any day of that week. That's likeliest
when the clocks change on another weekday. The waits, the margins and the rule on short runs still
hold, and `publish` lists each such change, after any short runs:

    Not on Friday: Fajr changes on 2027-03-28

## If the year is refused
The command exits with 1 if the conventions can't be met on some day, with 2 for a mistake in the
file or the command line, and with 3 if it can't write. The message names the setting, or the prayer
and date.

### If a time can't last a week
The refusal lists that prayer's short runs. Its advice goes by the widest waits, which are 1 to 1440
minutes on each of the prayer's steady days, with every other setting as it is.

| The advice | What it means |
|-|-|
| `Widen its waits` | The widest waits would prevent all its short runs. |
| `Try other waits, with or without change_day` | The widest would do that only without `change_day`. |
| `Wider waits wouldn't prevent that` | The widest would leave a short run even without `change_day`, and so would any others. |

**`Try other waits` doesn't promise that any waits will work with your chosen day.** Some may, even
though the widest don't, since narrower waits can leave a week [free to change on any
day](#a-day-for-changes). Whatever the advice, you can accept the short runs by adding the prayer to
`allow_short_runs`.

## Publishing again
Publishing again replaces the year's folder in one step, and is refused if you've put other files in
it. That goes by their names, so an edit to one of the command's own files is lost. It's also
refused if the conventions that it's reading are in that folder, under any name or through a link.

Each `publish` plans the whole year afresh, so a small edit, such as moving Ramadan by a day, can
move times that you've already announced. It lists every gathering that differs from the edition
that it replaces, as the sheets show them:

    Changed: Isha from 2028-01-27 to 2028-02-01: 18:15 (it was 18:45)

**The notices know only one edition, so you must announce these changes yourselves.** Keep the list,
since it's given only once. If it can't be written to standard output, it goes to standard error.
Friday's sittings stand for Dhuhr's time, and the line says `Jumu'ah` if the new edition holds it.

If the earlier times can't be read, the year is still published, with `Couldn't compare with the
earlier edition.` in place of the list. Then compare the new sheets with those that you've put up.
Do the same if `publish` is cut off, since it may already have replaced the folder.

## What's proved, and what's tested
`stet prove` checks the proofs, and `stet test --scripts` runs the tests. The proofs start from the
sun's times as the program calculates them, and stop at the timetable and its lists in memory. They
don't rule out a crash. These things are proved:
- **Each period** begins and ends as the conventions say, and Isha's ends by dawn.
- **Each gathering** comes after its prayer begins, with a permitted wait, and leaves the margin.
  None is at a clock time that happens twice.
- **Steady times** are round, last a week unless you allow less, and change off `change_day` only in
  a week that no one time suits. No permitted plan has fewer short runs, or as few and fewer
  changes. This counts a Dhuhr that's planned, but not shown, on a day with Jumu'ah.
- **A prayer is refused,** once its periods are known, only if no plan meets its rules. Wider waits
  are then ruled out only if no waits would help, and advised only if some would.
- **With `friday`,** just the Fridays have sittings, and those keep that setting and Dhuhr's period
  and margin. For the Fridays that it's given, the planner changes the first sermon as seldom as it
  can, and refuses only if one has no room.
- **Just Ramadan's days have a fast,** with its suhoor margin. With `cautious` rounding, suhoor
  never ends after dawn, and Maghrib never begins before sunset. With `nearest`, each can be out by
  up to 30 seconds. A marked dawn is the fallback rule's, which may be later than the sun's own.
- **The fallback rule** is used only as you ask, and just the times that come from it are marked.
- **No steady time or sitting changes** without a line in the notices. Given two editions, every
  gathering or sitting that differs is in the list of changes.

These things are only tested:
- The sun's position is compared with published examples and a second set of formulas. When twilight
  only just ends, a tiny error in the angle is a minute or more on the clock.
- Each fallback rule gives the time that its table describes.
- The conventions and the earlier edition are read correctly, mistakes are refused, and a whole year
  that can be met is accepted.
- The earliest of equally steady plans is chosen, Jumu'ah's best plan reaches the timetable, and
  `friday` and `change_day` move only the times that they should.
- The sheets, the board, the notices and the messages give the right times, marks and words, and
  agree. That includes notices of other news, when each is up, `publish`'s lists, and that the
  advice goes by the widest waits.
- `publish` keeps its conventions, and leaves no mix of old and new files after a crash, a failing
  disk or a second `publish`.

The tests use the two examples, and made-up years from 64° south to 64° north. No test lays a page
out, so none shows that it fits on A4.
