# timetable

Makes a mosque's prayer timetable for a year. The committee writes its conventions in one file. The
command works out when each prayer begins, and finds round gathering times that hold for a week or
more and change as seldom as the permitted waits allow.

    stet release -o out/timetable

    out/timetable publish examples/manchester.json out/times
    out/timetable month examples/manchester.json 6
    out/timetable upcoming examples/manchester.json --on 2027-03-21

`month` prints one sheet. `upcoming` prints the notices that should be up today, or on the date that
you give. `publish` writes these into a folder that's named for the year, such as out/times/2027:

| File | What it is |
|-|-|
| `2027-01.html`, `2027-01.txt`, … | Each month's sheet, as a page to print and as plain text. |
| `board.json` | Every day's times for a display board. Each has its `text`, its timestamp `at`, and `is_fallback`. |
| `notices.txt` | Every change in the year, with the date to post it. |

A `*` marks a time that comes from the fallback rule. `00:15+1` is after midnight, and `23:50-1` is
on the evening before. Publishing again replaces the year's folder in one step, and is refused if
you've put other files in it. That goes by their names, so an edit to one of the files above is
lost. It's also refused if the conventions that it's reading are in that folder, under any name or
through a link.

It exits with 1 if the conventions can't be met on some day, with 2 for a mistake in the file or the
command line, and with 3 if it can't write. The message names the setting, or the prayer and date.

### If a time can't last a week
The refusal lists that prayer's short runs. Its advice goes by the widest waits, which are 1 to 1440
minutes on each of the prayer's steady days, with every other setting as it is.

| The advice | What it means |
|-|-|
| `Widen its waits` | The widest waits would prevent all its short runs. |
| `Try other waits, with or without change_day` | The widest would do that only without `change_day`. |
| `Wider waits wouldn't prevent that` | The widest would leave a short run even without `change_day`, and so would any others. |

**`Try other waits` doesn't promise that any waits will work with your chosen day.** Some may, even
though the widest don't, since narrower waits can leave a week [free to change on any
day](#a-day-for-changes). Whatever the advice, you can accept the short runs by adding the prayer to
`allow_short_runs`.

### Publishing again
Each `publish` plans the whole year afresh, so a small edit, such as moving Ramadan by a day, can
move times that you've already announced. It lists every gathering that differs from the edition
that it replaces, as the sheets show them:

    Changed: Isha from 2028-01-27 to 2028-02-01: 18:15 (it was 18:45)

**The notices know only one edition, so you must announce these changes yourselves.** Keep the list,
since it's given only once. If it can't be written to standard output, it goes to standard error.
Friday's sittings stand for Dhuhr's time, and the line says `Jumu'ah` if the new edition holds it.

If the earlier times can't be read, the year is still published, with `Couldn't compare with the
earlier edition.` in place of the list. Then compare the new sheets with those that you've put up.
Do the same if `publish` is cut off, since it may already have replaced the folder.

## The conventions
Start from [examples/manchester.json](examples/manchester.json) or
[examples/oslo.json](examples/oslo.json), whose mosques are made up. There are no defaults. Only
`fallback`, `ramadan_gathering`, `friday` and `change_day` may be left out. Angles are degrees below
the horizon, and waits, delays and margins are minutes.

| Setting | Meaning |
|-|-|
| `mosque`, `year` | The name on each output, and a year from 1900 to 2200. |
| `place` | `latitude` and `longitude`. South and west are negative. |
| `utc_offset`, `clock_changes` | The clocks at the start of the year, and each change. A change's `at` is the time on the old clock. |
| `horizon_angle` | The sun's angle at sunrise and sunset. Most tables use 0.833, and more on high ground. |
| `dawn` | Fajr's `angle`, and its `fallback`. |
| `shadow_ratio` | Asr begins when a shadow has grown by this many times its object's height, usually 1 or 2. |
| `nightfall` | For Isha, `"rule": "angle"` with an `angle` and a `fallback`, or `"rule": "after_sunset"` with `minutes` and `ramadan_minutes`. |
| `isha_ends` | `dawn`, or from sunset `half_way_to_dawn` or `half_way_to_sunrise`. |
| `rounding` | `nearest`, or `cautious`, which rounds beginnings up, and sunrise and suhoor down. |
| `ramadan.dates` | The `first_fast` and `last_fast` of each Ramadan that touches the year. |
| `ramadan.isha_nights` | Whether Ramadan's Isha is `before_each_fast` or `after_each_fast`. |
| `ramadan.suhoor_margin` | How long before dawn suhoor ends. |
| `fajr` … `isha` | Each has a `delay` from the sun's event to its beginning, a `margin` to leave before its period ends, a `gathering`, and perhaps a `ramadan_gathering`. |
| `friday` | The sittings of [Friday prayer](#friday-prayer). Without it, Fridays show Dhuhr like any other day. |
| `change_day` | The [one weekday](#a-day-for-changes) on which steady times change, from `monday` to `sunday`. Without it, they change on any day. |
| `allow_short_runs` | The prayers whose time may last less than a week, where the waits leave no other way. `publish` lists each such run. |
| `notice_days` | How many days ahead a change is posted. With `friday`, it must be 7 or more. |

A gathering's `rule` is `steady`, with `min_wait`, `max_wait` and `round_to`, or `fixed_wait`, with a
`wait`.

A fallback `applies` either `when_twilight_never_ends`, or `as_a_limit`, which also shortens any
twilight that's longer than the rule's. Its `use` has one of these rules. A night runs from sunset
to sunrise.

| `rule` | Twilight lasts |
|-|-|
| `night_fraction` | One of the night's `parts`, such as 7, or 2 for the middle of the night. |
| `angle_fraction` | A sixtieth of the night for each degree of the angle. |
| `fixed_minutes` | The given `minutes`. |
| `last_true_night` | Until its time on the last night when it really ended, moved by any clock change. |
| `reference_latitude` | The same share of the night as at the given `latitude`. |

### What to check yourselves
- **The place and the clocks.** A file is refused if any `utc_offset` is more than four hours from
  `longitude` ÷ 15, the shorter way round a 24-hour clock. Smaller slips aren't caught, such as a
  lost minus sign in Manchester's longitude, and nor is a wrong latitude. Compare a day's sunrise
  and sunset with times that you trust.
- **Fasts at the year's start or end.** If you leave out a Ramadan that has only a few fasts in the
  year, the file is accepted. Those days then have no suhoor, and their usual gatherings. Check
  whether one Ramadan runs into January, or another starts in late December.
- **`last_true_night` is delicate.** It repeats the time from a night when twilight only just ended.
  A tiny difference in the sun's formulas, or 100 metres in your latitude, can make that another
  night, and move Fajr by over 20 minutes for the whole summer. Isha is as delicate under this rule.

### Friday prayer
To hold Jumu'ah in place of Friday's Dhuhr, add this setting, with all its parts:

    "friday": { "sittings": 2, "ramadan_sittings": 3, "earliest": "12:30", "latest": "13:30",
                "max_wait": 60, "round_to": 15, "spacing": 45, "sermon": 15 }

| Part | Meaning |
|-|-|
| `sittings`, `ramadan_sittings` | How many there are, from 1 to 6, on a usual Friday and on one that's a fast. |
| `earliest`, `latest` | The first sermon starts at or between these times on the clocks. |
| `max_wait` | It starts from 1 to this many minutes after Dhuhr begins. Dhuhr's own waits don't apply. |
| `round_to` | It's on a multiple of this many minutes, which must divide an hour. |
| `spacing` | The minutes from one sermon's start to the next. It must be a multiple of `round_to`, and exceed `sermon`. |
| `sermon` | The minutes from a sermon's start to its prayer. Every prayer leaves Dhuhr's `margin`. |

The first sermon's time changes as seldom as it can. A sheet has `Jumu'ah` in Dhuhr's gathering
cell, and the sittings in its first footnotes. On the board, a Friday's `dhuhr` has no `gathering`,
and `jumuah`, beside `prayers`, lists each sitting's `sermon` and `prayer`. The notices give the
year's first sittings, and each change in them.

### A day for changes
To have every prayer's steady time change on the same weekday, add:

    "change_day": "friday"

The year's first times still start on 1 January. A fixed wait still starts and stops on its own
dates, and the steady time after it starts the next day. Jumu'ah's sittings aren't affected, and on
a day with Jumu'ah, a new time for Dhuhr is first shown and announced on the Saturday.

Each time then has to suit every day until the next such weekday, so there may be more changes, or
later times. A week runs from one `change_day` to the day before the next. If no one time suits all
of a prayer's steady days in a week, its time may change on any day of that week. That's likeliest
when the clocks change on another weekday. The waits, the margins and the rule on short runs still
hold, and `publish` lists each such change, after any short runs:

    Not on Friday: Fajr changes on 2027-03-28

## What's proved, and what's tested
The proofs start from the sun's times as the program calculates them, and stop at the timetable and
the lists of notices and changes in memory. They don't rule out a panic. For any timetable that's
built:
- **Periods.** Each prayer begins at its own event, with the committee's rounding and its own delay,
  and ends when NOTES.md and `isha_ends` say. Isha ends by the next dawn.
- **Gatherings.** On every day of the year, each gathering is after its prayer's beginning, and
  leaves the margin before the period's end, even across a clock change. Rounding never eats into
  either. Its wait is one that's permitted on that date, in or out of Ramadan. A steady one is round
  on the clocks, and none is at a time that happens twice.
- **Steadiness.** Every steady time lasts a week or more, unless its prayer is in
  `allow_short_runs`. With `change_day`, one steady time gives way to another only on that weekday,
  or in a week that no one time suits, and then it's in the list of changes on other days. Within
  its rules, each prayer has as few runs of under a week as it can, and then as few changes. Once
  its periods are known, a prayer is refused only if some day has no room, or every plan has a short
  run that isn't allowed. All of this counts a Dhuhr that's planned, but not shown, on each Friday
  with Jumu'ah.
- **Advice.** Once its periods are known, a prayer's refusal rules out wider waits only if every
  choice of each steady day's waits would leave a short run, and advises widening only if some such
  choice would leave none. The wording, and that it goes by the widest waits, are only tested.
- **Jumu'ah.** With `friday`, every Friday has its number of sittings, in or out of Ramadan, and no
  other day has any. Each sermon starts after Dhuhr begins and after the previous sitting's prayer,
  and each prayer leaves Dhuhr's margin. The times keep every part of the setting, and none happens
  twice. The planner changes the first sermon as seldom as any plan could, and refuses only if some
  Friday has no room. Giving it the right Fridays, and putting its plan in the timetable, are only
  tested.
- **Fasting.** Just the days of Ramadan have a fast, numbered from its first. Suhoor ends its margin
  before dawn, and it and sunrise have the committee's rounding. With `cautious`, suhoor never ends
  after dawn, and Maghrib never begins before sunset. `nearest` can be out by up to 30 seconds.
  Where Fajr is marked, "dawn" is the fallback rule's, which may be later than the sun's own.
- **Marks.** A dawn or nightfall that goes by an angle is either the sun's own time at that angle,
  or comes from the committee's fallback rule and is marked. The rule is used only when twilight
  never ends, unless it applies `as_a_limit`. Then twilight is no longer than either the sun's or
  the rule's. The mark goes on that prayer's beginning and gathering, and for dawn on the end of
  suhoor, and on no other time in the timetable's rows.
- **Notices.** Whenever a steady time starts, moves or stops, there's a notice for that date, with a
  line for that prayer. If Dhuhr changes on a day with Jumu'ah, its line is on the Saturday. The
  first Friday with sittings has a line for them, and so does each whose sittings differ from the
  Friday before's. What a line says, including the time that it gives, is only tested.
- **Publishing again.** Given two editions' gatherings and sittings, each one that's worded
  differently is in the list of changes, with its date and its old and new times.

Only tested:
- The sun's position, against published examples and a second set of formulas, and which noon
  belongs to a date. On the nights when twilight only just ends, a tiny error in the angle is a
  minute or more on the clock.
- That each fallback rule gives the time that the table of rules above describes.
- Reading the file, and refusing a setting that's missing, out of order or from another year, a
  list of Ramadans that leaves one out, or clocks that are far from the longitude.
- That a whole year whose conventions can be met is accepted, that the earliest of equally steady
  times is chosen, and that `publish` lists the right short runs.
- That adding `friday` moves no other time, and that its refusal comes after any other and names the
  first Friday with no room.
- That each name in `change_day` stands for the right weekday, that adding it moves no beginning,
  fixed wait's gathering or sitting, and that `publish` prints just the changes on other days.
- That the sheets, the board and the notices show the timetable's times, sittings and marks, and
  agree, and that none shows Dhuhr's gathering on a day with Jumu'ah.
- The marks in a refusal and in `publish`'s list of short runs.
- The notices of fixed waits, clock changes, Ramadan, its interval to Isha and fallbacks, and when
  each notice is up.
- Reading the earlier edition, and that `publish` prints just what differs on the sheets, in order,
  with consecutive dates on one line and each mark explained.
- That `publish` refuses to replace a folder that holds its conventions.
- That a crash, a failing disk or a second `publish` never leaves a mix of old and new files.

The tests of the sky, the outputs and the notices run on the two examples, and on years that
src/committees.tests draws from 64° south to 64° north. Those have northern and southern clock
changes, every fallback rule, delays, fixed waits, one to six sittings or none, and Ramadans that
come twice or cross the year's end. Plans with `change_day` are compared with a slow model's on such
years too, and their outputs are tested for the two examples and Lahore. No test lays a page out, so
none shows that it fits on A4.
