import ./clocks
import ./samples {
  friday_manchester, lahore, manchester, midnight_fridays, oslo, sunday_manchester, unmoved_fridays,
}

fn lines_of(chosen: Conventions, month: time.Month) -> List<Text> {
  of_month(timetable.build(chosen), month).plain_text().lines().map(line => "{line}")
}

test "a month with Ramadan has its columns, and says when the clocks change" {
  lines = lines_of(manchester(), 3)
  expect lines[..5].join("\n") == """
    Northgate Central Mosque
    Prayer times for March 2027

            Ramadan          Fajr                      Dhuhr            Asr              Maghrib           Isha
    Date    Day      Suhoor  Begins  Gathers  Sunrise  Begins  Gathers  Begins  Gathers  Begins   Gathers  Begins  Gathers
    """
  expect lines[13].starts_with("Tue 09  30       04:37   04:43   04:58    06:38    12:25   12:45")
  expect lines[14].starts_with("Wed 10  -        -       04:40   05:00    06:36    12:25   12:45")
  expect lines[37..].join("\n") == """
    Suhoor ends at the time shown. Iftar is when Maghrib begins.
    Sunday 28 March 2027: At 01:00 the clocks go forward 60 minutes. The times allow for it.
    Dawn is at 18°, Asr at a shadow ratio of 2, and nightfall at 15°.
    """
}

test "a sheet explains just the marks that it has" {
  notes = lines_of(manchester(), 6).filter(line => line.starts_with("*"))
  expect notes.size == 2
  expect notes[1] == "* Isha by the committee's fallback rule: 1/6 of the night after sunset."
  expect not lines_of(manchester(), 1).any(line => line.contains("*") or line.contains("Ramadan"))
}

test "a time past midnight stays in its own day's row" {
  lines = lines_of(oslo(), 6)
  expect lines.any(line => line.starts_with("Wed 21") and line.contains(" 00:04+1 "))
  expect lines.has("+1 is after midnight, on the next date.")
  expect not lines_of(oslo(), 3).any(line => line.contains("+1"))
}

test "a dawn before midnight stays in its own day's row" {
  behind = Conventions { ..oslo(), utc_offset: clocks.Offset { minutes: 0 }, clock_changes: [] }
  lines = lines_of(behind, 6)
  expect lines[5].contains("-1* ")
  expect lines.has("-1 is before midnight, on the date before.")
}

test "a leap day has a row" { expect of_month(timetable.build(oslo()), 2).rows.size == 29 }

test "a Friday shows Jumu'ah, whose sittings begin the footnotes" {
  expect of_month(timetable.build(friday_manchester()), 3).plain_text() == """
    Northgate Central Mosque
    Prayer times for March 2027

            Ramadan          Fajr                      Dhuhr            Asr              Maghrib           Isha
    Date    Day      Suhoor  Begins  Gathers  Sunrise  Begins  Gathers  Begins  Gathers  Begins   Gathers  Begins  Gathers
    Mon 01  22       04:56   05:02   05:17    06:57    12:27   12:45    15:52   16:15    17:50    18:00    19:23   20:00
    Tue 02  23       04:54   05:00   05:15    06:55    12:27   12:45    15:54   16:15    17:52    18:02    19:24   20:00
    Wed 03  24       04:51   04:57   05:12    06:52    12:26   12:45    15:55   16:15    17:54    18:04    19:26   20:00
    Thu 04  25       04:49   04:55   05:10    06:50    12:26   12:45    15:57   16:15    17:55    18:05    19:28   20:00
    Fri 05  26       04:47   04:52   05:07    06:48    12:26   Jumu'ah  15:59   16:15    17:57    18:07    19:30   20:00
    Sat 06  27       04:44   04:50   05:05    06:45    12:26   12:45    16:00   16:15    17:59    18:09    19:32   20:00
    Sun 07  28       04:42   04:48   05:03    06:43    12:26   12:45    16:02   16:15    18:01    18:11    19:34   20:00
    Mon 08  29       04:39   04:45   05:00    06:41    12:25   12:45    16:03   16:15    18:03    18:13    19:36   20:00
    Tue 09  30       04:37   04:43   04:58    06:38    12:25   12:45    16:05   16:15    18:05    18:15    19:38   20:00
    Wed 10  -        -       04:40   05:00    06:36    12:25   12:45    16:07   16:45    18:07    18:12    19:40   20:00
    Thu 11  -        -       04:38   05:00    06:33    12:25   12:45    16:08   16:45    18:09    18:14    19:42   20:00
    Fri 12  -        -       04:35   05:00    06:31    12:24   Jumu'ah  16:10   16:45    18:11    18:16    19:44   20:00
    Sat 13  -        -       04:32   05:00    06:29    12:24   12:45    16:11   16:45    18:12    18:17    19:46   20:00
    Sun 14  -        -       04:30   05:00    06:26    12:24   12:45    16:13   16:45    18:14    18:19    19:48   20:00
    Mon 15  -        -       04:27   05:00    06:24    12:23   12:45    16:14   16:45    18:16    18:21    19:50   20:00
    Tue 16  -        -       04:25   05:00    06:21    12:23   12:45    16:16   16:45    18:18    18:23    19:52   20:30
    Wed 17  -        -       04:22   05:00    06:19    12:23   12:45    16:17   16:45    18:20    18:25    19:54   20:30
    Thu 18  -        -       04:19   05:00    06:17    12:23   12:45    16:19   16:45    18:22    18:27    19:56   20:30
    Fri 19  -        -       04:16   05:00    06:14    12:22   Jumu'ah  16:20   16:45    18:23    18:28    19:58   20:30
    Sat 20  -        -       04:14   05:00    06:12    12:22   12:45    16:22   16:45    18:25    18:30    20:00   20:30
    Sun 21  -        -       04:11   05:00    06:09    12:22   12:45    16:23   16:45    18:27    18:32    20:02   20:30
    Mon 22  -        -       04:08   05:00    06:07    12:21   12:45    16:25   16:45    18:29    18:34    20:04   20:30
    Tue 23  -        -       04:05   05:00    06:04    12:21   12:45    16:26   16:45    18:31    18:36    20:06   20:30
    Wed 24  -        -       04:02   05:00    06:02    12:21   12:45    16:28   16:45    18:33    18:38    20:08   20:30
    Thu 25  -        -       03:59   05:00    06:00    12:20   12:45    16:29   16:45    18:35    18:40    20:11   20:30
    Fri 26  -        -       03:57   05:00    05:57    12:20   Jumu'ah  16:30   16:45    18:36    18:41    20:13   20:30
    Sat 27  -        -       03:54   05:00    05:55    12:20   12:45    16:32   16:45    18:38    18:43    20:15   20:30
    Sun 28  -        -       04:51   05:15    06:52    13:20   13:45    17:33   18:15    19:40    19:45    21:17   22:15
    Mon 29  -        -       04:48   05:15    06:50    13:19   13:45    17:35   18:15    19:42    19:47    21:19   22:15
    Tue 30  -        -       04:45   05:15    06:47    13:19   13:45    17:36   18:15    19:44    19:49    21:22   22:15
    Wed 31  -        -       04:42   05:15    06:45    13:19   13:45    17:37   18:15    19:45    19:50    21:24   22:15

    Jumu'ah on 5 March: sermon 12:30, prayer 12:45; sermon 13:15, prayer 13:30; sermon 14:00, prayer 14:15.
    Jumu'ah on 12, 19, 26 March: sermon 12:30, prayer 12:45; sermon 13:15, prayer 13:30.
    Suhoor ends at the time shown. Iftar is when Maghrib begins.
    Sunday 28 March 2027: At 01:00 the clocks go forward 60 minutes. The times allow for it.
    Dawn is at 18°, Asr at a shadow ratio of 2, and nightfall at 15°.

    """
}

test "Fridays with the same times on the clocks share a footnote, across a clock change" {
  expect lines_of(unmoved_fridays(), 3).filter(line => line.starts_with("Jumu'ah"))
    == ["Jumu'ah on 5, 12, 19, 26 March: sermon 13:30, prayer 13:45."]
}

test "a sitting after midnight is explained" {
  note = "+1 is after midnight, on the next date."
  lines = lines_of(midnight_fridays(), 1)
  expect lines.any(line => line.ends_with("sermon 00:00+1, prayer 00:15+1.")) and lines.has(note)
}

test "times change on Fridays, but the one after a fixed wait starts the next day" {
  expect of_month(timetable.build(lahore(:friday)), 3).plain_text() == """
    Canal Road Mosque
    Prayer times for March 2027

            Ramadan          Fajr                      Dhuhr            Asr              Maghrib           Isha
    Date    Day      Suhoor  Begins  Gathers  Sunrise  Begins  Gathers  Begins  Gathers  Begins   Gathers  Begins  Gathers
    Mon 01  22       05:04   05:10   05:25    06:30    12:20   12:45    16:21   16:45    18:04    18:14    19:22   19:45
    Tue 02  23       05:03   05:09   05:24    06:29    12:20   12:45    16:22   16:45    18:04    18:14    19:22   19:45
    Wed 03  24       05:02   05:08   05:23    06:27    12:20   12:45    16:22   16:45    18:05    18:15    19:23   19:45
    Thu 04  25       05:01   05:07   05:22    06:26    12:20   12:45    16:23   16:45    18:06    18:16    19:24   19:45
    Fri 05  26       04:59   05:05   05:20    06:25    12:20   12:45    16:24   16:45    18:07    18:17    19:24   19:45
    Sat 06  27       04:58   05:04   05:19    06:24    12:19   12:45    16:24   16:45    18:07    18:17    19:25   19:45
    Sun 07  28       04:57   05:03   05:18    06:23    12:19   12:45    16:25   16:45    18:08    18:18    19:26   19:45
    Mon 08  29       04:56   05:02   05:17    06:21    12:19   12:45    16:25   16:45    18:09    18:19    19:27   19:45
    Tue 09  30       04:55   05:01   05:16    06:20    12:19   12:45    16:26   16:45    18:10    18:20    19:27   19:45
    Wed 10  -        -       04:59   05:30    06:19    12:18   12:45    16:26   16:45    18:10    18:15    19:28   19:45
    Thu 11  -        -       04:58   05:30    06:18    12:18   12:45    16:27   16:45    18:11    18:16    19:29   19:45
    Fri 12  -        -       04:57   05:30    06:17    12:18   12:45    16:27   16:45    18:12    18:17    19:29   19:45
    Sat 13  -        -       04:56   05:30    06:15    12:18   12:45    16:28   16:45    18:12    18:17    19:30   19:45
    Sun 14  -        -       04:54   05:30    06:14    12:17   12:45    16:28   16:45    18:13    18:18    19:31   19:45
    Mon 15  -        -       04:53   05:30    06:13    12:17   12:45    16:29   16:45    18:14    18:19    19:32   19:45
    Tue 16  -        -       04:52   05:30    06:12    12:17   12:45    16:29   16:45    18:14    18:19    19:32   19:45
    Wed 17  -        -       04:51   05:30    06:10    12:17   12:45    16:30   16:45    18:15    18:20    19:33   19:45
    Thu 18  -        -       04:49   05:30    06:09    12:16   12:45    16:30   16:45    18:16    18:21    19:34   19:45
    Fri 19  -        -       04:48   05:30    06:08    12:16   12:45    16:31   16:45    18:17    18:22    19:35   20:15
    Sat 20  -        -       04:47   05:30    06:07    12:16   12:45    16:31   16:45    18:17    18:22    19:35   20:15
    Sun 21  -        -       04:45   05:30    06:05    12:15   12:45    16:32   16:45    18:18    18:23    19:36   20:15
    Mon 22  -        -       04:44   05:30    06:04    12:15   12:45    16:32   16:45    18:19    18:24    19:37   20:15
    Tue 23  -        -       04:43   05:30    06:03    12:15   12:45    16:33   16:45    18:19    18:24    19:38   20:15
    Wed 24  -        -       04:41   05:30    06:02    12:14   12:45    16:33   16:45    18:20    18:25    19:38   20:15
    Thu 25  -        -       04:40   05:30    06:00    12:14   12:45    16:33   16:45    18:21    18:26    19:39   20:15
    Fri 26  -        -       04:39   05:00    05:59    12:14   12:30    16:34   17:00    18:21    18:26    19:40   20:15
    Sat 27  -        -       04:37   05:00    05:58    12:14   12:30    16:34   17:00    18:22    18:27    19:41   20:15
    Sun 28  -        -       04:36   05:00    05:56    12:13   12:30    16:35   17:00    18:23    18:28    19:41   20:15
    Mon 29  -        -       04:34   05:00    05:55    12:13   12:30    16:35   17:00    18:23    18:28    19:42   20:15
    Tue 30  -        -       04:33   05:00    05:54    12:13   12:30    16:35   17:00    18:24    18:29    19:43   20:15
    Wed 31  -        -       04:32   05:00    05:53    12:12   12:30    16:36   17:00    18:25    18:30    19:44   20:15

    Suhoor ends at the time shown. Iftar is when Maghrib begins.
    Dawn is at 18°, Asr at a shadow ratio of 2, and nightfall at 18°.

    """
}

test "Manchester's times can all change on Sundays, as its clocks do" {
  expect of_month(timetable.build(sunday_manchester()), 9).plain_text() == """
    Northgate Central Mosque
    Prayer times for September 2027

            Fajr                      Dhuhr            Asr              Maghrib           Isha
    Date    Begins  Gathers  Sunrise  Begins  Gathers  Begins  Gathers  Begins   Gathers  Begins  Gathers
    Wed 01  04:04   05:00    06:17    13:15   13:45    17:50   18:30    20:03    20:08    21:43*  22:30*
    Thu 02  04:07   05:00    06:19    13:14   13:45    17:48   18:30    20:00    20:05    21:41*  22:30*
    Fri 03  04:10   05:00    06:21    13:14   13:45    17:46   18:30    19:58    20:03    21:40*  22:30*
    Sat 04  04:12   05:00    06:22    13:14   13:45    17:44   18:30    19:56    20:01    21:37   22:30
    Sun 05  04:15   05:00    06:24    13:13   13:45    17:42   18:00    19:53    19:58    21:34   21:45
    Mon 06  04:17   05:00    06:26    13:13   13:45    17:40   18:00    19:51    19:56    21:31   21:45
    Tue 07  04:20   05:00    06:28    13:13   13:45    17:38   18:00    19:48    19:53    21:28   21:45
    Wed 08  04:22   05:00    06:29    13:12   13:45    17:36   18:00    19:46    19:51    21:25   21:45
    Thu 09  04:25   05:00    06:31    13:12   13:45    17:35   18:00    19:44    19:49    21:23   21:45
    Fri 10  04:27   05:00    06:33    13:12   13:45    17:33   18:00    19:41    19:46    21:20   21:45
    Sat 11  04:30   05:00    06:34    13:11   13:45    17:31   18:00    19:39    19:44    21:17   21:45
    Sun 12  04:32   05:45    06:36    13:11   13:45    17:29   18:00    19:36    19:41    21:14   21:45
    Mon 13  04:34   05:45    06:38    13:10   13:45    17:27   18:00    19:34    19:39    21:11   21:45
    Tue 14  04:37   05:45    06:40    13:10   13:45    17:25   18:00    19:31    19:36    21:08   21:45
    Wed 15  04:39   05:45    06:41    13:10   13:45    17:23   18:00    19:29    19:34    21:05   21:45
    Thu 16  04:41   05:45    06:43    13:09   13:45    17:21   18:00    19:27    19:32    21:03   21:45
    Fri 17  04:44   05:45    06:45    13:09   13:45    17:19   18:00    19:24    19:29    21:00   21:45
    Sat 18  04:46   05:45    06:47    13:09   13:45    17:16   18:00    19:22    19:27    20:57   21:45
    Sun 19  04:48   05:45    06:48    13:08   13:45    17:14   17:30    19:19    19:24    20:54   21:15
    Mon 20  04:50   05:45    06:50    13:08   13:45    17:12   17:30    19:17    19:22    20:52   21:15
    Tue 21  04:52   05:45    06:52    13:08   13:45    17:10   17:30    19:14    19:19    20:49   21:15
    Wed 22  04:55   05:45    06:54    13:07   13:45    17:08   17:30    19:12    19:17    20:46   21:15
    Thu 23  04:57   05:45    06:55    13:07   13:45    17:06   17:30    19:09    19:14    20:44   21:15
    Fri 24  04:59   05:45    06:57    13:07   13:45    17:04   17:30    19:07    19:12    20:41   21:15
    Sat 25  05:01   05:45    06:59    13:06   13:45    17:02   17:30    19:04    19:09    20:38   21:15
    Sun 26  05:03   05:45    07:01    13:06   13:45    17:00   17:30    19:02    19:07    20:36   21:15
    Mon 27  05:05   05:45    07:02    13:06   13:45    16:58   17:30    19:00    19:05    20:33   21:15
    Tue 28  05:07   05:45    07:04    13:05   13:45    16:56   17:30    18:57    19:02    20:30   21:15
    Wed 29  05:09   05:45    07:06    13:05   13:45    16:53   17:30    18:55    19:00    20:28   21:15
    Thu 30  05:11   05:45    07:08    13:05   13:45    16:51   17:30    18:52    18:57    20:25   21:15

    * Isha by the committee's fallback rule: 1/6 of the night after sunset.
    Dawn is at 18°, Asr at a shadow ratio of 2, and nightfall at 15°.

    """
}

test "times change on Fridays, except in the week when the clocks do" {
  chosen = Conventions { ..manchester(), change_day: :friday }
  expect of_month(timetable.build(chosen), 3).plain_text() == """
    Northgate Central Mosque
    Prayer times for March 2027

            Ramadan          Fajr                      Dhuhr            Asr              Maghrib           Isha
    Date    Day      Suhoor  Begins  Gathers  Sunrise  Begins  Gathers  Begins  Gathers  Begins   Gathers  Begins  Gathers
    Mon 01  22       04:56   05:02   05:17    06:57    12:27   12:45    15:52   16:30    17:50    18:00    19:23   20:00
    Tue 02  23       04:54   05:00   05:15    06:55    12:27   12:45    15:54   16:30    17:52    18:02    19:24   20:00
    Wed 03  24       04:51   04:57   05:12    06:52    12:26   12:45    15:55   16:30    17:54    18:04    19:26   20:00
    Thu 04  25       04:49   04:55   05:10    06:50    12:26   12:45    15:57   16:30    17:55    18:05    19:28   20:00
    Fri 05  26       04:47   04:52   05:07    06:48    12:26   12:45    15:59   16:30    17:57    18:07    19:30   20:00
    Sat 06  27       04:44   04:50   05:05    06:45    12:26   12:45    16:00   16:30    17:59    18:09    19:32   20:00
    Sun 07  28       04:42   04:48   05:03    06:43    12:26   12:45    16:02   16:30    18:01    18:11    19:34   20:00
    Mon 08  29       04:39   04:45   05:00    06:41    12:25   12:45    16:03   16:30    18:03    18:13    19:36   20:00
    Tue 09  30       04:37   04:43   04:58    06:38    12:25   12:45    16:05   16:30    18:05    18:15    19:38   20:00
    Wed 10  -        -       04:40   05:00    06:36    12:25   12:45    16:07   16:30    18:07    18:12    19:40   20:00
    Thu 11  -        -       04:38   05:00    06:33    12:25   12:45    16:08   16:30    18:09    18:14    19:42   20:00
    Fri 12  -        -       04:35   05:00    06:31    12:24   12:45    16:10   16:30    18:11    18:16    19:44   20:30
    Sat 13  -        -       04:32   05:00    06:29    12:24   12:45    16:11   16:30    18:12    18:17    19:46   20:30
    Sun 14  -        -       04:30   05:00    06:26    12:24   12:45    16:13   16:30    18:14    18:19    19:48   20:30
    Mon 15  -        -       04:27   05:00    06:24    12:23   12:45    16:14   16:30    18:16    18:21    19:50   20:30
    Tue 16  -        -       04:25   05:00    06:21    12:23   12:45    16:16   16:30    18:18    18:23    19:52   20:30
    Wed 17  -        -       04:22   05:00    06:19    12:23   12:45    16:17   16:30    18:20    18:25    19:54   20:30
    Thu 18  -        -       04:19   05:00    06:17    12:23   12:45    16:19   16:30    18:22    18:27    19:56   20:30
    Fri 19  -        -       04:16   05:00    06:14    12:22   12:45    16:20   16:45    18:23    18:28    19:58   20:30
    Sat 20  -        -       04:14   05:00    06:12    12:22   12:45    16:22   16:45    18:25    18:30    20:00   20:30
    Sun 21  -        -       04:11   05:00    06:09    12:22   12:45    16:23   16:45    18:27    18:32    20:02   20:30
    Mon 22  -        -       04:08   05:00    06:07    12:21   12:45    16:25   16:45    18:29    18:34    20:04   20:30
    Tue 23  -        -       04:05   05:00    06:04    12:21   12:45    16:26   16:45    18:31    18:36    20:06   20:30
    Wed 24  -        -       04:02   05:00    06:02    12:21   12:45    16:28   16:45    18:33    18:38    20:08   20:30
    Thu 25  -        -       03:59   05:00    06:00    12:20   12:45    16:29   16:45    18:35    18:40    20:11   20:30
    Fri 26  -        -       03:57   05:00    05:57    12:20   12:45    16:30   16:45    18:36    18:41    20:13   20:30
    Sat 27  -        -       03:54   05:00    05:55    12:20   12:45    16:32   16:45    18:38    18:43    20:15   20:30
    Sun 28  -        -       04:51   05:15    06:52    13:20   13:45    17:33   18:15    19:40    19:45    21:17   22:00
    Mon 29  -        -       04:48   05:15    06:50    13:19   13:45    17:35   18:15    19:42    19:47    21:19   22:00
    Tue 30  -        -       04:45   05:15    06:47    13:19   13:45    17:36   18:15    19:44    19:49    21:22   22:00
    Wed 31  -        -       04:42   05:15    06:45    13:19   13:45    17:37   18:15    19:45    19:50    21:24   22:00

    Suhoor ends at the time shown. Iftar is when Maghrib begins.
    Sunday 28 March 2027: At 01:00 the clocks go forward 60 minutes. The times allow for it.
    Dawn is at 18°, Asr at a shadow ratio of 2, and nightfall at 15°.

    """
}

test "a dawn that outruns its waits within a week has a change in the middle of it" {
  var chosen = Conventions { ..oslo(), change_day: :sunday }
  chosen.asr.gathering = :fixed_wait(conventions.FixedWait { wait: 10 })
  chosen.isha.gathering = chosen.asr.gathering
  expect of_month(timetable.build(chosen), 4).plain_text() == """
    Fjord Street Mosque
    Prayer times for April 2028

            Fajr                      Dhuhr            Asr              Maghrib           Isha
    Date    Begins  Gathers  Sunrise  Begins  Gathers  Begins  Gathers  Begins   Gathers  Begins  Gathers
    Sat 01  04:03   04:45    06:41    13:23   13:35    16:49   16:59    20:03    20:08    21:22   21:32
    Sun 02  03:58   04:15    06:38    13:22   13:35    16:51   17:01    20:05    20:10    21:24   21:34
    Mon 03  03:54   04:15    06:35    13:22   13:35    16:52   17:02    20:08    20:13    21:27   21:37
    Tue 04  03:49   04:15    06:32    13:22   13:35    16:53   17:03    20:10    20:15    21:29   21:39
    Wed 05  03:44   04:15    06:29    13:22   13:35    16:55   17:05    20:13    20:18    21:32   21:42
    Thu 06  03:39   04:15    06:26    13:21   13:35    16:56   17:06    20:15    20:20    21:34   21:44
    Fri 07  03:34   04:15    06:23    13:21   13:35    16:57   17:07    20:17    20:22    21:36   21:46
    Sat 08  03:29   04:15    06:20    13:21   13:35    16:59   17:09    20:20    20:25    21:39   21:49
    Sun 09  03:23   03:45    06:17    13:20   13:35    17:00   17:10    20:22    20:27    21:41   21:51
    Mon 10  03:17   03:45    06:14    13:20   13:35    17:01   17:11    20:25    20:30    21:44   21:54
    Tue 11  03:12   03:45    06:11    13:20   13:35    17:02   17:12    20:27    20:32    21:46   21:56
    Wed 12  03:06   03:45    06:08    13:20   13:35    17:04   17:14    20:30    20:35    21:49   21:59
    Thu 13  02:59   03:45    06:05    13:19   13:35    17:05   17:15    20:32    20:37    21:51   22:01
    Fri 14  02:52   03:45    06:02    13:19   13:35    17:06   17:16    20:35    20:40    21:54   22:04
    Sat 15  02:45   03:45    05:59    13:19   13:35    17:07   17:17    20:37    20:42    21:56   22:06
    Sun 16  02:38   03:00    05:57    13:19   13:35    17:09   17:19    20:39    20:44    21:58   22:08
    Mon 17  02:29   03:00    05:54    13:18   13:35    17:10   17:20    20:42    20:47    22:01   22:11
    Tue 18  02:20   03:00    05:51    13:18   13:35    17:11   17:21    20:44    20:49    22:03   22:13
    Wed 19  02:09   03:00    05:48    13:18   13:35    17:12   17:22    20:47    20:52    22:06   22:16
    Thu 20  01:56   02:15    05:45    13:18   13:35    17:13   17:23    20:49    20:54    22:08   22:18
    Fri 21  01:37   02:15    05:42    13:18   13:35    17:15   17:25    20:52    20:57    22:11   22:21
    Sat 22  01:37*  02:15*   05:39    13:17   13:35    17:16   17:26    20:54    20:59    22:13   22:23
    Sun 23  01:37*  02:15*   05:36    13:17   13:35    17:17   17:27    20:57    21:02    22:16   22:26
    Mon 24  01:37*  02:15*   05:34    13:17   13:35    17:18   17:28    20:59    21:04    22:18   22:28
    Tue 25  01:37*  02:15*   05:31    13:17   13:35    17:19   17:29    21:02    21:07    22:21   22:31
    Wed 26  01:37*  02:15*   05:28    13:17   13:35    17:20   17:30    21:04    21:09    22:23   22:33
    Thu 27  01:37*  02:15*   05:25    13:17   13:35    17:21   17:31    21:07    21:12    22:26   22:36
    Fri 28  01:37*  02:15*   05:22    13:16   13:35    17:22   17:32    21:09    21:14    22:28   22:38
    Sat 29  01:37*  02:15*   05:20    13:16   13:35    17:23   17:33    21:12    21:17    22:31   22:41
    Sun 30  01:37*  02:15*   05:17    13:16   13:35    17:24   17:34    21:14    21:19    22:33   22:43

    * Fajr by the committee's fallback rule: its time on the last night when twilight ended.
    Dawn is at 18°, Asr at a shadow ratio of 1, and nightfall 80 minutes after sunset (100 in Ramadan).

    """
}
