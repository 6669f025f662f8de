import ./conventions { Conventions }
import ./samples { friday_manchester, manchester }
import ./timetable

fn june(chosen: Conventions) -> Text { html(sheet.of_month(timetable.build(chosen), 6)) }

test "a page has the sheet's rows, marks and footnotes" {
  page = june(manchester())
  expect page.count("<th scope='row'>") == 30 and page.count("<tr class='friday'>") == 4
  expect page.contains(
    "<tr class='friday'><th scope='row'>Fri 04</th><td>02:35*</td><td class='gathering'>03:45*</td><td>04:44</td>"
  )
  expect page.contains("fallback rule: 1/6 of the night after sunset.</p>")
}

test "a mosque's name can't add markup" {
  page = june(Conventions { ..manchester(), mosque: "مسجد <b>A & B</b>" })
  expect page.contains("مسجد &lt;b&gt;A &amp; B&lt;/b&gt;</h1>") and not page.contains("<b>")
}

test "a page with Jumu'ah is set tighter, to make room for its footnotes" {
  page = june(friday_manchester())
  expect page.count("<td class='gathering'>Jumu&#39;ah</td>") == 4
  expect page.contains(
    "<footer>\n<p>Jumu&#39;ah on 4, 11, 18, 25 June: sermon 13:30, prayer 13:45;"
  )
  expect page.count("<style>") == 2 and june(manchester()).count("<style>") == 1
}
