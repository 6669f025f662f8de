// A month's sheet as a web page that prints on one side of A4.
import markup
import ./jumuah
import ./sheet { Row, Sheet }

const style: Html = embed "page_style.html"
const jumuah_style: Html = embed "page_jumuah_style.html"

pub fn html(month: Sheet) -> Text {
  var spans = List<Html>(), titles = List<Html>(), headings = List<Html>()
  for group in month.groups {
    spans.push("<colgroup span='{group.columns.size}'></colgroup>")
    titles.push("<th scope='colgroup' colspan='{group.columns.size}'>{group.title}</th>")
    for column in group.columns { headings.push("<th scope='col'>{column}</th>") }
  }

  columns = month.groups.flat_map(group => group.columns)
  rows = month.rows.map(row => table_row(row, columns))
  var footnotes = List<Html>()
  for note in month.footnotes { footnotes.push("<p>{note}</p>\n") }

  styles: Html = if month.has_jumuah { "{style}{jumuah_style}" } else { style }
  page: Html = """
    <!doctype html>
    <html lang="en">
    <meta charset="utf-8">
    <meta name="viewport" content="width=device-width, initial-scale=1">
    <title>{month.mosque}: {month.title}</title>
    {styles}
    <h1 dir="auto">{month.mosque}</h1>
    <h2>{month.title}</h2>
    <table>
    {spans}
    <thead>
    <tr>{titles}</tr>
    <tr>{headings}</tr>
    </thead>
    <tbody>
    {rows}</tbody>
    </table>
    <footer>
    {footnotes}</footer>
    </html>

    """
  page.into_text()
}

fn table_row(row: Row, columns: [Text]) -> Html {
  var cells = List<Html>()
  for index, cell in row.cells {
    if index == 0 {
      cells.push("<th scope='row'>{cell}</th>")
    } else if columns[index] == sheet.gathering_column {
      cells.push("<td class='gathering'>{cell}</td>")
    } else {
      cells.push("<td>{cell}</td>")
    }
  }

  if jumuah.is_friday(row.date) {
    "<tr class='friday'>{cells}</tr>\n"
  } else {
    "<tr>{cells}</tr>\n"
  }
}
