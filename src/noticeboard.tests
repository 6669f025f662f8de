// Reads notices.txt as someone who posts the notices would.
import time
import ./wording

// The notice for this date among the file's paragraphs. It's empty if there's none.
pub fn notice_on(posted: [Str], date: time.Date) -> Text {
  heading = "From {wording.long_date(date)} "
  posted.first_where(each => each.starts_with(heading)) else ""
}
