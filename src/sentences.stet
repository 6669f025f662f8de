// Text that remembers each time that's added to it, so that its marks can be explained.
import ./clocks { Time }
import ./conventions { Prayer }
import ./marks { Quote }
import ./meetings { Meeting }

pub type Sentence { pub readonly text: Text, pub readonly quotes: List<Quote> }

pub fn Sentence.new(words: Str) -> Sentence { Sentence { text: words, quotes: [] } }

pub fn Sentence.words(take self, more: Str) -> Sentence {
  @text += more
  self
}

pub fn Sentence.time(take self, prayer: Prayer, time: Time) -> Sentence {
  @text += "{time}"
  @quotes.push(Quote { prayer, time })
  self
}

pub fn Sentence.meeting(take self, prayer: Prayer, meeting: Meeting) -> Sentence {
  @text += meeting.text()
  @quotes += meeting.quotes(prayer)
  self
}
