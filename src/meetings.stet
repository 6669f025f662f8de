// When the congregation meets for one prayer on one day, as every output shows it.
import ./clocks { Time }
import ./conventions { Prayer }
import ./jumuah { Sitting }
import ./marks { Quote }

pub type Meeting = gathering(Time) | jumuah(List<Sitting>)

// As the sheets have it. Editions are compared by this, so a mark counts and an offset doesn't.
pub fn Meeting.text(self) -> Text {
  match self {
    :gathering(shown) => "{shown}"
    :jumuah(sittings) => jumuah.describe(sittings)
  }
}

// Each time in its text.
pub fn Meeting.quotes(self, prayer: Prayer) -> List<Quote> {
  times: List<Time> = match self {
    :gathering(shown) => [shown]
    :jumuah(sittings) => sittings.flat_map(each => [each.sermon, each.prayer])
  }

  times.map(time => Quote { prayer, time })
}
