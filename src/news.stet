// The line under the gauges, which says what has just happened: a catch, a miss or a refusal.
import extra/tui { Run }
import ./commands { Command }
import ./line { Event, Line }
import ./meeting { Gap, catch_km, catch_km_per_day }
import ./palette
import ./trail

// A refusal is kept as its command, so that it's only shown while that would still be refused.
pub type News = outcome(Run) | refused(Command)

pub fn News.headline(self, mail: Line) -> Run? {
  match self {
    :outcome(words) => words
    :refused(command) => Run { text: try command.refusal(mail), style: palette.wary }
  }
}

// Describes an event, given the line as it is just afterward.
pub fn describe(event: Event, mail: Line) -> Run {
  name = mail.slings[mail.stop].planet.title
  match event {
    :caught(:card, gap) => {
      Run {
        text: "{trail.stars(gap)} {name} caught the card, {readings(gap)}.",
        style: palette.good,
      }
    }
    :caught(:parcel, gap) => {
      Run { text: "{name} caught the parcel, {readings(gap)}, and wound up.", style: palette.good }
    }
    :missed(cargo, gap) => Run {
      text: "The {cargo.name} missed: {fault(gap)}.",
      style: palette.bad,
    }
  }
}

fn readings(gap: Gap) -> Text { "{gap.km} km and {gap.km_per_day} km/day off" }

fn fault(nearest: Gap?) -> Text {
  gap = nearest else return "it never came near a tip"
  var faults = List<Text>()
  if gap.km > catch_km { faults.push("{gap.km - catch_km} km too far") }
  if gap.km_per_day > catch_km_per_day {
    faults.push("{gap.km_per_day - catch_km_per_day} km/day too much speed difference")
  }

  faults.join(", and ")
}
