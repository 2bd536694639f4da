// The postmark trail that a delivery prints.
import extra/tui { Run }
import ./calendar { date }
import ./game { Delivery, Postmark, late_points_per_star }
import ./meeting { Gap }
import ./palette

pub fn stars(gap: Gap) -> Str {
  claim result
    == if gap.is_within_quarters(2) {
      "★★★"
    } else if gap.is_within_quarters(3) {
      "★★☆"
    } else {
      "★☆☆"
    }

  ["★☆☆", "★★☆", "★★★"][gap.stars() - 1]
}

// Returns the rows of the trail, which fit in 72 columns.
pub fn rows(delivery: Delivery) -> List<List<Run>> {
  card = delivery.card
  var rows: List<List<Run>> = [
    [Run { text: "Card {card.number}, for {card.recipient()} on Neptune" }],
  ]
  for row in 0..5 {
    var runs = List<Run>()
    for at, postmark in card.postmarks {
      if at > 0 {
        runs.push(Run { text: if 1 <= row <= 3 { "≈" } else { " " }, style: palette.faint })
      }

      runs.push(Run { text: stamp(postmark)[row], style: palette.of_planet(postmark.planet) })
    }

    rows.push(runs)
  }

  parcels = card.parcels_caught.with_noun("parcel", "parcels")
  days = (delivery.day - card.postmarks[0].day).with_noun("day", "days")
  rows.push([
    Run { text: "{days} on the way, {card.tows.with_noun("tow", "tows")}, {parcels} caught" },
  ])
  rows.push([verdict(delivery)])
  rows.push([Run { text: sum_of_points(delivery) }])
  rows
}

pub fn text(delivery: Delivery) -> Text {
  rows(delivery).map(runs => runs.map(run => run.text).join("")).join("\n")
}

fn stamp(postmark: Postmark) -> [Text; 5] {
  rating = if postmark.gap is some(gap) { stars(gap) } else { "posted" }
  name = postmark.planet.title.upper_ascii()
  ["╭─────────╮", boxed(name), boxed(date(postmark.day)), boxed(rating), "╰─────────╯"]
}

fn boxed(words: Str) -> Text {
  spare = 9 - words.char_count()
  "│{" ".repeat(spare / 2)}{words}{" ".repeat(spare - spare / 2)}│"
}

fn verdict(delivery: Delivery) -> Run {
  birthday = date(delivery.card.birthday)
  days = (delivery.card.birthday - delivery.day).abs().with_noun("day", "days")
  if delivery.is_on_time() {
    Run { text: "HAPPY BIRTHDAY! It came {days} before {birthday}.", style: palette.good }
  } else if delivery.day == delivery.card.birthday {
    Run { text: "BELATED. It came on {birthday}, just after the cake.", style: palette.bad }
  } else {
    Run { text: "BELATED. It came {days} after {birthday}.", style: palette.bad }
  }
}

fn sum_of_points(delivery: Delivery) -> Text {
  (points, star_count) = (delivery.points(), delivery.card.stars())
  if not delivery.is_on_time() {
    return "{star_count} stars × {late_points_per_star} for a late card = {points.total()} points"
  }

  days = points.for_days.with_noun("day", "days")
  terms = [
    "{points.for_stars} ({star_count} stars)",
    "{points.for_days} ({days} early)",
    "{points.for_streak} (streak of {delivery.streak})",
  ]

  "{terms.join(" + ")} = {points.total()} points"
}
