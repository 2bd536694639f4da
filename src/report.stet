// The report that ends a round.
import extra/tui { Run, Style }
import ./game { Delivery, Report, cards_per_round, recipient }
import ./palette

const heading = Style { bold: true }

// Returns the rows of the report. With five best totals, they just fit a screen of 20 rows.
pub fn rows(report: Report) -> List<Run> {
  var rows: List<Run> = [
    Run { text: columns("Card", "For", "Outcome", "Stars", "Points"), style: heading },
  ]
  for number in 1..=cards_per_round {
    rows.push(card_row(number, report.deliveries.first_where(found => found.card.number == number)))
  }

  rows.push(Run { text: columns("", "Total", "", "", "{report.total}"), style: heading })
  for place, total in report.best.totals {
    row = "{(if place == 0 { "Best totals" } else { "" }).pad_end(13)}{place + 1}. {"{total}".pad_start(4)}"
    rows.push(
      if report.place == place {
        Run { text: "{row}  ← this round", style: palette.good }
      } else {
        Run { text: row }
      }
    )
  }

  rows
}

pub fn text(report: Report) -> Text { rows(report).map(row => row.text).join("\n") }

fn card_row(number: Size, delivered: Delivery?) -> Run {
  (outcome, stars, points, style): (Str, Size, Size, Style) = match delivered {
    some(delivery) if delivery.is_on_time() => {
      ("on time", delivery.card.stars(), delivery.points().total(), Style {})
    }
    some(delivery) => ("late", delivery.card.stars(), delivery.points().total(), palette.wary)
    none => ("returned", 0, 0, palette.muted)
  }

  Run { text: columns("{number}", recipient(number), outcome, "{stars}", "{points}"), style }
}

fn columns(number: Str, name: Str, outcome: Str, stars: Str, points: Str) -> Text {
  left = "{number.pad_start(4)}  {name.pad_end(26)}{outcome.pad_end(10)}"
  "{left}{stars.pad_start(5)}{points.pad_start(9)}"
}
