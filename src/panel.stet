// The instruments: the calendar and the route above the picture, and the aiming aids below it.
import extra/tui { Frame, Style }
import ./calendar { date }
import ./game { Game, cards_per_round }
import ./line { Aim, Line }
import ./meeting { Gap, catch_km, catch_km_per_day }
import ./palette
import ./sling { Notch, tip }
import ./space { ticks_per_day }
import ./timetable { Timetable, Window }

pub const width = 80
pub const route_rows = 3
pub const aiming_rows = 5

// How many swings of the arm have a row of marks.
pub const marked_passes = 2

// The column at which each aid starts, after its label.
const aid_column = 14

pub fn draw_route(edit frame: Frame, game: Game) {
  draw_calendar(edit frame, game)
  for stop, each_sling in game.line.slings {
    planet = each_sling.planet
    column = 1 + 13 * stop
    frame.put(column, 1, planet.title, palette.of_planet(planet))
    if stop == game.line.stop {
      frame.append(" {palette.mark(:card)}", palette.of_cargo(:card))
    }

    if stop > 0 and game.line.has_parcel[stop - 1] {
      frame.append(" {palette.mark(:parcel)}", palette.of_cargo(:parcel))
    }

    percent = each_sling.spin * 100 / planet.full_spin
    filled = (percent * 7 + 50) / 100
    style = if percent >= 80 {
      palette.good
    } else if percent >= 65 {
      palette.wary
    } else {
      palette.bad
    }

    frame.put(column, 2, "━".repeat(filled), style)
    frame.append("─".repeat(7 - filled), palette.faint)
    frame.append(" {percent}%", palette.muted)
  }
}

fn draw_calendar(edit frame: Frame, game: Game) {
  days_left = game.card.birthday - game.today()
  title = "Card {game.card.number} of {cards_per_round} for {game.card.recipient()}"
  frame.put(1, 0, title, palette.of_cargo(:card))
  if days_left > 0 {
    style = if days_left > 15 { Style { bold: true } } else { palette.bad }
    frame.append("  birthday in {days_left.with_noun("day", "days")}", style)
  } else {
    frame.append("  missed the birthday", palette.bad)
  }

  today = "{date(game.today())}  streak {game.streak}"
  frame.put(width - 1 - today.size, 0, today, palette.muted)
}

// The route's rows are full, so the score goes under their right end, in a corner of the picture.
pub fn draw_score(edit picture: Frame, game: Game) {
  score = " score {game.score()} "
  picture.put((picture.columns + width) / 2 - score.size, 0, score, Style { bold: true })
}

pub fn draw_aiming(edit frame: Frame, mail: Line, timetable: Timetable) {
  if mail.aim() is some(aim) {
    draw_arm(edit frame, aim)
    for at, pass in timetable.passes().first_items(marked_passes) {
      draw_pass(edit frame, 1 + at, pass, mail.now)
    }

    draw_timing(edit frame, timetable, aim.seat.notch, mail.now)
    draw_gauges(edit frame, aim.forecast(aim.seat.notch, 0)?.gap)
  }

  if mail.activity is :flying(flight) { draw_gauges(edit frame, flight.meeting?.gap) }
}

fn draw_gauges(edit frame: Frame, forecast: Gap?) {
  frame.put(1, 4, "At the tip", palette.muted)
  draw_gauge(edit frame, aid_column, "distance", forecast?.km, catch_km, "km")
  draw_gauge(edit frame, 41, "speed difference", forecast?.km_per_day, catch_km_per_day, "km/day")
}

fn notch_column(notch: Notch) -> Int { aid_column + 2 * notch }

fn draw_arm(edit frame: Frame, aim: Aim) {
  planet = aim.thrower.planet
  frame.put(1, 0, "{planet.title} arm", palette.muted)
  frame.put(aid_column, 0, "●" + "─".repeat(2 * tip) + "┤", palette.of_planet(planet))
  drain = aim.thrower.drain_per_mille(aim.cargo, aim.seat.notch)
  speed = aim.thrower.km_per_day(aim.seat.notch)
  frame.append(" {speed} km/day -{drain / 10}.{drain % 10}% spin", palette.muted)
  frame.put(notch_column(aim.seat.notch), 0, palette.mark(aim.cargo), palette.of_cargo(aim.cargo))
}

pub fn countdown(window: Window, now: Size) -> Text {
  tenths = max(window.first - now, 0) * 10 / ticks_per_day
  "in {tenths / 10}.{tenths % 10} days"
}

// Marks the notches that have a window on one swing of the arm. A slow swing can give one several.
fn draw_pass(edit frame: Frame, row: Int, pass: [Window], now: Size) {
  frame.put(1, row, countdown(pass[0], now), palette.muted)
  for window in pass {
    is_wide = pass.any(other => other.notch == window.notch and not other.is_narrow())
    (mark, style) = if is_wide { ("▲", palette.good) } else { ("△", palette.wary) }
    frame.put(notch_column(window.notch), row, mark, style)
  }
}

// The coming ticks, two to a column, which scroll toward the bar that stands for now.
fn draw_timing(edit frame: Frame, timetable: Timetable, notch: Notch, now: Size) {
  frame.put(1, 3, "Let go", palette.muted)
  if timetable.is_open(notch, now) {
    frame.put(aid_column - 4, 3, "NOW █", palette.good)
  } else {
    frame.put(aid_column, 3, "┃", Style { bold: true })
  }

  for column in 0..width - aid_column - 2 {
    tick = now + 1 + 2 * column
    block = timing_block(timetable.is_open(notch, tick), timetable.is_open(notch, tick + 1))
    frame.append(block, if block == "·" { palette.faint } else { palette.good })
  }
}

table timing_block(is_left_open: Bool, is_right_open: Bool) -> Str {
  true  | true  => "█"
  true  | false => "▌"
  false | true  => "▐"
  false | false => "·"
}

// There's no reading while the aim is wide of the next sling.
fn draw_gauge(edit frame: Frame, column: Int, name: Str, reading: Int?, limit: Int, unit: Str) {
  // Only a reading that's within its limit is green.
  claim before Frame.append(_, _, style, _) {
    if style == palette.good { reading is some(shown) and shown <= limit }
  }

  frame.put(column, 4, "{name} ", palette.muted)
  if reading is some(value) {
    frame.append("{value}".pad_start(4), if value <= limit { palette.good } else { palette.bad })
  } else {
    frame.append("wide", palette.faint)
  }

  frame.append(" / {limit} {unit}", palette.muted)
}
