import ./controls { Controls }
import ./screen_rows { only_in }

// Returns the column and row of each cell that shows this mark.
fn cells_with(mark: Char, mail: Line, focus: Int) -> List<(Int, Int)> {
  var frame = Frame.new((80, 15)), cells = List<(Int, Int)>()
  draw(edit frame, mail, focus)
  for row, text in frame.text().lines() {
    for column, shown in text.char_list() {
      if shown == mark { cells.push((column, row)) }
    }
  }

  cells
}

// At 80 by 15, a dot is 50 km, and this puts Earth's hub at dot (26, 29).
const between_earth_and_mars = 2_700_000

fn cell_of(position: Vector) -> (Int, Int) {
  (
    (26 + position.x.floor_div(50_000)).floor_div(2),
    (29 - position.y.floor_div(50_000)).floor_div(4),
  )
}

test "each pouch is drawn once and where it is, from its arm to the tip that catches it" {
  cargo = each(Cargo.all)
  var mail = Line.new(1)
  if cargo is :parcel { mail.switch_pouch() }
  _ = mail.wait_for_catch([19])

  (mark, thrower, catcher) = if cargo is :card { ('◆', 0, 1) } else { ('■', 1, 0) }
  seat = mail.slings[thrower].motion(Seat { arm: :first, notch: 19 })
  expect cells_with(mark, mail, between_earth_and_mars) == [cell_of(seat.position)]

  mail.release()
  arm = if mail.activity is :flying(flight) { flight.meeting?.arm } else { none }
  var ticks = 0
  while mail.activity is :flying(_) {
    expect cells_with(mark, mail, between_earth_and_mars) == [cell_of(seat.after(ticks).position)]
    expect cells_with('◆', mail, between_earth_and_mars).size == 1
    _ = mail.tick()
    ticks += 1
  }

  end = mail.slings[catcher].motion(Seat { arm: arm else panic("it was forecast"), notch: tip })
  expect cells_with(mark, mail, between_earth_and_mars) == [cell_of(end.position)]
}

test "a missed card is towed from where it was lost to its seat" {
  var mail = Line.new(1)
  mail.slide_to(4)
  start = mail.slings[0].motion(mail.card_seat)
  mail.throw_now()
  expect cells_with('◆', mail, between_earth_and_mars) == [cell_of(start.after(mail.now).position)]

  for _ in 1..tow_ticks { _ = mail.tick() }
  [(column, row)] = cells_with('◆', mail, between_earth_and_mars) else panic("there's one card")
  (seat_column, seat_row) = cell_of(mail.slings[0].motion(mail.card_seat).position)
  expect (column - seat_column).abs() <= 1 and (row - seat_row).abs() <= 1
}

// Whether this cell has something drawn in it, in one of the rows that `only_in` returns.
fn is_inked(rows: [Text], cell: (Int, Int)) -> Bool {
  (rows[cell.1].char_list().get(cell.0) else ' ') != ' '
}

test "a green aim runs to a ring of 250 km, around the place where the tip then catches the card" {
  var mail = Line.new(1), frame = Frame.new((80, 15))
  _ = mail.wait_for_catch([19])
  draw(edit frame, mail, between_earth_and_mars)
  green = only_in(palette.good, frame)

  // The card's own mark hides the start of the line, and rounding can move the rest by a row.
  mail.release()
  while mail.tick() is none {
    :flying(flight) = mail.activity else panic("it's still flying")
    (column, row) = cell_of(flight.pouch.position)
    expect flight.age < 20 or [-1, 0, 1].any(off => is_inked(green, (column, max(row + off, 0))))
  }

  catch_point = mail.slings[1].motion(mail.card_seat).position
  for (x, y) in [(1, 0), (-1, 0), (0, 1), (0, -1)] {
    expect is_inked(green, cell_of(catch_point.plus(Vector { x, y }.times(250_000))))
  }
}

test "both arms of a sling are drawn to their tips" {
  var mail = Line.new(each(0..4)), frame = Frame.new((80, 15))
  mail.slide_to(1)
  draw(edit frame, mail, between_earth_and_mars)
  cable = only_in(palette.of_planet(:mars), frame)
  for arm in Arm.all {
    expect is_inked(cable, cell_of(mail.slings[1].motion(Seat { arm, notch: tip }).position))
  }
}
