// The picture of space: two neighboring slings among the stars, their pouches, and the aim.
import extra/tui { Frame, Style }
import ./dots { Dot, Picture, dots_across, dots_down }
import ./line { Aim, Line, tow_ticks }
import ./meeting { catch_km }
import ./palette
import ./sling { Arm, Cargo, Seat, Sling, tip }
import ./space { Vector, full_turn, meters_per_km }

// How much of space the picture shows, at least. It's two slings and a margin.
const view_width = 8000 * meters_per_km
const view_height = 2850 * meters_per_km

// `focus` is the x that's in the middle of the picture, and `middle` is its dot.
data Camera { focus: Int, middle: Dot, meters_per_dot: Int }

fn Camera.dot(self, position: Vector) -> Dot {
  Dot {
    x: @middle.x + (position.x - @focus).floor_div(@meters_per_dot),
    y: @middle.y - position.y.floor_div(@meters_per_dot),
  }
}

// Writes text that's centered on a position.
fn Camera.put(self, edit frame: Frame, position: Vector, text: Str, style: Style) {
  (column, row) = @dot(position).cell()
  frame.put(column - text.char_count() / 2, row, text, style)
}

pub fn draw(edit frame: Frame, mail: Line, focus: Int) {
  (width, height) = (frame.columns * dots_across, frame.rows * dots_down)
  if width == 0 or height == 0 { return }
  meters_per_dot = max(view_width.ceil_div(width), view_height.ceil_div(height))
  camera = Camera { focus, middle: Dot { x: width / 2, y: height / 2 - 1 }, meters_per_dot }

  draw_stars(edit frame, camera)
  var picture = Picture.new()
  for each_sling in mail.slings { draw_cable(edit picture, camera, each_sling) }
  if mail.aim() is some(aim) { draw_aim(edit picture, camera, aim) }
  if mail.activity is :flying(flight) {
    tail = flight.pouch.position.minus(flight.pouch.velocity.times(min(flight.age, 60)))
    picture.line(
      camera.dot(tail),
      camera.dot(flight.pouch.position),
      palette.of_cargo(flight.cargo),
      3,
    )
  }

  picture.draw(edit frame)
  for each_sling in mail.slings {
    planet = each_sling.planet
    camera.put(edit frame, planet.hub(), "●", palette.of_planet(planet))
  }

  for (cargo, position) in pouches(mail) {
    camera.put(edit frame, position, palette.mark(cargo), palette.of_cargo(cargo))
  }
}

fn pouches(mail: Line) -> List<(Cargo, Vector)> {
  var found =
    mail.riders().map(rider => (rider.cargo, mail.slings[rider.stop].motion(rider.seat).position))
  if mail.activity is :flying(flight) { found.push((flight.cargo, flight.pouch.position)) }
  if mail.activity is :towing(tow) {
    way = mail.slings[mail.stop].motion(mail.card_seat).position
      .minus(tow.from)
      .times(tow.ticks_done)
    found.push((:card, tow.from.plus(Vector { x: way.x / tow_ticks, y: way.y / tow_ticks })))
  }

  found
}

// Shows where the pouch would go if it were let go now. If that's near the next sling, it also
// shows where that sling's arm would be by then, with a ring for the distance that it catches from.
fn draw_aim(edit picture: Picture, camera: Camera, aim: Aim) {
  // The aim is green exactly when the throw is forecast to be caught.
  claim before Picture.plot(_, _, drawn) {
    (drawn == palette.good)
      == (aim.forecast(aim.seat.notch, 0) is some(due) and due.gap.allows_catch())
  }

  pouch = aim.thrower.motion(aim.seat)
  start = camera.dot(pouch.position)
  some(best) = aim.forecast(aim.seat.notch, 0) else {
    picture.line(start, camera.dot(pouch.after(50).position), palette.of_cargo(aim.cargo), 3)
    return
  }

  (style, spacing) = if best.gap.allows_catch() { (palette.good, 1) } else { (palette.muted, 3) }
  future_tip = aim.catcher.after(best.ticks).motion(Seat { arm: best.arm, notch: tip }).position
  picture.line(camera.dot(aim.catcher.planet.hub()), camera.dot(future_tip), style, 3)
  draw_ring(edit picture, camera, future_tip, catch_km, 24, style)
  picture.line(start, camera.dot(pouch.after(best.ticks).position), style, spacing)
}

fn draw_ring(
  edit picture: Picture,
  camera: Camera,
  center: Vector,
  km: Int,
  marks: Int,
  style: Style,
) {
  for mark in 0..marks {
    on_rim = space.pointing(full_turn * mark / marks, km * meters_per_km)
    picture.plot(camera.dot(center.plus(on_rim)), style)
  }
}

// The stars are far away, so they drift more slowly than the slings when the camera moves.
fn draw_stars(edit frame: Frame, camera: Camera) {
  drift = camera.focus / camera.meters_per_dot / 8
  for row in 0..frame.rows {
    for column in 0..frame.columns {
      hash = (u32.wrap((column + drift) * 7919 + row * row * 104_729) *% 2_654_435_761) >> 12
      if hash % 89 == 0 { frame.put(column, row, ".", palette.faint) }
    }
  }
}

fn draw_cable(edit picture: Picture, camera: Camera, drawn: Sling) {
  planet = drawn.planet
  draw_ring(edit picture, camera, planet.hub(), planet.arm_km, 36, palette.faint)
  for arm in Arm.all {
    end = drawn.motion(Seat { arm, notch: tip }).position
    picture.line(camera.dot(planet.hub()), camera.dot(end), palette.of_planet(planet))
  }
}
