// The picture of space: two neighboring slings, among the stars.
import extra/tui { Frame, Style }
import ./dots { Dot, Picture, dots_across, dots_down }
import ./palette
import ./sling { Arm, Seat, Sling, tip }
import ./space { Vector, full_turn, meters_per_km }

// How much of space the picture shows, at least. It's two slings and a margin.
const view_width = 8000 * meters_per_km
const view_height = 2550 * meters_per_km

// `focus` is the x that's in the middle of the picture, and `middle` is its dot.
data Camera { focus: Int, middle: Dot, meters_per_dot: Int }

fn Camera.dot(self, position: Vector) -> Dot {
  Dot {
    x: @middle.x + (position.x - @focus).floor_div(@meters_per_dot),
    y: @middle.y - position.y.floor_div(@meters_per_dot),
  }
}

// Writes text that's centered on a position.
fn Camera.put(self, edit frame: Frame, position: Vector, text: Str, style: Style) {
  (column, row) = @dot(position).cell()
  frame.put(column - text.char_count() / 2, row, text, style)
}

pub fn draw(edit frame: Frame, slings: [Sling], focus: Int) {
  (width, height) = (frame.columns * dots_across, frame.rows * dots_down)
  if width == 0 or height == 0 { return }
  meters_per_dot = max(view_width.ceil_div(width), view_height.ceil_div(height))
  camera = Camera { focus, middle: Dot { x: width / 2, y: height / 2 - 1 }, meters_per_dot }

  draw_stars(edit frame, camera)
  var picture = Picture.new()
  for each_sling in slings { draw_cable(edit picture, camera, each_sling) }
  picture.draw(edit frame)
  for each_sling in slings {
    planet = each_sling.planet
    camera.put(edit frame, planet.hub(), "●", palette.of_planet(planet))
  }
}

// The stars are far away, so they drift more slowly than the slings when the camera moves.
fn draw_stars(edit frame: Frame, camera: Camera) {
  drift = camera.focus / camera.meters_per_dot / 8
  for row in 0..frame.rows {
    for column in 0..frame.columns {
      hash = (u32.wrap((column + drift) * 7919 + row * row * 104_729) *% 2_654_435_761) >> 12
      if hash % 53 == 0 { frame.put(column, row, ".", palette.faint) }
    }
  }
}

fn draw_cable(edit picture: Picture, camera: Camera, drawn: Sling) {
  planet = drawn.planet
  marks = 36
  for mark in 0..marks {
    on_rim = space.pointing(full_turn * mark / marks, planet.arm_km * meters_per_km)
    picture.plot(camera.dot(planet.hub().plus(on_rim)), palette.faint)
  }

  for arm in Arm.all {
    end = drawn.motion(Seat { arm, notch: tip }).position
    picture.line(camera.dot(planet.hub()), camera.dot(end), palette.of_planet(planet))
  }
}
