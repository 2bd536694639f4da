// The colors of the game.
import extra/tui { Style }
import ./sling { Planet }

pub const faint = Style { color: :numbered(240) }
pub const good = Style { color: :numbered(83), bold: true }
pub const bad = Style { color: :numbered(203), bold: true }

pub fn of_planet(planet: Planet) -> Style { Style { color: :numbered(planet_color(planet)) } }

table planet_color(planet: Planet) -> u8 {
  :earth   => 39
  :mars    => 167
  :jupiter => 173
  :saturn  => 143
  :uranus  => 73
  :neptune => 69
}
