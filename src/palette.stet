// The colors of the game.
import extra/tui { Style }
import ./sling { Cargo, Planet }

pub const faint = Style { color: :numbered(240) }
pub const muted = Style { color: :numbered(246) }
pub const good = Style { color: :numbered(83), bold: true }
pub const wary = Style { color: :numbered(214) }
pub const bad = Style { color: :numbered(203), bold: true }

pub fn of_planet(planet: Planet) -> Style { Style { color: :numbered(planet_color(planet)) } }

table planet_color(planet: Planet) -> u8 {
  :earth   => 39
  :mars    => 167
  :jupiter => 173
  :saturn  => 143
  :uranus  => 73
  :neptune => 69
}

// A pouch's mark differs in shape as well as color.
pub table mark(cargo: Cargo) -> Str {
  :card   => "◆"
  :parcel => "■"
}

pub table of_cargo(cargo: Cargo) -> Style {
  :card   => Style { color: :numbered(220), bold: true }
  :parcel => Style { color: :numbered(213), bold: true }
}
