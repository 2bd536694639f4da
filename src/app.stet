// The state of a sitting at the game.
import ./sling { Planet, Sling }

pub type App { pub readonly slings: List<Sling> }

pub const frame_time = 30ms

pub fn App.new() -> App {
  App { slings: Planet.all.map(planet => Sling.new(planet, 0)) }
}

pub fn App.next_frame(edit self) { @slings = @slings.map(turning => turning.after(3)) }
