// What the screen shows, and what each key does.
import extra/term_ui as ui
import ./app { App, frame_time }
import ./scene
import ./sling { Planet }

// This runs again after every key or timer, so it changes the state only inside a handler.
pub fn show(edit state: App) {
  ui.canvas((edit frame) => scene.draw(edit frame, state.slings, Planet.mars.hub().x / 2))
  if ui.every("frame", frame_time) { state.next_frame() }
  if ui.is_pressed(:char('q'), help: "quit") { ui.quit() }
  ui.key_help()
}
