// What the screen shows, and what each key does.
import extra/term_ui as ui
import ./advice
import ./app { App, frame_time }
import ./palette
import ./panel
import ./scene

// This runs again after every key or timer, so it changes the state only inside a handler.
pub fn show(edit state: App) {
  centered(() => ui.canvas(height: :fixed(panel.route_rows), (edit frame) => {
    panel.draw_route(edit frame, state.game)
  }))

  ui.canvas((edit frame) => scene.draw(edit frame, state.game.line, state.focus))
  centered(() => {
    ui.canvas(height: :fixed(panel.aiming_rows), (edit frame) => {
      panel.draw_aiming(edit frame, state.game.line, state.timetable)
    })

    ui.column(padding: (1, 0), () => {
      if state.news is some(news) { ui.label(news.text, style: news.style) } else { ui.label("") }
      ui.label(prompt(state))
      ui.label(key_line, style: palette.muted)
    })
  })

  if ui.every("frame", frame_time) { state.next_frame() }
  handle_keys(edit state)
}

fn centered(children: fn()) {
  ui.row(height: :fit, () => {
    ui.spacer()
    ui.column(width: :fixed(panel.width), children: children)
    ui.spacer()
  })
}

fn prompt(state: App) -> Text {
  match state.pace {
    :running => advice.next_move(state.game.line, state.timetable)
    :paused => "Paused. P goes on, and . steps one tick. You can still slide and let go."
    :hurrying(_) => "Hurrying to the next window. F stops."
  }
}

const key_line = "←→ slide  Space let go  Tab card/parcel  F hurry  P pause  Q quit"

fn handle_keys(edit state: App) {
  if ui.is_pressed(:left) or is_letter_pressed('a') { state.obey(:slide(:toward_hub)) }
  if ui.is_pressed(:right) or is_letter_pressed('d') { state.obey(:slide(:toward_tip)) }
  if ui.is_pressed(:char(' ')) { state.obey(:release) }
  if ui.is_pressed(:tab) { state.obey(:switch_pouch) }
  if is_letter_pressed('f') { state.obey(:hurry) }
  if is_letter_pressed('p') { state.obey(:pause) }
  if ui.is_pressed(:char('.')) { state.obey(:step) }
  if is_letter_pressed('q') { ui.quit() }
}

fn is_letter_pressed(letter: Char) -> Bool {
  ui.is_pressed(:char(letter)) or ui.is_pressed(:char(letter.upper_ascii()))
}
