// What the screen shows, and what each key does.
import extra/term_ui as ui
import ./advice
import ./app { App }
import ./game {
  Delivery, Report, cards_per_round, late_points_per_star, points_per_star, points_per_streak,
}
import ./meeting { catch_km, catch_km_per_day }
import ./pace { frame_time }
import ./palette
import ./panel
import ./report
import ./scene
import ./sling { winding_percent }
import ./trail

// This runs again after every key or timer, so it changes the state only inside a handler.
pub fn show(edit state: App, is_frozen: Bool) {
  // Whatever keys are pressed, a round's lost spin never returns for free, and no delivery is
  // forgotten.
  claim state.has_played_fair_since(old state)

  // No time passes by itself behind a frozen terminal.
  claim if is_frozen { App.next_frame never called }

  handle_suspend_key(edit state)
  ui.with_size(children: (columns, rows) => {
    if columns >= panel.width and rows >= fewest_rows { return show_game(edit state, is_frozen) }

    // The frame timer isn't running here, so no days are lost.
    ui.text("The game waits for a terminal of at least {panel.width} by {fewest_rows}. Q quits.")
    show_save_failure(state.save_failure)
    if is_letter_pressed('q') { ui.quit() }
  })
}

const fewest_rows = 20

fn show_game(edit state: App, is_frozen: Bool) {
  claim state.has_played_fair_since(old state)

  centered(() => ui.canvas(height: :fixed(panel.route_rows), (edit frame) => {
    panel.draw_route(edit frame, state.game)
  }))

  ui.canvas((edit frame) => {
    scene.draw(edit frame, state.game.line, state.focus)
    panel.draw_score(edit frame, state.game)
  })

  centered(() => {
    ui.canvas(height: :fixed(panel.aiming_rows), (edit frame) => {
      panel.draw_aiming(edit frame, state.game.line, state.outlook.timetable)
    })

    ui.column(padding: (1, 0), () => {
      show_save_failure(state.save_failure)
      if state.headline() is some(news) {
        ui.label(news.text, style: news.style)
      } else {
        ui.label("")
      }

      show_advice_and_keys(state)
    })
  })

  if ui.every("frame", frame_time) and not is_frozen { state.next_frame() }
  match state.dialog {
    some(:help) => help_dialog(edit state)
    some(:confirm_return) => return_dialog(edit state)
    some(:confirm_end) => end_dialog(edit state)
    none => if state.game.report() is some(ended) {
      report_dialog(edit state, ended)
    } else if state.game.delivery() is some(delivery) {
      trail_dialog(edit state, delivery)
    } else {
      handle_keys(edit state)
    }
  }
}

fn show_save_failure(failure: Text?) {
  if failure is some(reason) {
    ui.label("The game couldn't be saved: {reason}.", style: palette.bad)
  }
}

fn centered(children: fn()) {
  ui.row(height: :fit, () => {
    ui.spacer()
    ui.column(width: :fixed(panel.width), children: children)
    ui.spacer()
  })
}

// Under a trail or a report the two rows are blank, so that the picture stays where it was.
fn show_advice_and_keys(state: App) {
  words = advice.next_move(state)
  ui.label(words else "")
  if words is none {
    ui.label("")
  } else if state.pace is :paused {
    ui.label(paused_line)
  } else {
    ui.label(key_line, style: palette.muted)
  }
}

const key_line = "←→ slide  S swap  Space let go  Tab parcel  F hurry  P pause  ? help  Q quit"
const paused_line = "Paused. P go  . step  ←→ move  S swap  Space throw  Tab parcel  ? help  Q quit"

fn handle_keys(edit state: App) {
  claim state.has_played_fair_since(old state)

  if ui.is_pressed(:left) or is_letter_pressed('a') { state.obey(:slide(:toward_hub)) }
  if ui.is_pressed(:right) or is_letter_pressed('d') { state.obey(:slide(:toward_tip)) }
  if is_letter_pressed('s') { state.obey(:swap_arm) }
  if ui.is_pressed(:char(' ')) { state.obey(:release) }
  if ui.is_pressed(:tab) { state.obey(:switch_pouch) }
  if is_letter_pressed('f') { state.obey(:hurry) }
  if is_letter_pressed('p') { state.obey(:pause) }
  if ui.is_pressed(:char('.')) { state.obey(:step) }
  if is_letter_pressed('r') { state.obey(:open(:confirm_return)) }
  if is_letter_pressed('e') { state.obey(:open(:confirm_end)) }
  if ui.is_pressed(:char('?')) { state.obey(:open(:help)) }
  if is_letter_pressed('q') { ui.quit() }
}

// Ctrl-Z saves from any screen, and then goes on to suspend the program. That writes to the
// terminal directly, so a frozen one could keep a later signal from saving.
fn handle_suspend_key(edit state: App) {
  claim state.has_played_fair_since(old state)

  ui.intercept_keys(event => {
    if event is :key(:char('z'), :ctrl) { state.ask_for_save() }
    false
  })
}

// Draws a dialog, in which Q still quits. It may cover the whole screen, so it repeats the news of
// a failed save.
fn dialog(title: Str, keys: Str, save_failure: Text?, children: fn()) {
  ui.dialog(title, title, width: :fixed(panel.width - 4), children: () => {
    children()
    if save_failure is none { ui.label("") } else { show_save_failure(save_failure) }
    ui.label(keys, style: palette.of_cargo(:card), align: :center)
    if is_letter_pressed('q') { ui.quit() }
  })
}

// This just fits a screen of 20 rows.
const help_text = """
  Get the card ◆ to Neptune before the birthday, from sling to sling.
  A pouch flies off with the velocity of its place on the arm. The next
  tip catches it only within {catch_km} km, and {catch_km_per_day} km/day of its own velocity.
  Slide it to a ▲ (a △ is narrow), and let go when the aim turns green.
  Every throw drains its sling, most of all from the tip, and the next
  card finds it that way. To win back {winding_percent}%, throw the parcel ■ inward
  from the next sling, to the arm that isn't holding the card.

  A round has {cards_per_round} cards. One on time earns {points_per_star} points a star, 1 a day early,
  and {points_per_streak} times its streak. A late one earns {late_points_per_star} a star, a returned one 0.
  Each throw and quitting save the game, except in practice (just --seed).

    ← → or A D  slide the pouch        F  hurry to the next window
    S           swap the card's arm    P  pause, and . steps one tick
    Space       let go                 R  return the card to its sender
    Tab         aim card or parcel     E  end the round early
  """

fn help_dialog(edit state: App) {
  claim state.has_played_fair_since(old state)

  keys = "Enter plays. ? brings this help back. Q quits."
  dialog("Slingshot Birthday Mail", keys, copy state.save_failure, () => {
    for row in help_text.lines() { ui.label(row) }
    if ui.is_pressed(:enter) or ui.is_pressed(:escape) { state.obey(:close_dialog) }
  })
}

fn return_dialog(edit state: App) {
  claim state.has_played_fair_since(old state)

  dialog("Return to sender?", "Y returns it. N keeps it.", copy state.save_failure, () => {
    ui.text("{state.game.card.recipient()} will get no card, and your streak will end.")
    ui.text(
      if state.game.card.is_last() {
        "It's the last card, so the round will be over."
      } else {
        "A new card and new parcels come in. The slings stay as they are."
      }
    )

    if is_letter_pressed('y') { state.obey(:next_card) }
    if is_letter_pressed('n') or ui.is_pressed(:escape) { state.obey(:close_dialog) }
  })
}

fn end_dialog(edit state: App) {
  claim state.has_played_fair_since(old state)

  dialog("End the round?", "Y ends it. N plays on.", copy state.save_failure, () => {
    ui.text("Every card that hasn't been delivered will count as returned.")
    ui.text("The round's total will be {state.game.score().with_noun("point", "points")}.")
    if is_letter_pressed('y') { state.obey(:end_round) }
    if is_letter_pressed('n') or ui.is_pressed(:escape) { state.obey(:close_dialog) }
  })
}

fn trail_dialog(edit state: App, delivery: Delivery) {
  claim state.has_played_fair_since(old state)

  next = if delivery.card.is_last() { "shows the round's report" } else { "posts the next card" }
  dialog("Delivered", "Enter {next}. Q quits.", copy state.save_failure, () => {
    for runs in trail.rows(delivery) { ui.styled_text(runs, wraps: false, align: :center) }
    if ui.is_pressed(:enter) { state.obey(:next_card) }
  })
}

fn report_dialog(edit state: App, ended: Report) {
  claim state.has_played_fair_since(old state)

  dialog("The round is over", "Enter starts a new round. Q quits.", copy state.save_failure, () => {
    ui.column(padding: (8, 0), () => {
      for row in report.rows(ended) { ui.label(row.text, style: row.style) }
    })

    if ui.is_pressed(:enter) { state.obey(:next_round) }
  })
}

fn is_letter_pressed(letter: Char) -> Bool {
  ui.is_pressed(:char(letter)) or ui.is_pressed(:char(letter.upper_ascii()))
}
