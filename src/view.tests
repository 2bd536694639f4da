// A Session runs the view with no terminal.

type Player { state: App, session: ui.Session }

fn Player.new(size: (Int, Int) = (80, 24)) -> Player {
  var player = Player { state: App.new(1), session: ui.Session.new(size) }
  _ = player.screen()
  player
}

fn Player.screen(edit self) -> Text {
  frame = @session.render((edit provider) => with ui.View = edit provider { show(edit @state) })
  frame.text()
}

fn Player.press(edit self, keys: Str) -> Text {
  @session.send_keys(keys)
  @screen()
}

fn Player.watch(edit self, frames: Size) -> Text {
  for _ in 0..frames {
    @session.advance(frame_time)
    _ = @screen()
  }

  @screen()
}

test "two slings are on the screen, and they turn" {
  var player = Player.new()
  start = player.screen()
  expect start.count("●") == 2 and player.watch(1) != start
}

test "the arrows and letters slide the card, and Space lets it go" {
  var player = Player.new()
  _ = player.press("\x1b[C\x1b[CdD\x1b[Da")
  expect player.state.game.line.card_seat.notch == 16
  _ = player.press(" ")
  expect player.state.game.line.activity is :flying(_)
}

test "Tab loads the parcel, and puts it back" {
  var player = Player.new()
  _ = player.press("\t")
  expect player.state.game.line.activity is :aiming_parcel(_)
  _ = player.press("\t")
  expect player.state.game.line.activity is :aiming_card
}
