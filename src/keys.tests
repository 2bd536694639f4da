// What the keys do in play. S has swap.tests, and the keys that are refused have commands.tests.
import ./controls { Controls }
import ./player { Player }

test "the arrows and letters slide the card, and Space lets it go" {
  var player = Player.new()
  _ = player.press("\x1b[C\x1b[CdD\x1b[Da")
  expect player.state.game.line.card_seat.notch == 16
  _ = player.press(" ")
  expect player.state.game.line.activity is :flying(_)
}

test "Tab loads the parcel, and puts it back" {
  var player = Player.new()
  _ = player.press("\t")
  expect player.state.game.line.activity is :aiming_parcel(_)
  _ = player.press("\t")
  expect player.state.game.line.activity is :aiming_card
}

test "P stops the clock, a dot steps it, and F hurries it until it's pressed again" {
  var player = Player.new()
  _ = player.press("p")
  expect player.watch(10).contains("Paused.") and player.state.game.line.now == 0
  _ = player.press("..")
  expect player.watch(10).contains("Paused.") and player.state.game.line.now == 2

  // A hurry ends when a window is near, so this one starts after the first has passed.
  player.wait_until(200)
  _ = player.press("f")
  expect player.watch(1).contains("Hurrying") and player.state.game.line.now == 215
  _ = player.press("f")
  expect not player.watch(1).contains("Hurrying") and player.state.game.line.now == 218
}

test "a key that has no job changes nothing" {
  var player = Player.new()
  before = copy player.state.game
  for key in "bcghijklmnotuvwxyzY0123456789,/\r".chars {
    _ = player.press("{key}")
    expect player.state.game == before and player.state.pace is :running
    expect player.state.dialog is none and not player.session.has_quit()
  }
}

type Choices = List<u8> where it.size <= 40

test "no keys and no size of terminal bring the game down" (
  choices: Choices,
  columns: u8,
  rows: u8,
) {
  set_time_limit(120s)
  var player = Player.new()
  player.session.resize((70 + columns % 60, 18 + rows % 30))
  _ = player.screen()
  for choice in choices {
    events = player.session.active_events()
    player.session.send_event(events[choice % events.size])
    _ = player.watch(1)
    for _ in 0..choice / 4 { player.state.next_frame() }
  }

  expect not player.screen().is_blank()
}
