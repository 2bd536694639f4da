// The layout: what's on the screen, and that it fits.
import ./controls { Controls, first_card }
import ./player { Player }
import ./screen_rows { scene_on }

test "two slings are on the screen, and they turn" {
  var player = Player.new()
  start = player.screen()
  expect scene_on(start).count("●") == 2 and player.watch(1) != start
}

test "the picture follows the card to the next leg" {
  var player = Player.new()
  for _ in 0..2 { player.throw_mid_window() }
  expect player.state.game.line.stop == 2
  picture = scene_on(player.watch(40))
  expect picture.count("●") == 2 and picture.count("◆") == 1
}

test "the screen shows the birthday, each sling's spin, the throw's cost and the limits of a catch" {
  var player = Player.new()
  screen = player.screen()
  expect screen.contains("Card 1 of 8 for Grandma Thalassa  birthday in 100 days")
  expect screen.count("100%") == 6 and screen.contains("Earth ◆") and screen.contains("Mars ■")
  expect screen.contains("1255 km/day -9.8% spin")
  expect screen.contains("/ 250 km") and screen.contains("/ 400 km/day")
  expect player.press(" ").contains(" 90%")
}

test "both lines of keys name S, and fit the smallest screen" {
  var player = Player.new()
  player.session.resize((80, 20))
  _ = player.screen()
  keys = player.press(each("", "p")).lines()[19]
  expect keys.contains("  S swap  ") and keys.ends_with("? help  Q quit")
}

test "a pause leaves the advice on the screen" {
  var player = Player.new()
  player.session.resize((80, 20))
  screen = player.press("p")
  expect screen.contains(paused_line) and screen.contains("Slide the card → to a ▲")
}

test "the advice and the keys are hidden under a report or a trail, and come back after Enter" {
  var player = Player.new()
  rows = each(20, 24, 40)
  player.session.resize((80, rows))
  _ = player.screen()
  if each(false, true) { player.throw_all(first_card) } else { _ = player.press("pey") }

  // A run that opens here is paused, and so would have the other line of keys.
  if each(false, true) { player.state = App.resume(player.state.game, 1) }
  (screen, game) = (player.screen(), copy player.state.game)
  expect ["Slide", "Delivered!", "←→", "Paused", "? help"].all(words => not screen.contains(words))
  expect player.press("s") == screen and player.state.game == game

  next = player.press("\r").lines()
  expect next[rows - 2].contains("Slide the card") and next[rows - 1].contains(key_line)
}

test "the help fits, and stops the clock" {
  var player = Player.new()
  player.session.resize(each((80, 24), (80, 20)))
  screen = player.press("?")
  expect ["10 points a star", "save the game", "E  end the round", "Enter plays"].all(
    words => screen.contains(words)
  )
  expect screen.contains("S           swap the card's arm")
    and screen.contains("? brings this help")
  for row in help_text.lines() { expect screen.contains(row) }
  expect screen.contains("within 250 km, and 400 km/day") and screen.contains("win back 40%")
  _ = player.watch(10)
  expect player.state.game.line.now == 0
}

test "the game waits while the terminal is too small" {
  var player = Player.new()
  player.session.resize(each((79, 24), (80, 19)))
  _ = player.screen()  // A resize is drawn at once, before the next frame is due.
  expect player.watch(10).contains("at least 80 by 20") and player.state.game.line.now == 0
  player.session.resize((80, 20))
  expect player.watch(10).contains("Card 1") and player.state.game.line.now > 0
}
