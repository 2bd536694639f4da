// The dialogs that a key opens: the help, and the questions of R and E.
import ./controls { Controls, first_card, second_card }
import ./player { Player }

test "neither time nor the game's keys change anything in a dialog, and play goes on after it" {
  (opens, closes) =
    each(("?", "\r"), ("?", "\x1b"), ("r", "n"), ("R", "\x1b"), ("e", "N"), ("E", "\x1b"))
  var player = Player.new()
  _ = player.press(each("", "f", " "))  // While aiming, hurrying or flying.
  _ = player.press(opens)
  before = copy player.state.game
  for key in ["", ".", " ", "a", "d", "s", "\t", "f", "p"] {
    _ = player.press(key)
    _ = player.watch(2)
    expect player.state.game == before
  }

  _ = player.press(closes)
  expect player.state.game == before
  _ = player.watch(1)
  expect player.state.game.line.now > before.line.now
}

test "Q quits from a dialog, and from a terminal that's too small" {
  var player = Player.new()
  (size, keys) = each(((80, 24), "?"), ((80, 24), "r"), ((80, 24), "e"), ((40, 10), ""))
  player.session.resize(size)
  _ = player.screen()
  _ = player.press(keys + "q")
  expect player.session.has_quit()
}

test "R asks before it returns the card" {
  var player = Player.new()
  expect player.press("r").contains("Return to sender?")
  expect player.press("n").contains("Card 1")
  expect player.press("ry").contains("Card 2")
}

test "returning a card keeps the lost spin, the date and the angles, whatever the card is doing" {
  var player = Player.new()
  _ = player.press("dddddd ")
  player.wait_until(each(0, 300, 2000))
  left = copy player.state.game.line
  screen = player.press("ry")
  expect screen.contains("Card 2") and screen.contains(" 80%") and screen.count("100%") == 5
  expect player.state.game.line.slings == left.slings and player.state.game.line.now == left.now
}

test "E asks, and then counts the undelivered cards as returned" {
  var player = Player.new()
  player.throw_all(first_card)
  _ = player.press("\r")
  player.throw_all(second_card)
  _ = player.press("\r" + each("", " ", "\t"))  // With the card aimed or flying, or a parcel aimed.
  before = copy player.state.game
  expect player.press("e").contains("End the round?")
  expect player.press("n").contains("Card 3 of 8") and player.state.game == before

  ended = player.press("ey")
  expect ended.contains("Grandma Thalassa          on time      10      194")
  expect ended.contains("Uncle Proteus             on time      11      209")
  expect ended.count("returned      0        0") == 6
  expect ended.contains("Total                                          403")
  expect ended.contains("1.  403  ← this round") and not ended.contains(" 2. ")
  expect player.watch(5) == ended
}
