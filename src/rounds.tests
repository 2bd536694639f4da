// A round as the player sees it, from each delivery's trail and points to the report and beyond.
import ./controls { Controls, first_card, second_card }
import ./line
import ./player { Player }
import ./trail

test "a delivery shows its trail, and Enter posts the next card to the same slings" {
  var player = Player.new()
  player.deliver()
  expect player.state.game.card.tows == 0

  slings = player.state.game.line.slings
  player.session.resize(each((80, 24), (80, 20)))
  screen = player.watch(10)
  for row in trail.text(player.state.game.deliveries[0]).lines() { expect screen.contains(row) }
  expect player.press(" r").contains("HAPPY BIRTHDAY!")
  delivered = copy player.state.game
  expect player.press("s") == screen and player.state.game == delivered
  expect player.press("\r").contains("Card 2 of 8 for Uncle Proteus")
  expect player.state.game.line.slings == slings
}

test "a later delivery shows its own trail, and counts its days from its own posting" {
  var player = Player.new()
  player.deliver()
  posted = player.state.game.today()
  screen = player.press("\r")
  expect screen.contains("streak 1") and not screen.contains("caught the card")
  player.deliver()
  expect player.screen().contains("Card 2, for Uncle Proteus on Neptune")
  expect player.screen().contains(" {player.state.game.today() - posted} days on the way")
  expect player.press("\rry").contains("streak 0")
}

test "each trail adds up its points, and the score is their sum" {
  var player = Player.new()
  player.session.resize(each((80, 20), (131, 40)))
  expect player.screen().contains(" score 0")
  player.throw_all(first_card)
  expect player.state.game.line.now == 2645
  expect player.screen()
    .contains("100 (10 stars) + 74 (74 days early) + 20 (streak of 1) = 194 points")
  expect player.press("\r").contains(" score 194")
  player.throw_all(second_card)
  expect player.screen()
    .contains("110 (11 stars) + 59 (59 days early) + 40 (streak of 2) = 209 points")
  expect player.press("\r").contains(" score 403")
}

test "a trail says what Enter will do, and E what the round's total would be" {
  var player = Player.paused()
  player.throw_all(first_card)
  expect player.screen().contains("Enter posts the next card. Q quits.")
  expect player.press("\re").contains("The round's total will be 194 points.")

  player = Player.paused()
  _ = player.press("ry".repeat(7))
  player.throw_all(first_card)
  expect player.screen().contains("Enter shows the round's report. Q quits.")
}

test "eight returned cards end the round, and the widest title fits before that" {
  var player = Player.new()
  player.session.resize((80, 20))
  screen = player.press("ry".repeat(7))
  expect screen.contains("Card 8 of 8 for the twins Sao and Neso  birthday in 100 days  ")
  expect screen.contains("Jan 1  streak 0") and screen.contains("score 0")
  expect player.press("r").contains("the round will be over")
  ended = player.press("y")
  expect ended.count("returned") == 8 and ended.contains("1.    0  ← this round")
}

test "the last card's trail comes before the report, where only Enter changes anything" {
  var player = Player.new()
  _ = player.press("ry".repeat(7))
  player.throw_all(first_card)
  expect player.screen().contains("= 194 points") and not player.screen().contains("Total")
  expect player.press("\r").contains("the twins Sao and Neso    on time      10      194")
  ended = copy player.state.game
  _ = player.press("ads \t.fprye?")
  expect player.watch(5).contains("1.  194  ← this round") and player.state.game == ended
}

test "a new round keeps only the best totals, and five of them fit the smallest screen" {
  var player = Player.new()
  player.session.resize((80, 20))
  player.throw_all(first_card)
  screen = player.press("\r" + "ry".repeat(7) + "\r")
  expect screen.contains("Card 1 of 8") and screen.contains("Jan 1  streak 0")
  expect screen.contains("score 0") and screen.count("100%") == 6
  expect player.state.game.line == line.Line.new(1)

  ended = player.press(("ry".repeat(8) + "\r").repeat(3) + "ry".repeat(8))
  expect ended.contains("1.  194  ") and ended.contains("5.    0  ← this round")
  expect ended.contains("Outcome") and ended.contains("Enter starts a new round")
  expect not player.press("\r" + "ry".repeat(8)).contains("this round")
}

test "a new round has all its marks, even after one with the same angles and no throw" {
  var player = Player.new()
  opening = player.screen()
  player.wait_until(600)
  expect player.press("ey\r") == opening
}

test "without a seed, a new round has new angles" {
  var player = Player.new(none)
  first = player.state.game.line.slings
  expect player.press("ry".repeat(8) + "\r").contains("Card 1 of 8")
  expect player.state.game.line.slings != first
}
