import random
import ./app { App }
import ./commands { Command }
import ./controls { Controls, first_card, second_card }
import ./player { Player }
import ./screen_rows { marks_on }

// A second round, with two cards delivered, one returned, and the fourth in flight.
fn game_in_play() -> Game {
  var player = Player.new()
  _ = player.press("ey\r")
  player.throw_all(first_card)
  _ = player.press("\r")
  player.throw_all(second_card)
  _ = player.press("\rry ...")
  player.state.game
}

test "a save that's cut short, or has any one byte changed, is refused" {
  game = game_in_play()
  saved = encode(game)
  expect decode(saved) == game
  for at in 0..saved.size {
    flaw: Flaw = if at < label.size { :not_a_save } else { :damaged }
    expect decode(saved[..at]) fails e and e == flaw
    var changed = copy saved
    changed[at] ^= 1
    expect decode(changed) fails e and e == flaw
  }
}

test "a state that the rules forbid is refused, though its checksum is right" {
  body = json.encode(game_in_play().snapshot())
  for (right, wrong) in [
    (`"planet":"neptune","angle"`, `"planet":"uranus","angle"`),
    (`"spin":13900`, `"spin":13901`),
    (`"stop":0`, `"stop":1`),
    (`"parcels_caught":[0,`, `"parcels_caught":[4,`),
    (`"age":3`, `"age":4`),
    (`"number":4`, `"number":9`),
    (`"number":4`, `"number":2`),
    (`"number":4`, `"number":3`),  // With no card returned, the streak would have gone on.
    (`"number":2`, `"number":1`),
    (`"birthday":100`, `"birthday":101`),
    (`"birthday":162`, `"birthday":163`),
    (`"day":4,`, `"day":40,`),
    (`"day":26,"streak"`, `"day":25,"streak"`),
    (`"km":160`, `"km":251`),
    (`"km":160`, `"km":-1`),
    (`"tows":0`, `"tows":72057594037927936`),
    (`"parcels_caught":0`, `"parcels_caught":7`),
    (`"streak":2`, `"streak":3`),
    (`"streak":0`, `"streak":1`),
    (`"totals":[0]`, `"totals":[0,1]`),
    (`"totals":[0]`, `"totals":[0,0,0,0,0,0]`),
    (`"totals":[0]`, `"totals":[9999]`),
    (`"is_over"`, `"lives":9,"is_over"`),
  ] {
    expect body.contains(right)
    expect decode(with_header(body.bytes.replace_first(right, wrong))) fails :forbidden
  }
}

// Returns a move for a player who mostly aims well, but also wastes throws, dawdles and gives up.
fn next_command(app: App, edit rng: random.Rng) -> Command {
  if app.game.is_over { return :next_round }
  if app.game.delivery() is not none { return :next_card }
  match rng.below(12_000) {
    0 => return :next_card
    1 if rng.below(4) == 0 => return :end_round
    2..=3 => return :release
    4..=12 => return :switch_pouch
    13..=24 => return :swap_arm
    else => {}
  }

  aim = app.game.line.aim() else return :step
  match app.outlook.timetable.windows.first() {
    some(next) if next.notch > aim.seat.notch => :slide(:toward_tip)
    some(next) if next.notch < aim.seat.notch => :slide(:toward_hub)
    some(next) if next.first <= app.game.line.now => :release
    else => :step
  }
}

test "wherever play leads, the save opens as the same game" {
  set_time_limit(120s)
  seed = each(0..4)
  var app = App.new(seed), rng = random.new(seed)
  for turn in 0..60_000 {
    command = next_command(app, edit rng)
    (news, was_aiming) = (app.headline(), app.game.line.is_aiming())
    app.obey(command)
    is_notable =
      command is not :step or app.headline() != news or app.game.line.is_aiming() != was_aiming
    if is_notable or turn % 101 == 0 { expect decode(encode(app.game)) == app.game }
  }

  expect app.printouts.size > 3
}

// The program wrote this before there were swaps. Mars holds the card, and a parcel is on its way.
const save_from_before_swaps = [
  "slingshot 97f22d56\n",
  `{"line":{"slings":[{"planet":"earth","angle":3705627,"spin":13603},`,
  `{"planet":"mars","angle":5280474,"spin":18800},`,
  `{"planet":"jupiter","angle":3187754,"spin":13594},`,
  `{"planet":"saturn","angle":735465,"spin":16700},`,
  `{"planet":"uranus","angle":1117160,"spin":12300},`,
  `{"planet":"neptune","angle":483549,"spin":13900}],`,
  `"now":1778,"stop":1,"card_seat":{"arm":"first","notch":20},`,
  `"activity":{"flying":{"cargo":"parcel",`,
  `"pouch":{"position":{"x":10753981,"y":-977267},"velocity":{"x":-13587,"y":73}},`,
  `"age":3,"meeting":{"ticks":390,"arm":"second","gap":{"km":100,"km_per_day":335}}}},`,
  `"has_parcel":[true,false,true,true,true,false],"parcels_caught":[0,0,0,0,0,0]},`,
  `"card":{"number":1,"birthday":100,"postmarks":[{"planet":"earth","day":0},`,
  `{"planet":"mars","day":4,"gap":{"km":160,"km_per_day":259}}],"tows":0,"parcels_caught":0},`,
  `"deliveries":[],"streak":0,"is_over":false,"earlier_best":{"totals":[]}}`,
]

test "a game that was saved before there were swaps goes on as it did then" {
  var player = Player.resume(decode(save_from_before_swaps.join("")), none)
  player.wait_until(2165)
  expect player.screen().contains("Mars caught the parcel, 100 km and 335 km/day off")
  player.throw_all([(15, 2495)])
  expect player.screen().contains("Jupiter caught the card, 65 km and 296 km/day off.")
  expect player.state.game.line.now == 2922
}

// The program wrote this when S still worked while a parcel was on its way to a miss. The parcel
// will pass the tip that the card has left, well within the limits.
const save_after_swap_in_flight = [
  "slingshot e1e63175\n",
  `{"line":{"slings":[{"planet":"earth","angle":4278662,"spin":15600},`,
  `{"planet":"mars","angle":3259619,"spin":18273},`,
  `{"planet":"jupiter","angle":60787,"spin":13900},`,
  `{"planet":"saturn","angle":4526365,"spin":16700},`,
  `{"planet":"uranus","angle":3909260,"spin":12300},`,
  `{"planet":"neptune","angle":3638849,"spin":13900}],`,
  `"now":2005,"stop":0,"card_seat":{"arm":"second","notch":14},`,
  `"activity":{"flying":{"cargo":"parcel",`,
  `"pouch":{"position":{"x":5294883,"y":-863601},"velocity":{"x":-16040,"y":-1039}},`,
  `"age":10,"meeting":{"ticks":333,"arm":"second","gap":{"km":2355,"km_per_day":3401}}}},`,
  `"has_parcel":[false,true,true,true,true,false],"parcels_caught":[0,0,0,0,0,0]},`,
  `"card":{"number":1,"birthday":100,"postmarks":[{"planet":"earth","day":0}],`,
  `"tows":0,"parcels_caught":0},`,
  `"deliveries":[],"streak":0,"is_over":false,"earlier_best":{"totals":[]}}`,
]

test "a game that was saved after a swap in flight opens where it was, and its parcel misses" {
  saved = save_after_swap_in_flight.join("")
  var player = Player.resume(decode(saved), none)
  expect player.state.game.line.now == 2005 and encode(player.state.game) == saved.bytes
  for tick in [2006, 2327, 2328, 2330, 2387] {
    player.wait_until(tick)
    expect player.state.game.line.is_parcel_flying()
    expect decode(encode(player.state.game)) == player.state.game
  }

  missed = player.press(".")
  expect missed.contains("The parcel missed") and marks_on(missed)[0].starts_with("in 3.5 days:")
}
