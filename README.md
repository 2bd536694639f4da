# Slingshot Birthday Mail

A terminal game. Fling a birthday card from Earth to Neptune along a chain of six spinning cables,
before the birthday comes. Every throw drains its sling, catching return mail winds it up again,
and the next card finds the slings as you left them. A round has eight cards, and a score.

    stet build
    tmp/main                       # needs a UTF-8 terminal of at least 80 by 20
    tmp/main --save FILE           # keep the game in another file
    tmp/main --seed 5              # practice: the same angles every round, and nothing is kept
    tmp/main --seed 5 --save FILE  # those angles for each new round, and the game is kept

## How to play
Slide the card ◆ along its arm to a ▲, which marks a notch whose throw can meet the next tip. Time
slows as the moment comes up. Let go when the aim turns green. The gauges show how far the pouch
would be from the tip, and how different its velocity, beside the limits of a catch.

If the card's arm has just swung past, press S to move the card to the other one. That's free, and
works while you aim a parcel too, but not from that parcel's throw until it's lost or reeled in.

Outer notches are faster, but drain more spin. When a sling gets slow, press Tab and throw the
parcel ■ inward to it, in the same way. That takes days, so spread it over several cards.

| Key | |
|-|-|
| ← → or A D | Slide the pouch toward the hub or the tip |
| S | Swap the card to the same notch of the opposite arm |
| Space | Let go |
| Tab | Aim the parcel in place of the card, or go back |
| F | Hurry to the next window |
| P and . | Pause, and step one tick, for play without reflexes |
| R | Return the card to its sender, and start the next |
| E | End the round early, returning every undelivered card |
| ? and Q | Help, and quit |

A card that's on time earns 10 points a star, 1 for each day before the birthday, and 20 times the
streak that includes it. A late one earns 2 a star, and a returned one nothing. Each delivery shows
its postmark trail, which adds up its points. A round ends with a report and the five best totals,
and Enter there starts a new one, at full spin. This run's trails and reports are printed again when
you quit.

Once the terminal has refused output for a second, as a frozen ssh connection does, time stands still
until it takes output again. The game can't know of a freeze while its output is still accepted, so
days go on passing until the buffers on the way have filled. That's about a day on a local terminal,
but can be many more through ssh, and never ends under a tmux or screen that keeps reading.

## Saving
The game is kept in `slingshot/game` under XDG_STATE_HOME, or else under `~/.local/state`. It's saved
at each throw, whenever a card or a round ends or begins, and on Q, Ctrl-C, Ctrl-Z, SIGTERM,
SIGHUP, SIGINT and SIGQUIT. Those signals save even if the terminal is frozen. The next run opens
paused, just where the last save was.

A file that can't be read, is damaged, breaks the rules or is in use is left alone: the program says
why, and exits with 1. If a save fails, the screen says so and play goes on. If the last one fails,
that's said after the trails, and Q exits with 1.

## What's proved, and what's only tested
The proofs cover the game's rules during one run of the program. Which key does what, what's drawn
where, and carrying a game over to the next run are only tested, except where it says so below.

**Letting go.** Proved: a pouch leaves with exactly the position and velocity of its place on the
arm, and flies straight. That velocity is the spin times the distance from the hub, at right angles
to the arm, to within one meter a tick, and each sling's angle moves on by its spin. Where a notch
is at that angle, and how far from the hub, is only tested, since it takes a sine.

**Catching.** Proved: a pouch is caught only within 250 km and 400 km/day of a free tip, and rounding
the readings never turns a catch into a miss, or a miss into a catch. A gauge is never green for a
reading above its limit. No two pouches are ever on one arm. Only tested: that the gauges and the
help show the right readings and limits, and that every throw which comes within the limits is
caught, at its gentlest instant. The tip has to be free when you let go.

**The forecast.** Proved: a throw is caught exactly when its forecast says so, at that instant and
with those readings, unless you return the card in flight, by R or E. The aim is green exactly when
the forecast is a catch. The game also lists windows, which are the times to let go from each notch,
and a throw at any tick of a listed window is caught. Only tested: that no window is left out, that
NOW, the ▲ marks, the timing strip and the advice show them rightly, and where the aim and its ring
are drawn. A forecast is for the tick that's on the screen, so unless you've paused, Space may come
a tick too late.

**Swapping.** Proved: a swap changes nothing in the game but the card's arm, so no spin, angle, date
or score, and it doesn't end a pause. In a round that isn't over, it moves the card exactly when a
pouch is being aimed, and nothing moves the card to the other arm while a parcel is flying or being
reeled in. Two swaps in a row leave the game as it was. A pouch in flight is always headed for the
gap that was forecast, and that gap is to a free tip. The one exception is an older save from after a
swap behind a parcel, where the tip may hold the card, and that parcel is proved to miss. Only tested:
that the screen follows at once, and is the same again after two swaps, the arm that a towed or a
new card has, and that older saves open and go on as they did.

**Spin.** Proved: every throw slows its own sling, unless that has already stopped, and no other.
Within a round, whatever keys are pressed, a sling gains spin only by catching a parcel, and at most
40% of full spin for each. A parcel winds once, and only a new card brings more. A delivery changes
no spin, and posting or returning a card leaves the slings just as they were. How much a throw costs
is only tested.

**Deliveries.** Proved: each is recorded once, with all six postmarks in order, and no key makes the
round forget one. A postmark has the day and the readings of its catch. The stars for those readings,
each card's birthday and the streak follow NOTES.md. Only tested: the trail's text, and that each
trail is shown at its delivery and printed once after Q, Ctrl-C or SIGTERM.

**The round.** Proved: it has at most eight cards, and a card's points follow the rule above, given
its stars. Nothing changes a round that's over. A new round starts only from a report, on Jan 1 at
full spin, with just that report's best totals. Those are the earlier ones with this round's score
put in at most once, in order and after any that it ties with. Only tested: adding up a card's stars
and the round's points, the report's text, and that it's printed once.

**Saving.** Proved: the game asks for a save at each throw, and whenever a card or a round ends or
begins. If a save is unchanged and is accepted, it gives exactly the game that was saved, and going
on from that game starts paused. Only tested: that the file is really written, before the screen
shows the throw, and that the next run reads it, accepts it and goes on from it. So are the save at
each way of quitting, a kill or a power cut, the lock, failed saves, and refusing a file that's
damaged or breaks the rules. Someone who edits a save and recomputes its checksum can still give
themselves spin.

**Time.** Proved: time doesn't pass by itself during a pause, in a dialog, after a delivery or on a
report. While you aim, it never runs faster than usual into a listed window, and F never slows it
down. Only tested: that the game's keys do nothing in a dialog, that it waits while the terminal is
too small or frozen, the slow motion, the tow, when a hurry ends, that no window is rushed through
just after a flight or a tow, and that the terminal is put back.

It isn't proved that the program never panics. Overflow and indexes are checked as it runs, and the
proofs say nothing of a key or a tick that fails such a check.

## Where things are
- Rules: src/space.stet, sling.stet, meeting.stet, line.stet and game.stet, each built on the last.
  best.stet ranks the totals.
- Forecasts and pace: timetable.stet and app.stet.
- Screen: view.stet has the keys and the layout, which holds scene, panel, advice, trail and report.
  outbox.stet writes it to the terminal, and knows when that's frozen.
- Saving: save_file.stet has the file and its lock, and save_format.stet its bytes. What's read is
  checked by game_snapshot.stet and line_audit.stet. saved/ records the layout.
- Tests: each x.tests is beside its x.stet. player.tests presses keys and reads the screen for them.
  runs.tests quits, kills and restarts the whole program on a simulated machine.
  swap.tests follows the S key from the keyboard to the screen. frozen.tests freezes the simulated
  terminal, and test/frozen.stet a real one.
- NOTES.md has the open questions and the smaller rules.
