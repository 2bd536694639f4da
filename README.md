# Slingshot Birthday Mail

A terminal game. Fling a birthday card from Earth to Neptune along a chain of six spinning cables,
before the birthday comes. Every throw drains its sling, catching return mail winds it up again,
and the next card finds the slings as you left them.

    stet build
    tmp/main             # needs a UTF-8 terminal of at least 80 by 20
    tmp/main --seed 5    # the same starting angles every time

## How to play
Slide the card ◆ along its arm to a ▲, which marks a notch whose throw can meet the next tip. Time
slows as the moment comes up. Let go when the aim turns green. The gauges show how far the pouch
would be from the tip, and how different its velocity, beside the limits of a catch.

Outer notches are faster, but drain more spin. When a sling gets slow, press Tab and throw the
parcel ■ inward to it, in the same way. That takes days, so spread it over several cards.

| Key | |
|-|-|
| ← → or A D | Slide the pouch toward the hub or the tip |
| Space | Let go |
| Tab | Aim the parcel in place of the card, or go back |
| F | Hurry to the next window |
| P and . | Pause, and step one tick, for play without reflexes |
| R | Return the card to its sender, and start the next |
| ? and Q | Help, and quit |

Each delivery shows its postmark trail. All of them are printed again when you quit.

## What's proved, and what's only tested
The proofs reach from the slings up to the commands that the keys give. Which key gives which
command, and what's drawn where, is only tested.

**Letting go.** Proved: a pouch leaves with exactly the position and velocity of its place on the
arm, and flies straight. That velocity is the spin times the distance from the hub, at right angles
to the arm, to within one meter a tick, and each sling's angle moves on by its spin. Where a notch
is at that angle, and how far from the hub, is only tested, since it takes a sine.

**Catching.** Proved: a pouch is caught only within 250 km and 400 km/day of a free tip, and the
rounded readings are within those limits exactly when the true values are. A gauge is green only if
its reading is within the limit that it's given. No two pouches are ever on one arm. Only tested: the
numbers that the gauges and the help show, and, against a separate model, that a throw which comes
within the limits is caught, at its gentlest instant.

**The forecast.** Proved: a throw is caught exactly when its forecast says so, at that instant and
with those readings. Only time touches a pouch in flight, unless it's a card that you return. The
aim's color is green exactly for such a throw. Every tick of every listed window is such a throw,
and the list is never out of date. Only tested: that no window is left out, that NOW, the ▲ marks,
the timing strip and the advice show them rightly, and where the aim and its ring are drawn. A
forecast is for the tick that's on the screen, so a key that comes after the next frame may be too
late.

**Spin.** Proved: every throw slows its own sling, unless that has already stopped, and no other.
Whatever keys are pressed, a sling gains spin only by catching a parcel, and at most 40% of full
spin for each. A parcel winds once, and only a new card brings more. A delivery changes no spin, and
posting or returning a card leaves the slings just as they were. How much a throw costs is only
tested.

**Deliveries.** Proved: each is recorded once, with all six postmarks in order, and no key makes the
game forget one. A postmark has the day and the readings of its catch. The stars for those readings,
each later card's birthday and the streak follow NOTES.md. Only tested: the first card's birthday,
the trail's text, and that each trail is shown at its delivery and printed after Q, Ctrl-C or SIGTERM.

**Time.** Proved: a frame changes nothing in the game during a pause, in a dialog or after a
delivery. While you aim, no frame that's faster than usual reaches a window that's listed, and F
never sets a slower pace. Only tested: that the game's keys do nothing in a dialog, that it waits
while the terminal is too small, the slow motion, the tow, when a hurry ends, that no window is
rushed through just after a flight or a tow, and that the terminal is put back.

Overflow and indexes are checked at run time, and the proofs say nothing of a call that fails such a
check.

## Where things are
- Rules: src/space.stet, sling.stet, meeting.stet, line.stet and game.stet, each built on the last.
- Forecasts and pace: timetable.stet and app.stet.
- Screen: view.stet has the keys and the layout, which holds scene, panel, advice and trail.
- Tests: each x.tests is beside its x.stet. player.tests presses keys and reads the screen for them.
- NOTES.md has the open questions and the smaller rules.
