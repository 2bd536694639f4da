# Slingshot Birthday Mail

A terminal game. Fling a birthday card from Earth to Neptune along a chain of six spinning cables,
before the birthday comes. Every throw drains its sling, catching return mail winds it up again,
and the next card finds the slings as you left them.

    stet build
    tmp/main             # needs a UTF-8 terminal of at least 80 by 20
    tmp/main --seed 5    # the same starting angles every time

## How to play
Slide the card ◆ along its arm to a ▲, which marks a notch whose throw can meet the next tip. Time
slows as the moment comes up. Let go when the aim turns green. The gauges show how far the pouch
would be from the tip, and how different its velocity, beside the limits of a catch.

Outer notches are faster, but drain more spin. When a sling gets slow, press Tab and throw the
parcel ■ inward to it, in the same way. That takes days, so spread it over several cards.

| Key | |
|-|-|
| ← → or A D | Slide the pouch toward the hub or the tip |
| Space | Let go |
| Tab | Aim the parcel in place of the card, or go back |
| F | Hurry to the next window |
| P and . | Pause, and step one tick, for play without reflexes |
| R | Return the card to its sender, and start the next |
| ? and Q | Help, and quit |

Each delivery shows its postmark trail. All of them are printed again when you quit.

## What's proved, and what's only tested
Proved, of the rules in src/line.stet and src/game.stet:
- A pouch leaves with exactly the position and velocity of its place on the arm, and flies straight.
  That velocity is the spin times the distance from the hub, at right angles to the arm, to
  within one meter a tick. That the arm really turns at that rate is only tested.
- A pouch is caught only within 250 km and 400 km/day of the tip, and the rounded readings are
  within those limits exactly when the true values are. That the screen shows them is only tested.
- No two pouches are ever on one arm.
- Every throw slows its sling, unless it has already stopped. Spin rises only when that sling catches
  a parcel, and by at most 40% of full spin for each parcel that's sent.
- A delivery is recorded once, and neither it nor the next card's posting changes any spin.

Only tested: that a throw within the limits is always caught, that the ▲ marks and the gauges
foretell it correctly, the postmarks and birthdays, the keys and the screen, and that the terminal is
put back. Overflow and indexes are checked at run time.

## Where things are
- Rules: src/space.stet, sling.stet, meeting.stet, line.stet and game.stet, each built on the last.
- Forecasts and pace: timetable.stet and app.stet.
- Screen: view.stet has the keys and the layout, which holds scene, panel, advice and trail.
- NOTES.md has the open questions and the smaller rules.
