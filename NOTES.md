# Notes

## Open questions about the spec
None.

## Rules that must always hold
1. A pouch that I let go leaves with exactly the velocity of its place on the arm, and flies straight.
2. A pouch is caught only within the distance and the speed difference that the screen shows.
3. When the screen says that a throw will be caught, it is, unless I return that card to its sender,
   by R or by ending the round.
4. No arm ever holds two pouches.
5. Every throw slows its sling. Within a round, over any number of runs, spin comes back only by
   catching a parcel, once for each parcel.
6. Each delivery prints its postmark trail, and the round's next card finds the slings just as I left
   them.
7. Quitting and going on changes nothing: the same throws at the same ticks give the same catches,
   spin and score as in one sitting. Killing the game never takes back a throw.
8. The score is the sum of the round's cards' points, and a round enters the best totals at most once.
9. A save is never half written, and one that's unreadable, damaged, against the rules or in use is
   left as it is.
10. A swap changes no sling's spin or angle, and neither the date nor the score.
11. Two swaps at the same tick leave the game as it was.
12. A game that was saved before there were swaps goes on as it would have.
13. The advice never tells me to hurry or give up while there are no marks and S would show some.
14. The card never swaps arms while a parcel is flying or being reeled in.
15. Every game that an earlier version saved still opens, just where it was.

## Other rules
- Space is flat, with no gravity, and the hubs don't move. Sizes are a toy's, not the solar system's.
- The speed difference of a catch is the pouch's speed as seen from the tip.
- A sling has two opposite arms of 20 notches each. Only a tip catches, and only an empty arm's.
- Sliding and swapping take no time and no spin. Catching the card gives no spin either.
- S moves the card to the same notch of the opposite arm, even in a pause, which goes on. A parcel
  that's being aimed stays in hand. A card that's flying, being towed or delivered is left alone.
- S is refused, with a message, from any parcel's throw until it's lost or reeled in. An older save
  may be from after a swap behind a parcel that was to miss, and that parcel still misses.
- Every new card starts at notch 14 of the same arm of Earth's sling, wherever the last one was.
- A throw from the tip costs 20% of the sling's spin for a card, and 3% for a parcel. The cost falls
  with the square of the distance from the hub, and is rounded up.
- Nothing winds Neptune's sling. It's heavy, so a parcel from its tip costs only 0.5%.
- A parcel gives 40% of full spin, but never winds a sling past full.
- Each sling beyond Earth has one parcel for each card, for the next sling in. It can be thrown only
  while that sling holds the card. One that misses is gone, and unused ones don't pile up.
- One pouch flies at a time. It's caught at the gentlest instant of its approach.
- A window of fewer than five ticks is narrow. A notch is marked △ if all its windows on that swing
  are narrow. A day has 100 ticks.
- A pouch that would take over 30 days to reach a tip is a miss. So two neighbors that have both been
  worn almost to a stop can't be revived, and the game tells the player to end the round by E.
- A card can be returned to its sender, or the round ended, at any time in play, except while a
  parcel is in flight. Every new card brings parcels, even after a return.
- A missed card is towed back to the arm and the notch that threw it, which takes four days.
- A card has 100 days, less 5 for each card in the streak, and at least 75. It's on time only if it
  arrives before the birthday. A late card can still be delivered, but ends the streak, as does
  returning a card to its sender.
- A postmark has three stars if both readings were within half of their limits, and two if they were
  within three quarters.
- Time stands still in a pause, in a dialog, on a trail or a report, and while the terminal is too
  small or is frozen. Letting go ends a pause.
- A terminal is frozen once a frame has waited a second for it, and until it has taken that frame.
  Keys that are typed meanwhile, even Q, wait for it too.
- A signal saves a frozen game at once. If the terminal doesn't thaw in three more seconds, the
  program ends by that signal, without printing the trails.
- F hurries time until any notch's window is within two days, or for 14 days if none comes. With one
  that near already, it only ends a pause. Time never runs faster than usual through a window.
- The advice says "Lined up" only at a ▲ in the first row that has one or, with no ▲ on the screen, at
  a △ in the first row. From any other notch it points there, unless a throw would be caught now.
- With no marks, if S would show some, the advice names S and the days of its first row, and no other
  key. That goes for a parcel too, and during a hurry.
- A refusal stays on the screen until it's no longer true, or until the next throw, news or card.
- The advice and the line of keys are hidden under a trail or a report.
- A round ends when its report shows. So if you quit on the last trail, the next run has the report.
- The seed isn't saved, so a later run without it draws new rounds at random.
- A first round is saved as it opens, so only the very first run starts with the help.
- A run holds a lock on a file beside the save, such as `game.lock`, which stays there afterward.
- The usual folder is made if it's missing, but the folder of a `--save` file isn't. If the lock or
  the folder can't be made, that's a failed save. If another run has saved there in the meantime, its
  game is kept, and this run's saves go on failing.
- With no XDG_STATE_HOME, no HOME and no option, the program says so and exits with 1.
