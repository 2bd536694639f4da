# Notes

## Open questions about the spec
None.

## Rules that must always hold
1. A pouch that I let go leaves with exactly the velocity of its place on the arm, and flies straight.
2. A pouch is caught only within the distance and the speed difference that the screen shows.
3. When the screen says that a throw will be caught, it is, unless I return that card to its sender,
   by R or by ending the round.
4. No arm ever holds two pouches.
5. Every throw slows its sling. Within a round, over any number of runs, spin comes back only by
   catching a parcel, once for each parcel.
6. Each delivery prints its postmark trail, and the round's next card finds the slings just as I left
   them.
7. Quitting and going on changes nothing: the same throws at the same ticks give the same catches,
   spin and score as in one sitting. Killing the game never takes back a throw.
8. The score is the sum of the round's cards' points, and a round enters the best totals at most once.
9. A save is never half written, and one that's unreadable, damaged, against the rules or in use is
   left as it is.
10. A swap changes no sling's spin or angle, and neither the date nor the score. Two swaps at the
    same tick leave the game as it was.
11. The card never swaps arms while a parcel is flying or being reeled in. S is refused then, with a
    message.
12. While there are no marks and S would show some, the advice never tells me to hurry or give up. It
    names S and the days of its first row, and no other key, even for a parcel or during a hurry.
13. Every game that an earlier version saved still opens just where it was, and goes on as it would
    have. If the card had swapped behind a parcel that was to miss, that parcel still misses.

## Other rules
### Slings and pouches
- Space is flat, with no gravity, and the hubs don't move. Sizes are a toy's, not the solar system's.
- One pouch flies at a time. It's caught at the gentlest instant of its approach, by a tip that was
  free when it was let go.
- Sliding takes no time and no spin. Catching the card gives no spin.
- S works only while a pouch is being aimed. A parcel that's being aimed stays in hand.
- Every new card starts at notch 14 of the same arm of Earth's sling. A missed card is towed back to
  the arm and the notch that threw it.
- A throw from the tip costs 20% of the sling's spin for a card, and 3% for a parcel. The cost falls
  with the square of the distance from the hub, and is rounded up.
- Nothing winds Neptune's sling. It's heavy, so a parcel from its tip costs only 0.5%.
- A parcel gives 40% of full spin, but never winds a sling past full.
- Each sling beyond Earth has one parcel for each card, for the next sling in. It can be thrown only
  while that sling holds the card. One that misses is gone, and unused ones don't pile up.
- A pouch that would take over 30 days to reach a tip is a miss. So two neighbors that have both been
  worn almost to a stop can't be revived, and the game tells the player to end the round by E.

### Cards and rounds
- A card can be returned to its sender, or the round ended, at any time in play, except while a
  parcel is in flight. Every new card brings parcels, even after a return.
- A card has 100 days, less 5 for each card in the streak, and at least 75.
- A postmark has three stars if both readings were within half of their limits, and two if they were
  within three quarters.
- A round ends when its report shows. So if you quit on the last trail, the next run has the report.

### Time and the screen
- Letting go ends a pause.
- F hurries time until any notch's window is within two days, or for 14 days if none comes. With one
  that near already, it only ends a pause. Time never runs faster than usual through a window.
- Keys that are typed while the terminal is frozen, even Q, wait until it has taken the frame that it
  refused.
- A signal saves a frozen game at once. If the terminal doesn't thaw in three more seconds, the
  program ends by that signal, without printing the trails.
- The advice says "Lined up" only at a ▲ in the first row that has one or, with no ▲ on the screen, at
  a △ in the first row. From any other notch it points there, unless a throw would be caught now.
- A refusal stays on the screen until it's no longer true, or until the next throw, news or card.
- The advice and the line of keys are hidden under a trail or a report.

### The save
- The seed isn't saved, so a later run without it draws new rounds at random.
- A first round is saved as it opens, so only the very first run starts with the help.
- A run holds a lock on a file beside the save, such as `game.lock`, which stays there afterward.
- The usual folder is made if it's missing, but the folder of a `--save` file isn't. If the lock or
  the folder can't be made, that's a failed save. If another run has saved there in the meantime, its
  game is kept, and this run's saves go on failing.
- With no XDG_STATE_HOME, no HOME and no option, the program says so and exits with 1.
