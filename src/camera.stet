// Where the picture looks. A focus is the x that's in its middle.
import ./line { Line, last_stop }

// Returns the x that's halfway between the card's sling and the next, or between the last two.
pub fn middle_of_leg(mail: Line) -> Int {
  inner = min(mail.stop, last_stop - 1)
  (mail.slings[inner].planet.hub().x + mail.slings[inner + 1].planet.hub().x) / 2
}

// Returns the focus for the next frame, which glides toward the card's leg.
pub fn pan(focus: Int, mail: Line) -> Int { focus + (middle_of_leg(mail) - focus) / 6 }
