// The windows for the card's arm as it is, and those that a swap would show.
import ./line { Line }
import ./timetable { Timetable, Window }

pub type Outlook {
  pub readonly timetable: Timetable,
  // Finding windows is slow, so this is kept up only while the advice needs it, which is when
  // `timetable` has none.
  if_swapped: Timetable,
}

pub spec fn Outlook.is_true_of(self, mail: Line) -> Bool {
  @timetable.is_true_of(mail.aim(), mail.now)
    and if @timetable.windows.is_empty() {
      @if_swapped.is_true_of(mail.after_swap().aim(), mail.now)
    }
}

pub fn Outlook.new(mail: Line) -> Outlook {
  claim result.is_true_of(mail)

  var outlook = Outlook { timetable: Timetable.new(), if_swapped: Timetable.new() }
  outlook.update(mail)
  outlook
}

pub fn Outlook.update(edit self, mail: Line) {
  claim @is_true_of(mail)

  @timetable.update(mail.aim(), mail.now)
  if @timetable.windows.is_empty() { @if_swapped.update(mail.after_swap().aim(), mail.now) }
}

// Updates it for a line whose card has just swapped arms. The timetables trade places, since a new
// one wouldn't know how long a window had been open, and two swaps would turn a ▲ into a △.
pub fn Outlook.follow_swap(edit self, mail: Line) {
  claim @is_true_of(mail)

  swap(edit @timetable, edit @if_swapped)
  @update(mail)
}

// Returns the first window that a swap would show, if there are none without one.
pub fn Outlook.window_by_swapping(self) -> Window? {
  if @timetable.windows.is_empty() { @if_swapped.windows.first() } else { none }
}
