// What's on its way to the terminal. A terminal can stop taking output for any length of time, as a
// frozen ssh connection does. So a task of its own does the writing, and the game is never stuck in
// a write when it has to save.
import screen_io { ScreenIo }
import tasks

// A terminal that has kept the same output waiting for this long is frozen.
const time_to_freeze = 1s

const changed = tasks.Notify.new()

pub shared port Outbox = Unsent { add, next, note_sent, waiting_since, close }

// `since` is when the first of the texts got to the front, and is none if there are none.
pub type Unsent {
  texts: Deque<Text> = Deque(),
  since: MonotonicTime? = none,
  is_closed: Bool = false,
}

pub fn Unsent.new() -> Unsent { Unsent {} }

fn Unsent.add(edit self, take text: Text) {
  if @texts.is_empty() { @since = Clock.monotonic() }
  @texts.push_back(text)
  changed.wake_all()
}

fn Unsent.next(self) -> tasks.Next<Text> {
  if @texts.first() is some(text) { :ok(text) } else if @is_closed { :done } else { :not_yet }
}

fn Unsent.note_sent(edit self) {
  _ = @texts.pop_front()
  @since = if @texts.is_empty() { none } else { Clock.monotonic() }
  changed.wake_all()
}

fn Unsent.waiting_since(self) -> MonotonicTime? { @since }

fn Unsent.close(edit self) {
  @is_closed = true
  changed.wake_all()
}

pub fn is_frozen() -> Bool {
  Outbox.waiting_since() is some(since) and Clock.monotonic() - since >= time_to_freeze
}

// The screen as the view sees it. A signal can always interrupt its waits.
pub data Queued {}

pub Queued is ScreenIo {
  forward size, palette, is_full_screen, hold, release, read, wait_for_resize

  // Frames don't pile up behind a slow terminal.
  fn draw(self, text: Str) -> ScreenIo.draw {
    if not wait_until_sent() { return :canceled }
    Outbox.add(text)
    :done
  }

  fn write(self, text: Str) { Outbox.add(text) }

  fn suspend(self) -> ScreenIo.suspend {
    if wait_until_sent() { ScreenIo.suspend() } else { :canceled }
  }
}

// Writes what's queued to the real screen, until the outbox is closed and empty.
pub fn send() {
  while changed.wait_until(() => Outbox.next() is not :not_yet) and Outbox.next() is :ok(text) {
    if ScreenIo.draw(text) is not :done { return }
    Outbox.note_sent()
  }
}

// Returns false if the time runs out first, or a signal cancels the wait.
pub fn wait_until_sent(timeout: Duration = forever) -> Bool {
  changed.wait_until(timeout, () => Outbox.waiting_since() is none)
}
