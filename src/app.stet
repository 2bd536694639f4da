// A sitting at the game. It obeys the player's commands and runs the frames, and keeps what the
// screen, the save and the printouts need beside the game itself.
import extra/tui { Run }
import ./best { Best }
import ./camera
import ./commands { Command, Dialog }
import ./game { Delivery, Game, Report }
import ./news { News, describe }
import ./outlook { Outlook }
import ./pace { Pace }

// What's printed when the player quits.
pub type Printout = trail(Delivery) | report(Report)

pub type App {
  pub readonly game: Game,
  pub readonly outlook: Outlook,
  pub readonly pace: Pace = :paused,
  pub readonly dialog: Dialog? = none,
  pub readonly focus: Int,  // the x that the camera looks at
  news: News? = none,  // since the last throw
  tick_hundredths: Int = 0,  // the part of a tick that earlier frames have left over
  pub readonly printouts: List<Printout> = [],  // from this run alone
  pub readonly is_save_due: Bool = false,
  pub readonly save_failure: Text? = none,  // why the last save failed
  seed: Int?,  // for the angles of each new round, which are otherwise random
  rounds_replaced: Size = 0,  // Only claims read this.
}
  claim 0 <= @tick_hundredths < 100

  // The windows on the screen are never out of date.
  claim @outlook.is_true_of(@game.line)

  claim every method { @has_played_fair_since(old self) }

  // A save falls due whenever a card or a round ends or begins, and stays due until it's tried.
  claim every method except [note_save] {
    if old @is_save_due or @stage() != (old self).stage() { @is_save_due }
  }

// Within a round, lost spin never returns for free, and no delivery is forgotten. Nor is anything
// that's to be printed, even in a later round.
pub spec fn App.has_played_fair_since(self, before: App) -> Bool {
  before.printouts.is_prefix_of(@printouts)
    and @rounds_replaced >= before.rounds_replaced
    and if @rounds_replaced == before.rounds_replaced {
      @game.line.has_paid_for_spin_since(before.game.line)
        and before.game.deliveries.is_prefix_of(@game.deliveries)
    }
}

spec fn App.stage(self) -> (Int, Int, Bool, Bool) {
  (@rounds_replaced, @game.card.number, @game.line.activity is :delivered, @game.is_over)
}

// Starts a first round, with the help open.
pub fn App.new(seed: Int?) -> App {
  claim result.is_save_due

  App {
    ..App.resume(new_round(seed, Best.new()), seed),
    pace: :running,
    dialog: :help,
    is_save_due: true,
  }
}

pub fn App.resume(take game: Game, seed: Int?) -> App {
  claim result.game == old game and result.pace is :paused and result.dialog is none
  claim result.printouts.is_empty()

  (outlook, focus) = (Outlook.new(game.line), camera.middle_of_leg(game.line))
  App { game, outlook, focus, seed }
}

pub fn App.ask_for_save(edit self) { @is_save_due = true }

pub fn App.note_save(edit self, take failure: Text?) {
  claim @game == old @game

  (@is_save_due, @save_failure) = (false, failure)
}

fn new_round(seed: Int?, best: Best) -> Game { Game.new(seed else Random.below(1 << 32), best) }

pub fn App.obey(edit self, command: Command) {
  // A new round starts only from a report, and keeps nothing but that report's best totals.
  claim if command is :next_round and (old @game).report() is some(report) {
    @game.is_fresh() and @game.earlier_best == report.best
  } else {
    @rounds_replaced == old @rounds_replaced and @game.earlier_best == old @game.earlier_best
  }

  // Nothing else changes a round that's over.
  claim if old @game.is_over and command is not :next_round { @game == old @game }

  // Only a new card brings more parcels.
  claim if command is not :next_card and @rounds_replaced == old @rounds_replaced {
    @game.line.has_no_new_parcels_since(old @game.line)
  }

  // Only a throw or a step does anything to the slings. So the next card finds them as they were.
  claim if command is not :release | :step and @rounds_replaced == old @rounds_replaced {
    @game.line.slings == old @game.line.slings and @game.line.now == old @game.line.now
  }

  // Letting go throws the pouch from just where the screen showed it, with the forecast it showed.
  claim if command is :release and not old @game.is_over and (old @game.line).aim() is some(aim) {
    @game.line.activity is :flying(flight)
      and flight.pouch == aim.thrower.motion(aim.seat)
      and flight.meeting == aim.forecast(aim.seat.notch, 0)
  }

  // No pouch takes off, and no spin is lost, without a save falling due.
  claim if @game.line.activity is :flying(_) and old @game.line.activity is not :flying(_) {
    @is_save_due
  }

  claim every stop in 0..6 {
    if @game.line.slings[stop].spin < (old @game.line.slings)[stop].spin { @is_save_due }
  }

  // A swap moves the card, and costs nothing: no spin, no days, no points and not the pause.
  claim if command is :swap_arm and not old @game.is_over { @game.is_swap_of(old @game) }
  claim if command is :swap_arm {
    @game.line.slings == old @game.line.slings
      and @game.today() == (old @game).today()
      and @game.score() == (old @game).score()
      and @pace == old @pace
  }

  // Only time touches a pouch in flight, though a card can be returned to its sender.
  claim if old @game.line.activity is :flying(flight)
      and not old @game.is_over
      and command is not :step {
    @game == old @game or (command is :next_card | :end_round and flight.cargo is :card)
  }

  match command {
    :next_round => if @game.report() is some(report) {
      @begin_stage()
      @game = new_round(@seed, report.best)
      @rounds_replaced += 1
    }
    _ if @game.is_over => {}
    _ if command.refusal(@game.line) is not none => @news = :refused(command)
    :slide(way) => @game.slide(way)
    :swap_arm => {
      @game.swap_arm()
      return @outlook.follow_swap(@game.line)
    }
    :switch_pouch => @game.switch_pouch()
    :release => {
      if @game.line.aim() is not none { (@news, @is_save_due) = (none, true) }
      @game.release()
      @pace = :running
    }
    :hurry => @pace.toggle_hurry(@game.line.now)
    :pause => @pace.toggle_pause()
    :step => {
      @pace = :paused
      return @pass_time(1)
    }
    :next_card | :end_round => {
      @begin_stage()
      if command is :end_round { @game.end_round() } else { @game.post_next_card() }
      if @game.report() is some(report) { @printouts.push(:report(report)) }
    }
    :open(dialog) => @dialog = dialog
    :close_dialog => @dialog = none
  }

  // A swap and a step have returned by now, since they update it themselves.
  @outlook.update(@game.line)
}

// A new card, a report and a new round each start with a clear screen and a save.
fn App.begin_stage(edit self) {
  (@pace, @news, @dialog, @is_save_due) = (:running, none, none, true)
}

pub fn App.headline(self) -> Run? { @news?.headline(@game.line) }

pub fn App.next_frame(edit self) {
  claim @game.line.has_no_new_parcels_since(old @game.line)
  claim @rounds_replaced == old @rounds_replaced

  // Time stands still in a pause, in any dialog, after a delivery and after the round.
  claim if old @pace is :paused
      or old @dialog is not none
      or old @game.line.activity is :delivered
      or old @game.is_over {
    @game == old @game
  }

  // A frame that's faster than the usual three ticks leaves every listed window still to come.
  claim if (old @game.line).is_aiming() and @game.line.now > old @game.line.now + 3 {
    every window in old @outlook.timetable.windows { @game.line.now < window.first }
  }

  if @pace.is_done_hurrying(@outlook.timetable, @game.line.now) { @pace = :running }
  hundredths = @tick_hundredths + @hundredths_per_frame()
  @tick_hundredths = hundredths % 100
  @pass_time(hundredths / 100)
  @focus = camera.pan(@focus, @game.line)
}

fn App.pass_time(edit self, ticks: Size) {
  claim @game.line.now <= old @game.line.now + ticks

  was_waiting = not @game.line.is_aiming()
  for _ in 0..ticks {
    if @game.tick() is some(event) {
      @news = :outcome(describe(event, @game.line))
      if @game.delivery() is some(delivery) {
        @printouts.push(:trail(delivery))
        @is_save_due = true
      }
    }

    // The pace of a flight or a tow ends with it, since a window may open at once.
    if was_waiting and @game.line.is_aiming() { break }
  }

  @outlook.update(@game.line)
}

fn App.hundredths_per_frame(self) -> Int {
  if @dialog is none { @pace.hundredths_per_frame(@game.line, @outlook.timetable) } else { 0 }
}

// Whatever is going on, F never slows time down.
pub proof fn hurrying_is_never_slower(app: App, until: Size) {
  claim App { ..app, pace: :hurrying(until) }.hundredths_per_frame()
    >= App { ..app, pace: :running }.hundredths_per_frame()
}
