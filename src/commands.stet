// What the player can ask for, and what's refused.
import ./line { Line, Way }

// Time stands still while a dialog is open.
pub type Dialog = help | confirm_return | confirm_end

pub type Command =
  | slide(Way)
  | swap_arm
  | release
  | switch_pouch
  | hurry
  | pause
  | step
  | next_card
  | end_round
  | next_round
  | open(Dialog)
  | close_dialog

// Returns why this command can't be obeyed just now, if there's a reason to give.
pub fn Command.refusal(self, mail: Line) -> Text? {
  match self {
    :swap_arm if mail.is_parcel_out() =>
      "The card can't swap until the parcel is lost or reeled in."
    :switch_pouch if not mail.has_parcel[mail.stop] => "There's no parcel left for this sling."
    :next_card | :open(:confirm_return) if mail.is_parcel_flying() => {
      "The card can't be returned while a parcel is on its way."
    }
    :end_round | :open(:confirm_end) if mail.is_parcel_flying() => {
      "The round can't be ended while a parcel is on its way."
    }
    else => none
  }
}
