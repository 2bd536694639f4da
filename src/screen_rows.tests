// Where each thing is on a screen of 80 by 24, and helpers that read it from there.
import extra/tui { Frame, Style }
import ./sling { Notch, tip }

// A pair is a first row, and the row after the last.
pub const calendar_row = 0
pub const planet_row = 1
pub const spin_row = 2
pub const scene_rows = (3, 16)
pub const arm_row = 16
pub const mark_rows = (17, 19)
pub const timing_row = 19
pub const gauge_row = 20
const news_row = 21
const advice_row = 22

// Returns the column of a notch, in the arm's row and in those of the marks.
pub fn column_of(notch: Notch) -> Size { 14 + 2 * notch }

// Returns a sling's spin, such as "87%".
pub fn spin_on(screen: Str, stop: Size) -> Text {
  screen.lines()[spin_row].words().list()[2 * stop + 1]
}

pub fn scene_on(screen: Str) -> Text { screen.lines()[scene_rows.0..scene_rows.1].join("\n") }

// Returns each row of marks, as its label and then each mark with its notch.
pub fn marks_on(screen: Str) -> List<Text> {
  screen.lines()[mark_rows.0..mark_rows.1].filter(row => not row.is_blank()).map(row => {
    cells = row.char_list()
    var words = cells[..14].map(shown => "{shown}").join("").trim() + ":"
    for notch in 1..=tip {
      if cells.get(column_of(notch)) is some(mark) and mark != ' ' { words.add(" {mark}{notch}") }
    }

    words
  })
}

pub fn news_on(screen: Str) -> Text { screen.lines()[news_row].trim() }

pub fn advice_on(screen: Str) -> Text { screen.lines()[advice_row].trim() }

// Returns the screen's rows, with a space in place of whatever isn't drawn in this style.
pub fn only_in(style: Style, frame: Frame) -> List<Text> {
  frame.runs().map(runs => {
    runs
      .map(run => if run.style == style { run.text } else { " ".repeat(run.text.char_count()) })
      .join("")
  })
}
