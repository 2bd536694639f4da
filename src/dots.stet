// A picture made of Braille dots. A cell has two across and four down, so dots are about square.
import extra/tui { Frame, Style }

pub const dots_across = 2
pub const dots_down = 4

// A dot's column and row, from the top left.
pub data Dot { x: Int, y: Int }

pub type Picture { cells: Map<(Int, Int), Cell> = Map() }

data Cell { bits: u32, style: Style }

const blank_braille: u32 = 0x2800
const bit_of_dot: [[u32; 2]; 4] = [[0x01, 0x08], [0x02, 0x10], [0x04, 0x20], [0x40, 0x80]]

pub fn Picture.new() -> Picture { Picture {} }

// Returns the column and row of the cell that holds this dot.
pub fn Dot.cell(self) -> (Int, Int) { (@x.floor_div(dots_across), @y.floor_div(dots_down)) }

// A cell has only one style, so a dot in a new style replaces those that were there.
pub fn Picture.plot(edit self, dot: Dot, style: Style) {
  edit cell = @cells.get_or_insert(dot.cell(), Cell { bits: 0, style })
  if cell.style != style { cell = Cell { bits: 0, style } }
  cell.bits |= bit_of_dot[dot.y.floor_mod(dots_down)][dot.x.floor_mod(dots_across)]
}

// Plots the dots from `start` to `end`. With a `spacing` above 1, the line is dotted.
pub fn Picture.line(edit self, start: Dot, end: Dot, style: Style, spacing: Int = 1) {
  (width, height) = (end.x - start.x, end.y - start.y)
  steps = max(max(width.abs(), height.abs()), 1)
  for step in 0..steps + 1 {
    if step % spacing != 0 { continue }
    x = start.x + (2 * width * step + steps).floor_div(2 * steps)
    y = start.y + (2 * height * step + steps).floor_div(2 * steps)
    @plot(Dot { x, y }, style)
  }
}

pub fn Picture.draw(self, edit frame: Frame) {
  for (column, row), cell in @cells {
    pattern = Char.of(blank_braille + cell.bits) else panic("every Braille pattern is a character")
    frame.put(column, row, "{pattern}", cell.style)
  }
}

test "a line is drawn dot by dot, and clipped to the frame" {
  var picture = Picture.new(), frame = Frame.new((2, 1))
  picture.line(Dot { x: -4, y: -4 }, Dot { x: 9, y: 9 }, Style {})
  picture.draw(edit frame)
  expect frame.text().trim_end() == "⠑⢄"
}
