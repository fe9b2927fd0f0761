// Reads tables and figures back from what the command prints, and checks how they're rounded.

// The cells of the table with this title, by the label of their row.
pub fn table_rows(output: Str, title: Str, heading_lines: Size = 2) -> Map<Text, List<Text>> {
  section = output.split_text("\n\n").first_where(part => part.starts_with(title))
    else panic("no table is titled '{title}'")

  var rows = Map<Text, List<Text>>()
  for line in section.lines()[heading_lines..] {
    cells: List<Text> =
      line.split_text("  ").map(cell => "{cell.trim()}").filter(cell => cell != "")
    expect rows.put(cells[0], copy cells[1..]) is none
  }

  rows
}

pub fn word_after(output: Str, words: Str) -> Text {
  (_, some(rest)) = output.cut_text(words) else panic("'{words}' wasn't printed")
  word = rest.words().first() else panic("nothing follows '{words}'")
  copy word.trim_suffix(".")
}

// A printed number, whose value is units / scale.
pub data Printed { units: Int, scale: Int }

pub fn read(figure: Str) -> Printed {
  units = figure.replace(",", "").replace(".", "").to_int() else panic("'{figure}' isn't a number")
  Printed { units, scale: Int(10).pow((figure.cut('.').1 else "").size) }
}

pub type Direction = up | down

// How far the figure is from top / bottom in that direction, in parts of 1 / (scale * bottom).
fn Printed.error(self, top: Int, bottom: Int, direction: Direction) -> Int {
  above = @units * bottom - top * @scale
  if direction == :up { above } else { -above }
}

pub fn check_two_places(figure: Str, top: Int, bottom: Int, direction: Direction) {
  expect read(figure).scale == 100
  expect 0 <= read(figure).error(top, bottom, direction) < bottom
}

pub fn check_four_digits(figure: Str, top: Int, bottom: Int, direction: Direction) {
  expect 0 <= 1000 * read(figure).error(top, bottom, direction) <= top * read(figure).scale
}

pub fn check_exact(figure: Str, top: Int, bottom: Int) {
  (above, below) = figure.cut('/')
  expect read(above).units * bottom == top * read(below else "1").units
}

// "1 in 3.34" makes a thing look rarer than 3 in 10, so a prize's odds go up and a loss's go down.
pub fn check_odds(count: Str, odds: Str, draws: Int, all: Int, direction: Direction) {
  check_exact(count, draws, 1)
  if draws == 0 {
    expect odds == "never"
  } else {
    check_two_places(word_after(odds, "1 in "), all, draws, direction)
  }
}
