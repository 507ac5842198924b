// Helpers that pick facts out of what a game printed.
import ./market { Points }

pub fn after_collapse(output: Str) -> Str {
  output.cut_text("COLLAPSES!").1 else panic("it never fell")
}

// Returns the four cells of the table's row with this label.
pub fn cells(text: Str, label: Str) -> List<Text> {
  row = text.lines()
      .first_where(line => line.cut('|') is (before, some(_)) and before.trim() == label)
    else panic("a row is missing")
  row.split('|').list()[1..5].map(cell => "{cell.trim()}")
}

pub fn number(word: Str) -> Points {
  Points.read(word.trim_suffix(".")) else panic("not a number")
}

pub fn revealed_pleats(output: Str) -> List<Points> {
  strengths =
    after_collapse(output).lines().first_where(line => line.has('[')) else panic("no strengths")
  strengths.words().map(word => number(word.trim_chars(ascii_set("[]"))))
}
