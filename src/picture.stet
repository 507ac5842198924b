// Draws the bridge, standing or fallen, and rows of a table whose columns line up with its spans.
import ./bridge { Bridge, Seat, Span, pleat_count }

const pleat_width = 4
const span_width = 3 * pleat_width
const bank = "###########"

const crest = ` /\ `
const trough = `/  \`

// Shows only your own pleats.
pub fn standing(coins: Int, your_seat: Seat, your_span: Span) -> List<Text> {
  strengths = pleat_row(at => if at / 3 == your_seat { " {your_span[at % 3]}  " } else { " ?  " })
  heap(coins, per_row: 9, left: 0, width: pleat_count * pleat_width)
    + [in_air(pleat_row(_ => crest)), on_banks(pleat_row(_ => trough)), on_banks(strengths)]
}

// Shows every pleat, and the weakest stretch on its way down with the coins.
pub fn fallen(folded: Bridge) -> List<Text> {
  first = folded.weakest_stretch()
  left = first * pleat_width
  strengths = pleat_row(at => {
    if first <= at < first + 3 { "[{folded.pleats[at]}] " } else { " {folded.pleats[at]}  " }
  })

  [in_air(deck_with_gap(crest, first)), on_banks(deck_with_gap(trough, first))]
    + heap(folded.breaking_load() + 1, per_row: 5, left: left, width: span_width)
    + [crest, trough].map(shape => in_air(" ".repeat(left) + shape.repeat(3)))
    + [in_air(strengths)]
}

fn deck_with_gap(shape: Str, first: Int) -> Text {
  pleat_row(at => if first <= at < first + 3 { " ".repeat(pleat_width) } else { shape })
}

// Draws a row with a label on the left, and a cell under each span.
pub fn seat_row(label: Str, cell: fn(Seat) -> Text) -> Text {
  var row = label.pad_end(bank.size - 1)
  for seat in 0..4 { row.add("|" + centered(cell(seat), span_width - 1)) }
  row + "|"
}

pub fn rule_row() -> Text { seat_row("", _ => "-".repeat(span_width - 1)) }

// Stacks coins over the part of the bridge that starts at column `left`, with the spare ones on
// top.
fn heap(coins: Int, per_row: Int, left: Int, width: Int) -> List<Text> {
  var rows = List<Text>()
  for below in 0..coins by per_row {
    row = "O ".repeat(min(coins - below, per_row))
    rows.push(in_air(" ".repeat(left) + centered(row, width)))
  }

  rows.reversed()
}

fn pleat_row(cell: fn(Int) -> Text) -> Text { List.filled_by(pleat_count, cell).join("") }
fn on_banks(deck: Str) -> Text { "{bank}{deck}{bank}" }
fn in_air(deck: Str) -> Text { (" ".repeat(bank.size) + deck).trim_end() }

fn centered(text: Str, width: Int) -> Text {
  text.pad_start((width + text.size) / 2).pad_end(width)
}
