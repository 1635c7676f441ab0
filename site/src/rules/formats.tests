// Writes generated rows in each format, and expects to read just those rows back.
import ./reading

type Layout = fasta | clustal | named | interleaved | bare
type Symbol = u8 where it < 18
type Column = (Symbol, Symbol, Symbol)
type Stretch = Int where 1 <= it <= 12

table LineEnd | text: Str {
  unix        | "\n"
  windows     | "\r\n"
  old_mac     | "\r"
}

table Space | text: Str {
  plain     | " "
  wide      | "   "
  tab       | "\t"
  no_break  | "\u{a0}"
}

data Style { line_end: LineEnd, space: Space, wrap: Stretch, is_lower: Bool, is_rna: Bool }

const names: List<Text> = ["Oak", "Chêne_2", "MN1.1"]

fn cut_up(dna: Str, size: Int) -> List<Text> {
  dna.bytes.chunks(size).map(piece => piece.utf8_lossy())
}

fn lines_for(layout: Layout, rows: [Text], style: Style) -> List<Text> {
  space = style.space.text
  pieces = rows.map(row => cut_up(row, style.wrap))
  var lines: List<Text> = if layout == :clustal { ["", "CLUSTAL W", ""] } else { [] }
  match layout {
    :fasta => for index, name in names { lines += [">{name}", "; ACGT"] + pieces[index] + [""] }
    :named => for index, name in names { lines.push("{name}{space}{pieces[index].join(space)}") }
    :bare => lines += rows
    :clustal | :interleaved => for block in 0..pieces[0].size {
      count = if layout == :clustal and block % 2 == 0 { "{block + 1}" } else { "" }
      for index, name in names {
        lines.push("{name}{space}{pieces[index][block]}{space}{count}")
      }

      lines.push(if layout == :clustal { "{space}*: ." } else { space })
    }
  }

  lines
}

fn with_ends_dashed(pasted: Str) -> Text {
  var symbols = pasted.bytes.list()
  for _ in 0..2 {
    for edit symbol in symbols {
      if symbol is not '?' | '-' { break }
      symbol = '-'
    }

    symbols.reverse()
  }

  symbols.utf8_lossy()
}

test "a row has just the symbols that were pasted for it, with dashes for its padding" (
  first: Column,
  rest: List<Column>,
  style: Style,
) {
  alphabet = if style.is_rna { "ACGU-N?XRYSWKMBDHV" } else { "ACGT-N?XRYSWKMBDHV" }
  var rows = List.filled(3, Text(""))
  for (a, b, c) in [first] + rest {
    for index, symbol in [a, b, c] { rows[index].push_char(Char(alphabet[symbol])) }
  }

  typed = rows.map(row => if style.is_lower { row.lower_ascii() } else { row })
  for layout in Layout.all {
    found = reading.parse(lines_for(layout, typed, style).join(style.line_end.text)).rows
    expect found.map(row => row.symbols.utf8_lossy()) == rows.map(row => with_ends_dashed(row))
    expect layout == :bare or found.map(row => row.name) == names
  }
}

fn padding_of(are_dashes: [Bool]) -> Text {
  are_dashes.map(is_dash => if is_dash { u8('-') } else { '?' }).utf8_lossy()
}

test "any mix of question marks and dashes pads a row as dashes do, in every format" (
  before: List<Bool>,
  after: List<Bool>,
  style: Style,
) {
  middle = each("", "A", "N?-?X", "R-?ACGTACGTAC??-Y")
  mixed = "{padding_of(before)}{middle}{padding_of(after)}"
  dashed = "{"-".repeat(before.size)}{middle}{"-".repeat(after.size)}"
  if mixed.is_empty() { return }
  for layout in Layout.all {
    found =
      reading.parse(lines_for(layout, [mixed, dashed, mixed], style).join(style.line_end.text))
    expect found.rows.all(row => row.symbols == dashed.bytes)
    expect found == reading.parse(lines_for(layout, [dashed, mixed, dashed], style).join("\n"))
  }
}

// These could follow a plant's name, or stand for it, and all are spelled in DNA's letters.
const labels = ["A", "CA", "TN", "USA", "CAN", "ash", "nana", "annua", "acuta", "CANADA", "Ghana"]

test "a name never lends its letters to a sequence" {
  (plant, label, block_size) = (each("", "Oak "), labels[each(0..labels.size)], each(10, 24))
  rows: List<Text> = ["ACGTTACG--ATTGCANNACGTAC", "--GTTACGCCATTGCAGGACGTAA"]
  is_lower = each(false, true)
  lines = rows.map(row => {
    "{plant}{label} {cut_up(if is_lower { row.lower_ascii() } else { row }, block_size).join(" ")}"
  })

  found = reading.parse(lines.join("\n")) catch problem {
    expect problem.message().starts_with("Line 1 has “{label}”, which could be")
    return
  }

  expect found.rows.map(row => row.symbols.utf8_lossy()) == rows
}
