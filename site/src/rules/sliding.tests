import ./helpers { Symbol, aligned }
import ./reading
import ./search

const two_marked: List<Role> = [:marked, :marked, :outside, :outside]

// The rows are Oak, Ash, Elm and Fir, and `first` and `last` count from 1.
fn slid(rows: Str, first: Size, last: Size, side: Side, roles: [Role] = two_marked) -> Step {
  names = ["Oak", "Ash", "Elm", "Fir"]
  dna = rows.split(' ').list()
  alignment = reading.parse(List.filled_by(4, index => ">{names[index]}\n{dna[index]}\n").join(""))
  from = Span { start: first - 1, end: last }
  step(alignment, roles, group.stances(alignment, roles), from, side)
}

fn moves_to(first: Size, last: Size, margin: Size) -> Step {
  :moves(Find { columns: Span { start: first - 1, end: last }, margin })
}

test "a step moves one column, and counts the nearest row's differences afresh" {
  rows = "AAAAA AAAAA CCCCA ACCAC"
  expect slid(rows, 2, 4, :left) == moves_to(1, 3, 2)
  expect slid(rows, 2, 4, :right) == moves_to(3, 5, 2)
  expect slid(rows, 2, 3, :right) == moves_to(3, 4, 1)
}

test "a window stops at each end of the alignment" {
  expect slid("AA AA CC CC", 1, 1, :left) == :at_end
  expect slid("AA AA CC CC", 2, 2, :right) == :at_end
  expect slid("AA AA CC CC", 1, 2, each(Side.left, :right)) == :at_end
}

test "a window stops short of a column where the marked rows differ, but not of an unknown one" {
  expect slid("AAAAA A-AAT CCCCC CCCCC", 3, 4, each(Side.left, :right)) == :splits
  expect slid("AAAAA ANAA- CCCCC CCCCC", 3, 4, :left) == moves_to(2, 3, 1)
  expect slid("AAAAA ANAA- CCCCC CCCCC", 3, 4, :right) == moves_to(4, 5, 1)
}

test "a window keeps each outside row's last difference, which no unknown letter stands in for" {
  expect slid("AAAA AAAA CAAA CCAA", 1, 2, :right) == :loses(["Elm"])
  expect slid("AAAA AAAA CANA CA--", 1, 2, :right) == :loses(["Elm", "Fir"])
}

test "a row that's aside neither stops a window nor lowers its count" {
  roles: List<Role> = [:marked, :aside, :outside, :aside]
  expect slid("AAA CAT CCC CAA", 1, 2, :right, roles: roles) == moves_to(2, 3, 2)
}

// The count in these columns, read off the text, or none if they don't distinguish.
fn plain_count(rows: [Text], start: Int, end: Int) -> Int? {
  if start < 0 or end > rows[0].size { return none }
  inside = List.filled_by(end - start, offset => start + offset)
  if inside.any(at => are_unlike(rows[0][at], rows[1][at])) { return none }
  counts = rows[2..].map(other => inside.count(at => {
    are_unlike(other[at], rows[0][at]) and are_unlike(other[at], rows[1][at])
  }))

  if counts.has(0) { none } else { counts.min() }
}

fn are_unlike(one: u8, other: u8) -> Bool { one != other and one != 'N' and other != 'N' }

test "sliding each window as far as it goes agrees with a plain count" (
  columns: List<(Symbol, Symbol, Symbol)>,
  longest: Symbol,
  side: Side,
) {
  // The letter at each end makes every dash a gap.
  var rows: List<Text> = ["A", "A", "G", "G"]
  for (ash, elm, fir) in columns {
    for index, symbol in ['A', "AAAA-N"[ash], "AACC-N"[elm], "AACC-N"[fir]] {
      rows[index].push_char(Char(symbol))
    }
  }

  for edit row in rows { row.add("A") }

  alignment = aligned(rows.join(" "))
  stances = group.stances(alignment, two_marked)
  shift = if side == :left { -1 } else { 1 }
  for found in search.find(alignment, two_marked, longest) {
    var here = found.columns
    loop {
      (start, end) = (here.start + shift, here.end + shift)
      count = plain_count(rows, start, end)
      :moves(next) = step(alignment, two_marked, stances, here, side) else {
        expect count is none
        break
      }

      expect next.columns.start == start and next.columns.end == end and count == next.margin
      here = next.columns
    }
  }
}
