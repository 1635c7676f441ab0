import ./helpers { Symbol, aligned }
import ./reading
import ./windows

fn obstacle_for(rows: Str, roles: [Role], limit: Size = 9) -> Obstacle {
  obstacle(aligned(rows), roles, group.stances(aligned(rows), roles), limit)
}

test "a window's letters say how many rows each sets apart" {
  (alignment, roles) =
    (aligned("NA-NG CA-NG TCTAG TATAG"), [Role.marked, :marked, :outside, :outside])
  found = letters(alignment, roles, group.stances(alignment, roles), alignment.all_columns())
  expect found.map(letter => letter.weight) == [:no_rows, :some_rows, :all_rows, :no_rows, :no_rows]
  expect spelled(found.map(letter => letter.cell)) == "CANG"
}

test "an outside row with the same DNA is noticed, wherever its dashes are" {
  expect others_having("ACT", aligned("AC-T A-CU AGCT"), [:marked, :outside, :outside])
    == Lookalikes { same_strand: ["Sequence 2"] }
}

test "an unknown letter on either side doesn't hide a lookalike" {
  expect others_having("ACTG", aligned("AC-TG A-CNG A-GNG"), [:marked, :outside, :outside])
    == Lookalikes { same_strand: ["Sequence 2"] }
  expect others_having("ACNG", aligned("AC-NG A-CTG"), [:marked, :outside])
    == Lookalikes { same_strand: ["Sequence 2"] }
}

test "a stretch that's mostly unknown is no lookalike" {
  expect others_having("ACTG", aligned("AC-TG A-NNN A-NNG"), [:marked, :outside, :outside])
    == Lookalikes { same_strand: ["Sequence 3"] }
}

test "unknown letters can complete a lookalike on either strand, but an unread end can't" {
  rows = each("AACCGTAG AACC---- CTAC----", "AACCGTAG ----GTAG ----GGTT")
  expect others_having("AACCGTAG", aligned(rows), [:marked, :outside, :outside]) == Lookalikes {}
  expect others_having("AACCGTAG", aligned(rows.replace("-", "N")), [:marked, :outside, :outside])
    == Lookalikes { same_strand: ["Sequence 2"], other_strand: ["Sequence 3"] }
}

test "an empty search has a reason" {
  expect obstacle_for("A C", [:outside, :outside]) == :nothing_marked
  expect obstacle_for("A C", [:marked, :marked]) == :everything_marked
  expect obstacle_for("A C", [:marked, :aside]) == :rest_set_aside
  expect obstacle_for("A C", [:aside, :aside]) == :nothing_marked
  expect obstacle_for("AA CA NA", [:marked, :outside, :outside]) == :twins(["Sequence 3"])
  expect obstacle_for("AAAAA CAAAA AAACA", [:marked, :outside, :outside]) == :needs_length(4)
  expect obstacle_for("AAAAA CAAAA AAACA", [:marked, :outside, :outside], limit: 3) == :no_stretch
}

test "the windows, their letters and the reason for none are the same without the rows set aside" (
  columns: List<[Symbol; 6]>,
  others: [Role; 4],
  turn: Symbol,
  longest: Symbol,
) {
  unturned = [Role.marked, :outside].list() + others
  roles = unturned[turn..].list() + unturned[..turn]
  rows = List.filled_by(6, index => {
    symbols = columns.map(
      column => (if roles[index] == :marked { "AAAAAN" } else { "ACCG-N" })[column[index]]
    )
    ">Row {index}\n{symbols.utf8_lossy()}-\n"
  })

  kept = [0, 1, 2, 3, 4, 5].filter(index => roles[index] != :aside)
  expect all_that_shows(rows, roles, longest)
    == all_that_shows(kept.map(index => rows[index]), kept.map(index => roles[index]), longest)
}

fn all_that_shows(
  rows: [Text],
  roles: [Role],
  longest: Size,
) -> (List<(windows.Find, List<Letter>, List<Text>)>, Obstacle) {
  alignment = reading.parse(rows.join(""))
  stances = group.stances(alignment, roles)
  cards = search.find(alignment, roles, longest).map(
    find => (
      find,
      letters(alignment, roles, stances, find.columns),
      counting.outsiders_at(find.margin, alignment, roles, stances, find.columns),
    )
  )

  (cards, obstacle(alignment, roles, stances, 4))
}

test "the reason for an empty search is true" (columns: List<(Symbol, Symbol, Symbol, Symbol)>) {
  var rows = List.filled(4, Text("G"))
  for (a, b, c, d) in columns {
    for index, symbol in [a, b, c, d] { rows[index].push_char(Char("AAAACN"[symbol])) }
  }

  (alignment, roles) = (aligned(rows.join(" ")), [Role.marked, :marked, :outside, :outside])
  twins = [2, 3].filter(other => List.filled_by(rows[0].size, at => at).all(at => {
    (rows[0][at], rows[1][at], rows[other][at]) is not ('A', 'A', 'C') | ('C', 'C', 'A')
  }))

  shortest = [1, 2, 3, 4].first_where(length => search.find(alignment, roles, length).size > 0)
  expected: Obstacle = if not twins.is_empty() {
    :twins(twins.map(index => "Sequence {index + 1}"))
  } else if shortest is some(length) {
    :needs_length(length)
  } else {
    :no_stretch
  }

  expect obstacle_for(rows.join(" "), roles, limit: 4) == expected
}

fn written(symbols: [Symbol]) -> Text { symbols.map(symbol => "ACGT-N"[symbol]).utf8_lossy() }

test "making any one letter unknown never takes a warning away" (
  before: List<Symbol>,
  middle: List<Symbol>,
  after: List<Symbol>,
  place: Size,
) {
  shared = "GA{written(middle)}TC"
  var dna = shared.replace("-", "").into_bytes()
  var outside = concat([written(before), shared, written(after)])
  edit blurred = if each(false, true) { dna } else { outside }
  at = place % blurred.size
  if blurred[at] != '-' { blurred[at] = 'N' }

  alignment = aligned("{"A".repeat(outside.size)} {outside.utf8_lossy()}")
  expect others_having(dna.utf8_lossy(), alignment, [:marked, :outside])
    == Lookalikes { same_strand: ["Sequence 2"] }
}

// This model works on the text, and turns the row round where the page turns the window.
fn turned_round(symbols: Str) -> Text {
  symbols.bytes.reversed()
    .map(symbol => "TGCAA"[("ACGTU".find(symbol) else return symbol)])
    .utf8_lossy()
}

fn plainly_has(symbols: Str, dna: Str) -> Bool {
  own = symbols.replace("-", "").replace("U", "T").replace("R", "N")
  for start in 0..own.size {
    if start + dna.size > own.size { break }
    pairs = List.filled_by(dna.size, at => (dna[at], own[start + at]))
    known = pairs.filter(((hers, theirs)) => hers != 'N' and theirs != 'N')
    is_enough = known.size * 2 >= dna.replace("N", "").size
    if is_enough and known.all(((hers, theirs)) => hers == theirs) { return true }
  }

  false
}

type Base = u8 where it < 5
type Damage = dash_added | dashed_out | made_unknown | made_ambiguous | made_rna | swapped(Base)

// A row with a copy of the window's letters in it, which may be too damaged to count.
data Planted {
  before: List<Symbol>,
  after: List<Symbol>,
  damage: List<(Size, Damage)>,
  is_turned: Bool,
  role: Role,
}

fn Planted.symbols(self, dna: Str) -> Text {
  var middle = dna.bytes.list()
  for (place, kind) in @damage {
    at = place % middle.size
    match kind {
      :dash_added => middle.insert(at, '-')
      :dashed_out => middle[at] = '-'
      :made_unknown => middle[at] = 'N'
      :made_ambiguous => middle[at] = 'R'
      :made_rna => middle = middle.replace("T", "U")
      :swapped(base) => middle[at] = "ACGTN"[base]
    }
  }

  whole = "{written(@before)}{middle.utf8_lossy()}{written(@after)}"
  if @is_turned { turned_round(whole) } else { whole }
}

test "just the unmarked rows that have the letters are named, whichever strand they're on" (
  first: Base,
  rest: List<Base>,
  plants: [Planted; 3],
) {
  dna = ([first] + rest).map(base => "ACGTN"[base]).utf8_lossy()
  reads = plants.map(plant => plant.symbols(dna))
  width = reads.sum(symbols => symbols.size)
  var expected = Lookalikes {}
  for index, symbols in reads {
    if plants[index].role == :marked { continue }
    if plainly_has(symbols, dna) {
      expected.same_strand.push("Sequence {index + 1}")
    } else if plainly_has(turned_round(symbols), dna) {
      expected.other_strand.push("Sequence {index + 1}")
    }
  }

  alignment = aligned(reads.map(symbols => symbols.pad_end(width, fill: '-')).join(" "))
  expect others_having(dna, alignment, plants.map(plant => plant.role)) == expected
}
