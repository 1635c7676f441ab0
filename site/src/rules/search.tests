import ./helpers { Symbol, aligned }

// The first `members` rows are the group. Each window is given as "columns:margin".
fn offered(rows: Str, members: Int, longest: Size) -> List<Text> {
  alignment = aligned(rows)
  roles = List.filled_by(alignment.rows.size, index => if index < members {
    Role.marked
  } else {
    :outside
  })

  find(alignment, roles, longest).map(found => "{found.columns.label()}:{found.margin}")
}

test "outside rows may differ in different columns, if the window holds them all" {
  expect offered("AAAAA AAAAA ACAAA AAAGA", 2, 3) == ["2–4:1"]
  expect offered("AAAAA AAAAA ACAAA AAAGA", 2, 2) == []
}

test "a window stops short of a column where the group is split" {
  expect offered("AAAAA AATAA CAAAA", 2, 5) == ["1–2:1"]
  expect offered("AAAAA AA-AA CAAAA AAAAG", 2, 5) == []
}

test "an unknown letter neither splits the group nor sets a row apart" {
  expect offered("AAA ANA CAA", 2, 3) == ["1–3:1"]
  expect offered("AAA AAA NAY", 2, 3) == []
  expect offered("AAA NAA CAA", 2, 3) == []
}

test "a gap sets a row apart, and an unread end doesn't" {
  expect offered("AAA A-A", 1, 1) == ["2:1"]
  expect offered("A-A AAA", 1, 1) == ["2:1"]
  expect offered("AAA -A-", 1, 3) == []
}

test "there has to be a group, and a row outside it" {
  expect offered("AAA CCC", 0, 3) == []
  expect offered("AAA AAA", 2, 3) == []
}

test "the widest margin comes first, and each window is centered on its differences" {
  expect offered("AAAAAAAAAAAAAAA AAACAAAAACCCAAA", 1, 5) == ["9–13:3", "2–6:1"]
}

test "a stretch beside or between better windows is offered, in the room that's left" {
  expect offered("AAAAAAA CCCAAAC", 1, 4) == ["1–4:3", "5–7:1"]
  expect offered("AAAAAAA CAAACCC", 1, 4) == ["4–7:3", "1–3:1"]
  expect offered("AAAAAAAAAAAAAAAAAAAA CCCCCACCACCCCCAAAAAC", 1, 5)
    == ["1–5:5", "10–14:5", "6–9:2", "16–20:1"]
}

test "the margin is that of the nearest outside row" {
  expect offered("AAAA CCCA ACCA CCCC", 1, 4) == ["1–4:2"]
}

test "an unknown letter or an unread end raises no margin, in the group or outside it" {
  expect offered("AAAAA AAAAA CN?R-", 2, 5) == ["1–5:1"]
  expect offered("AAAAA AN?R- CCCCC", 2, 5) == ["1–5:1"]
}

test "margins agree with a plain count, and windows don't overlap" (
  columns: List<(Symbol, Symbol, Symbol, Symbol)>,
  longest: Symbol,
) {
  // The G at each end makes every dash a gap.
  var rows = List.filled(4, Text("G"))
  for (a, b, c, d) in columns {
    for index, symbol in [a, b, c, d] { rows[index].push_char(Char("AAAC-N"[symbol])) }
  }

  for edit row in rows { row.add("G") }

  var seen = Set<Int>()
  for found in find(aligned(rows.join(" ")), [:marked, :outside, :marked, :outside], longest) {
    inside = List.filled_by(found.columns.size(), offset => found.columns.start + offset)
    counts = [rows[1], rows[3]].map(other => inside.count(at => {
      rows[0][at] == rows[2][at]
        and rows[0][at] != other[at]
        and rows[0][at] != 'N'
        and other[at] != 'N'
    }))

    expect counts.min() == found.margin
    for column in inside { expect seen.add(column) }
  }
}
