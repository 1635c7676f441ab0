import ./helpers { Symbol, aligned }

fn obstacle_for(rows: Str, roles: [Role], limit: Size = 9) -> Obstacle {
  find(aligned(rows), roles, group.stances(aligned(rows), roles), limit)
}

test "an empty search has a reason" {
  expect obstacle_for("A C", [:outside, :outside]) == :nothing_marked
  expect obstacle_for("A C", [:marked, :marked]) == :everything_marked
  expect obstacle_for("A C", [:marked, :aside]) == :rest_set_aside
  expect obstacle_for("A C", [:aside, :aside]) == :nothing_marked
  expect obstacle_for("AA CA NA", [:marked, :outside, :outside]) == :twins(["Sequence 3"])
  expect obstacle_for("AAAAA CAAAA AAACA", [:marked, :outside, :outside]) == :needs_length(4)
  expect obstacle_for("AAAAA CAAAA AAACA", [:marked, :outside, :outside], limit: 3) == :no_stretch
}

test "the reason for an empty search is true" (columns: List<(Symbol, Symbol, Symbol, Symbol)>) {
  var rows = List.filled(4, Text("G"))
  for (a, b, c, d) in columns {
    for index, symbol in [a, b, c, d] { rows[index].push_char(Char("AAAACN"[symbol])) }
  }

  (alignment, roles) = (aligned(rows.join(" ")), [Role.marked, :marked, :outside, :outside])
  twins = [2, 3].filter(other => List.filled_by(rows[0].size, at => at).all(at => {
    (rows[0][at], rows[1][at], rows[other][at]) is not ('A', 'A', 'C') | ('C', 'C', 'A')
  }))

  shortest = [1, 2, 3, 4].first_where(length => search.find(alignment, roles, length).size > 0)
  expected: Obstacle = if not twins.is_empty() {
    :twins(twins.map(index => "Sequence {index + 1}"))
  } else if shortest is some(length) {
    :needs_length(length)
  } else {
    :no_stretch
  }

  expect obstacle_for(rows.join(" "), roles, limit: 4) == expected
}
