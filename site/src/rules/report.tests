import ./reading

fn aligned(rows: Str) -> Alignment { reading.parse(rows.replace(" ", "\n")) }

fn obstacle_for(rows: Str, marked: [Bool], limit: Size = 9) -> Obstacle {
  obstacle(aligned(rows), marked, group.stances(aligned(rows), marked), limit)
}

test "a window's letters say how many rows each sets apart" {
  (alignment, marked) = (aligned("NA-NG CA-NG TCTAG TATAG"), [true, true, false, false])
  found = letters(alignment, marked, group.stances(alignment, marked), alignment.all_columns())
  expect found.map(letter => letter.weight) == [:no_rows, :some_rows, :all_rows, :no_rows, :no_rows]
  expect spelled(found.map(letter => letter.cell)) == "CANG"
}

test "an outside row with the same DNA is noticed, wherever its dashes are" {
  expect outsiders_having("ACT", aligned("AC-T A-CU AGCT"), [true, false, false]) == ["Sequence 2"]
}

test "an empty search has a reason" {
  expect obstacle_for("A C", [false, false]) == :nothing_marked
  expect obstacle_for("A C", [true, true]) == :everything_marked
  expect obstacle_for("AA CA NA", [true, false, false]) == :twins(["Sequence 3"])
  expect obstacle_for("AAAAA CAAAA AAACA", [true, false, false]) == :needs_length(4)
  expect obstacle_for("AAAAA CAAAA AAACA", [true, false, false], limit: 3) == :no_stretch
}
