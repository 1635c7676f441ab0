// Setting rows aside gives the very windows that leaving them out of the paste would.
import ./alignment { Alignment }
import ./cell
import ./contrast { Contrast, outside_rows }
import ./group { Stance }
import ./role { Role }
import ./search

spec fn kept_of(roles: [Role], count: Int) -> [Int] {
  require 0 <= count <= roles.size

  range_list(0, count).filter(index => roles[index] != :aside)
}

// `rest` is `whole` without the rows that are aside, and the others keep their order and roles.
spec fn is_rest_of(rest: Alignment, rest_roles: [Role], whole: Alignment, roles: [Role]) -> Bool {
  kept = kept_of(roles, roles.size)
  roles.size == whole.rows.size
    and rest.width == whole.width
    and rest.rows.size == rest_roles.size == kept.size
    and every place, index in kept {
      rest.rows[place] == whole.rows[index] and rest_roles[place] == roles[index]
    }
}

pub proof fn rows_aside_change_no_window(
  whole: Alignment,
  roles: [Role],
  rest: Alignment,
  rest_roles: [Role],
  longest: Size,
) {
  require is_rest_of(rest, rest_roles, whole, roles)
  claim search.find(whole, roles, longest) == search.find(rest, rest_roles, longest)

  prove roles.has(:marked) == rest_roles.has(:marked)

  contrasts_are_equal(
    Contrast(whole, roles),
    Contrast(rest, rest_roles),
    whole,
    roles,
    rest,
    rest_roles,
  )
}

proof fn contrasts_are_equal(
  one: Contrast,
  other: Contrast,
  whole: Alignment,
  roles: [Role],
  rest: Alignment,
  rest_roles: [Role],
) {
  require is_rest_of(rest, rest_roles, whole, roles)
  require one.is_of(whole, roles) and other.is_of(rest, rest_roles)
  claim one == other

  prove every column, stance in one.stances { stance == other.stances[column] } by {
    stances_are_equal(stance, other.stances[column], column, whole, roles, rest, rest_roles)
  }

  prove one.stances == other.stances

  outside_rows_correspond(roles, rest_roles, roles.size)
  prove outside_rows(roles).size == outside_rows(rest_roles).size
  prove every place, index in outside_rows(roles) {
    whole.rows[index] == rest.rows[outside_rows(rest_roles)[place]]
  }

  prove every place, total in one.totals { total == other.totals[place] }
}

proof fn stances_are_equal(
  one: Stance,
  other: Stance,
  column: Int,
  whole: Alignment,
  roles: [Role],
  rest: Alignment,
  rest_roles: [Role],
) {
  require is_rest_of(rest, rest_roles, whole, roles) and 0 <= column < whole.width
  require group.describes(one, whole, roles, column)
    and group.describes(other, rest, rest_roles, column)
  claim one == other

  prove every index, row in whole.rows {
    if roles[index] == :marked {
      any place, same in rest.rows { rest_roles[place] == :marked and same == row }
    }
  }

  prove group.agrees(whole, roles, column) == group.agrees(rest, rest_roles, column)
  prove every outside: cell.Cell {
    group.is_apart(whole, roles, column, outside)
      == group.is_apart(rest, rest_roles, column, outside)
  }
}

// Among the first `count` rows, the outside ones are the same with or without those that are aside.
proof fn outside_rows_correspond(roles: [Role], rest_roles: [Role], count: Int) {
  require 0 <= count <= roles.size

  spec kept = kept_of(roles, count)

  require kept.size <= rest_roles.size
    and every place, index in kept { rest_roles[place] == roles[index] }
  decreases count

  claim range_list(0, count).filter(index => roles[index] == :outside)
    == range_list(0, kept.size)
      .filter(place => rest_roles[place] == :outside)
      .map(place => kept[place])

  if count > 0 {
    prove kept
      == kept_of(roles, count - 1) + (if roles[count - 1] == :aside { [] } else { [count - 1] })
    outside_rows_correspond(roles, rest_roles, count - 1)
  }
}
