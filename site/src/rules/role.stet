// The part that each row plays in the search for windows.

// The search compares the marked rows with the outside ones, and passes over those that are aside.
pub type Role = marked | outside | aside

// The numbers of the rows that have this role.
pub fn rows_with(roles: [Role], wanted: Role) -> List<Int> {
  claim result == range_list(0, roles.size).filter(index => roles[index] == wanted)
  claim every index in result { 0 <= index < roles.size and roles[index] == wanted }
  claim every index, role in roles { role != wanted or result.has(index) }

  List.filled_by(roles.size, index => Int(index)).filter(index => roles[index] == wanted)
}

pub fn unmarked_rows(roles: [Role]) -> List<Int> {
  claim result == range_list(0, roles.size).filter(index => roles[index] != :marked)
  claim every index in result { 0 <= index < roles.size }

  List.filled_by(roles.size, index => Int(index)).filter(index => roles[index] != :marked)
}

// Ticks or unticks `row`, and the rows from there back to `from`.
pub fn ticked(roles: [Role], row: Size, from: Size, is_on: Bool) -> List<Role> {
  require row < roles.size and from < roles.size
  spec wanted = if is_on { Role.marked } else { :outside }
  claim result.size == roles.size and result[row] == wanted
  claim every index, was in roles {
    is_passed = from <= index < row or row < index <= from
    index == row or result[index] == if is_passed and was != :aside { wanted } else { was }
  }

  List.filled_by(roles.size, index => {
    is_reached = min(row, from) <= index <= max(row, from) and roles[index] != :aside
    if index == row or is_reached { of_tick(is_on) } else { roles[index] }
  })
}

fn of_tick(is_on: Bool) -> Role {
  if is_on { :marked } else { :outside }
}

// Replaces the marks, and brings no row back.
pub fn marking_only(roles: [Role], picked: [Bool]) -> List<Role> {
  require picked.size == roles.size
  claim result.size == roles.size
  claim every index, was in roles {
    (result[index] == :aside) == (was == :aside)
      and (result[index] == :marked) == (picked[index] and was != :aside)
  }

  List.filled_by(roles.size, index => if roles[index] == :aside {
    Role.aside
  } else {
    of_tick(picked[index])
  })
}

pub fn setting_aside(roles: [Role], rows: [Int]) -> List<Role> {
  claim result.size == roles.size
  claim every index, was in roles {
    result[index] == if rows.has(index) { :aside } else { was }
  }

  List.filled_by(roles.size, index => if rows.has(index) { Role.aside } else { roles[index] })
}

pub fn bringing_back(roles: [Role], rows: [Int]) -> List<Role> {
  claim result.size == roles.size
  claim every index, was in roles {
    result[index] == if was == :aside and rows.has(index) { :outside } else { was }
  }

  List.filled_by(roles.size, index => {
    if roles[index] == :aside and rows.has(index) { Role.outside } else { roles[index] }
  })
}
