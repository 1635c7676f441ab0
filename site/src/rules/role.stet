// The part that each row plays in the search for windows.

// The search compares the marked rows with the outside ones, and passes over those that are aside.
pub type Role = marked | outside | aside

// The numbers of the rows that have this role.
pub fn rows_with(roles: [Role], wanted: Role) -> List<Int> {
  claim result == range_list(0, roles.size).filter(index => roles[index] == wanted)
  claim every index in result { 0 <= index < roles.size and roles[index] == wanted }
  claim every index, role in roles { role != wanted or result.has(index) }

  List.filled_by(roles.size, index => Int(index)).filter(index => roles[index] == wanted)
}
