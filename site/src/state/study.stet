// The alignment that's open, and which of its rows are marked as the person's species or set aside.
import ../rules/alignment { Alignment }
import ../rules/group
import ../rules/reading
import ../rules/role { Role }
import ../rules/row { Row }
import ../rules/sample
import ../rules/tally

pub var title: Text = sample.title

// Every canvas watches this, and would keep a copy of its own if it weren't frozen.
pub var alignment = Frozen.of(read_sample())

pub var roles = sample.roles(@alignment)
var last_ticked: Size? = none

pub live marked_count = @roles.count(it => it == :marked)
pub live aside = role.rows_with(@roles, :aside)
pub live stances = group.stances(@alignment, @roles)
pub live tallies = tally.of_columns(@alignment)
pub live consensus = Row("Consensus", @tallies.map(votes => votes.consensus()))

fn read_sample() -> Alignment {
  reading.parse(sample.fasta()) catch _ { panic("the sample is aligned") }
}

pub fn replace_with(new_title: Str, take opened: Alignment) {
  @title = new_title
  @alignment = Frozen.of(opened)
  assign(List.filled(@alignment.rows.size, Role.outside))
}

pub fn is_marked(row: Int) -> Bool { @roles.get(row) == :marked }

pub fn is_aside(row: Int) -> Bool { @roles.get(row) == :aside }

// With `extends`, the rows back to the one that was last ticked change too.
pub fn tick(row: Size, is_on: Bool, extends: Bool = false) {
  from = if extends { @last_ticked else row } else { row }
  set_roles(role.ticked(@roles, row, from, is_on))
  @last_ticked = row
}

pub fn assign(new_roles: [Role]) {
  set_roles(new_roles)
  @last_ticked = none
}

// Storing an equal list would run the search again.
fn set_roles(take new_roles: List<Role>) {
  if new_roles != @roles { @roles = new_roles }
}

pub fn mark_only(rows: [Bool]) { assign(role.marking_only(@roles, rows)) }

pub fn clear_marks() { mark_only(List.filled(@roles.size, false)) }

pub fn set_aside(rows: [Int]) { set_roles(role.setting_aside(@roles, rows)) }

pub fn bring_back(rows: [Int]) { set_roles(role.bringing_back(@roles, rows)) }
