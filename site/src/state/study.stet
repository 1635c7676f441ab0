// The alignment that's open, and which of its rows are marked as the person's species.
import ../rules/alignment { Alignment }
import ../rules/group
import ../rules/reading
import ../rules/role { Role }
import ../rules/row { Row }
import ../rules/sample
import ../rules/tally

pub var title: Text = sample.title

// Every canvas watches this, and would keep a copy of its own if it weren't frozen.
pub var alignment = Frozen.of(read_sample())

pub var roles = sample.roles(@alignment)
var last_ticked: Size? = none

pub live marked_count = @roles.count(it => it == :marked)
pub live stances = group.stances(@alignment, @roles)
pub live tallies = tally.of_columns(@alignment)
pub live consensus = Row("Consensus", @tallies.map(votes => votes.consensus()))

fn read_sample() -> Alignment {
  reading.parse(sample.fasta()) catch _ { panic("the sample is aligned") }
}

pub fn replace_with(new_title: Str, take opened: Alignment) {
  @title = new_title
  @alignment = Frozen.of(opened)
  clear_marks()
}

pub fn is_marked(row: Int) -> Bool { @roles.get(row) == :marked }

// With `extends`, the rows back to the one that was last ticked change too.
pub fn tick(row: Size, is_on: Bool, extends: Bool = false) {
  other = if extends { @last_ticked else row } else { row }
  @roles[min(row, other)..=max(row, other)].fill(if is_on { :marked } else { :outside })
  @last_ticked = row
}

pub fn assign(new_roles: [Role]) { (@roles, @last_ticked) = (new_roles, none) }

pub fn mark_only(rows: [Bool]) {
  assign(rows.map(is_on => if is_on { Role.marked } else { :outside }))
}

pub fn clear_marks() { mark_only(List.filled(@alignment.rows.size, false)) }
