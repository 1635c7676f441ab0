// The alignment that's open, and what's worked out from it.
import ../rules/alignment { Alignment }
import ../rules/reading
import ../rules/row { Row }
import ../rules/sample
import ../rules/tally

pub var title: Text = sample.title

// Every canvas watches this, and would keep a copy of its own if it weren't frozen.
pub var alignment = Frozen.of(read_sample())

pub live tallies = tally.of_columns(@alignment)
pub live consensus = Row("Consensus", @tallies.map(votes => votes.consensus()))

fn read_sample() -> Alignment {
  reading.parse(sample.fasta()) catch _ { panic("the sample is aligned") }
}

pub fn replace_with(new_title: Str, take opened: Alignment) {
  @title = new_title
  @alignment = Frozen.of(opened)
}
