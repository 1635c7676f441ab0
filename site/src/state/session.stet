// Opening an alignment, which starts everything else afresh.
import ../rules/reading
import ../rules/sample
import ./camera
import ./cursors
import ./finder
import ./hover
import ./study

// If the text isn't an alignment, this fails before it changes anything.
pub fn open(title: Str, text: Str) {
  study.replace_with(title, reading.parse(text))
  camera.start_over()
  cursors.start_over()
  finder.clear_choice()
  hover.leave()
}

pub fn open_sample() {
  open(sample.title, sample.fasta()) catch _ { panic("the sample is aligned") }
  study.mark_only(sample.marks(study.alignment))
  cursors.start_over()
}
