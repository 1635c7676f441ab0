// Opening an alignment, and keeping it in the browser for the next visit.
import json { Json }
import storage
import widgets/toasts
import ../rules/reading
import ../rules/sample
import ./camera
import ./cursors
import ./finder
import ./hover
import ./study

// It's saved as one value, so that one tab's marks never land on another tab's alignment.
data Work {
  title: Text = "",
  text: Text = "",
  marked: List<Bool> = [],
  longest: finder.Length = 20,
}

Work is Json

live saved = storage.slot("work", Work {}, shows_notice: false)
pub live is_unsaved = @saved.has_failed

// This is the text that was opened. It's none until the saved work has been looked at.
var source: Text? = none

task restore { resume(@saved.value) }

fn resume(take work: Work) {
  open(work.title, work.text) catch _ {
    open_sample()
    return
  }

  if work.marked.size == study.marked.size { study.mark_only(work.marked) }
  finder.set_longest(work.longest)
  cursors.start_over()
}

task save {
  restart on @source, study.title, study.marked, finder.longest

  @saved.set(work_so_far() else return)
}

fn work_so_far() -> Work? {
  Work { title: study.title, text: try @source, marked: study.marked, longest: finder.longest }
}

// If the text isn't an alignment, this fails before it changes anything.
pub fn open(title: Str, text: Str) {
  study.replace_with(title, reading.parse(text))
  @source = text
  camera.start_over()
  cursors.start_over()
  finder.clear_choice()
  hover.leave()
}

fn open_sample() {
  open(sample.title, sample.fasta()) catch _ { panic("the sample is aligned") }
  study.mark_only(sample.marks(study.alignment))
  cursors.start_over()
}

// It takes just one click to replace someone's own work, so that can be undone.
pub action switch_to_sample() {
  overlap if running

  earlier = work_so_far() else return
  open_sample()
  if await toasts.show_with_button("The sample has replaced “{earlier.title}”.", "Undo") {
    resume(earlier)
  }
}
