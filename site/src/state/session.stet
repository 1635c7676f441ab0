// Opening an alignment, and keeping it in the browser for the next visit.
import json { Json }
import storage
import widgets/toasts
import ../rules/reading
import ../rules/sample
import ./camera
import ./cursors
import ./finder
import ./hover
import ./study

// It's saved as one value, so that one tab's marks never land on another tab's alignment.
pub data Work {
  title: Text = "",
  text: Text = "",
  marked: List<Bool> = [],
  aside: List<Int> = [],  // These are row numbers, from 0.
  longest: finder.Length = 20,
}

Work is Json

// A reload gets this tab's own work back, and a new tab gets the work that changed last.
live own = storage.slot("tab-work", Work {}, area: :session, shows_notice: false)
live latest = storage.slot("work", Work {}, shows_notice: false)
pub live is_unsaved = @own.has_failed or @latest.has_failed

// This is the text that was opened. It's none until there is one.
var source: Text? = none

// Saved work that only an earlier version of the page accepted. The sample shows meanwhile, but
// this is what stays saved until something else is opened.
pub var refused: Work? = none

task restore { resume(@own.found else @latest.value) }

fn resume(take work: Work) {
  show(work.title, work.text) catch _ {
    show_sample()
    if not work.text.is_empty() { @refused = work }
    return
  }

  if work.marked.size == study.roles.size { study.mark_only(work.marked) }
  study.set_aside(work.aside)
  finder.set_longest(work.longest)
  cursors.start_over()
}

task save {
  restart on @source, @refused, study.title, study.roles, finder.longest

  work = work_so_far() else return
  if work == @own.value and not @is_unsaved { return }
  @own.set(work)
  @latest.set(work)
}

fn work_so_far() -> Work? {
  if @refused is some(work) { return work }
  Work {
    title: study.title,
    text: try @source,
    marked: study.roles.map(it => it == :marked),
    aside: study.aside,
    longest: finder.longest,
  }
}

// If the text isn't an alignment, this fails before it changes anything.
fn show(title: Str, text: Str) {
  study.replace_with(title, reading.parse(text))
  (@source, @refused) = (text, none)
  camera.start_over()
  cursors.start_over()
  finder.clear_choice()
  hover.leave()
}

fn show_sample() {
  show(sample.title, sample.fasta()) catch _ { panic("the sample is aligned") }
  study.assign(sample.roles(study.alignment))
  cursors.start_over()
}

pub fn open(title: Str, text: Str) {
  earlier = work_to_lose()
  show(title, text)
  offer_undo(earlier)
}

pub fn switch_to_sample() {
  earlier = work_to_lose()
  show_sample()
  offer_undo(earlier)
}

// The sample is no loss, unless its marks have been changed or a row has been set aside.
fn work_to_lose() -> Work? {
  work = try work_so_far()
  if work.text == sample.fasta() and study.roles == sample.roles(study.alignment) { return none }
  work
}

// An Undo replaces work too, so it can be undone in turn.
action offer_undo(earlier: Work?) {
  overlap if running

  var replaced = earlier
  while replaced.take() is some(work) {
    if not await toasts.show_with_button("“{work.title}” has been replaced.", "Undo") { return }
    replaced = work_to_lose()
    resume(work)
  }
}
