// The button and the dialog for pasting an alignment, or opening a file.
import browser
import icons { Icon }
import uploads
import widgets/dialog
import ../rules/reading
import ../state/session

const example = ">Red oak\nATGTCACC--AAAC\n>White oak\nATGTCNCCACAAAC"
const pasted_title = "Pasted alignment"

type DraftState = waiting | readable(summary: Text) | unreadable(message: Text)

var is_open = false

// The draft outlasts the dialog, so that a stray click outside doesn't lose it.
var draft = ""
var title = ""
var file_problem: Text? = none

live draft_state = judge(@draft)

task offer_to_mend {
  restart on session.refused

  if session.refused is some(work) {
    (@is_open, @draft, @title, @file_problem) = (true, work.text, work.title, none)
  }
}

fn judge(text: Str) -> DraftState {
  if text.is_blank() { return :waiting }
  alignment = reading.parse(text) catch problem { return :unreadable(problem.message()) }
  :readable("{alignment.summary()}, starting with “{alignment.rows[0].name}”")
}

fn open_draft() {
  session.open(if @title.is_blank() { pasted_title } else { @title.trim() }, @draft) catch _ {
    return
  }

  (@is_open, @draft, @title) = (false, "", "")
}

action read_files(files: List<File>) {
  restart if running

  file = files.first() else return
  name = Files.name(file)
  if await Files.read_text(file) is some(text) {
    (@draft, @title, @file_problem) = (text, name, none)
  } else {
    @file_problem = "“{name}” isn't a plain text file."
  }
}

pub view Opener() {
  <button class="open" on.click={(@is_open, @file_problem) = (true, none)}>
    <Icon name={icons.clipboard_paste}/><span>"Paste an alignment"</span>
  </button>
  if @is_open {
    <dialog.Dialog class="opener" aria-label="Your alignment" on.close={@is_open = false}>
      <uploads.DropZone on.files={read_files(value)}><DraftForm/></uploads.DropZone>
    </dialog.Dialog>
  }
}

view DraftForm() {
  <form on.submit={open_draft()}>
    <h2>"Your alignment"</h2>
    if session.refused is some(work) {
      <p>"“{work.title}” was saved, but has to be corrected before it can be opened again."</p>
    }
    <label>
      "Aligned sequences"
      <textarea
        autofocus
        spellcheck="false"
        wrap="off"
        placeholder={example}
        value={edit @draft}
        on.input={@file_problem = none}
      ></textarea>
    </label>
    <p role="status" class="draft-state">
      match @file_problem.map(message => DraftState.unreadable(message)) else @draft_state {
        :waiting => <span class="muted">
          "Paste or drop FASTA, Clustal, or a row on each line. It stays on this device."
        </span>
        :readable(summary) => <span class="success">{summary}</span>
        :unreadable(message) => <span class="danger">{message}</span>
      }
    </p>
    <label>"Title" <input placeholder={pasted_title} value={edit @title}/></label>
    <footer>
      <uploads.FileButton class="ghost" multiple={false} on.files={read_files(value)}>
        "Choose a file"
      </uploads.FileButton>
      <button
        type="button"
        class="ghost"
        on.click={
          session.switch_to_sample()
          @is_open = false
        }
      >
        "Use the sample"
      </button>
      <button type="button" class="end" on.click={@is_open = false}>"Cancel"</button>
      <button class="primary" disabled={@draft_state is not :readable(_)}>"View it"</button>
    </footer>
  </form>
}
