import icons { Icon }
import widgets/toasts
import widgets/tooltips
import ./state/commands
import ./state/session
import ./state/study
import ./views/cursor_bar { CursorBar }
import ./views/help { Help }
import ./views/opener { Opener }
import ./views/panel { Panel }
import ./views/sheet { Sheet }
import ./views/status_line { StatusLine }
import ./views/toolbar { Toolbar }

view Page() {
  <div class="app" on.keydown={commands.press(event)}>
    <header class="masthead">
      <h1><Icon name={icons.dna}/>"Aligned Sequence Viewer"</h1>
      <p class="subject"><strong>{study.title}</strong> <span>{study.alignment.summary()}</span></p>
      if session.is_unsaved {
        <span class="badge warning" role="status">"No room to save this"</span>
      }
      <Help/>
      <Opener/>
    </header>
    <main class="viewer">
      <Toolbar/>
      <Sheet/>
      <StatusLine/>
      <CursorBar/>
    </main>
    <Panel/>
    <toasts.ToastList/>
    <tooltips.Tooltips/>
  </div>
}
