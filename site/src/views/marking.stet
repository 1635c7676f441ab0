// Says which rows are marked as the person's species, and marks a whole species at once.
import widgets/combobox
import ../rules/names/picks { picks_for }
import ../state/study

pub view Marking() {
  var typed = ""
  live picks = picks_for(study.alignment.rows.map(row => row.name), @typed)

  <section class="marking" tabindex="-1">
    <header>
      <h2>"Your species"</h2>
      <span class="marked-count">"{study.marked_count} of {study.roles.size} rows"</span>
      <button class="link end" disabled={study.marked_count == 0} on.click={study.clear_marks()}>
        "Clear"
      </button>
    </header>
    <combobox.Combobox
      aria-label="Mark by name"
      placeholder="Tick its rows, or choose by name"
      text={@typed}
      options={@picks}
      mode={:auto_highlight}
      no_options="No row has that name."
      on.input={@typed = value}
      on.pick={
        study.mark_only(value.marked)
        @typed = ""
      }
    >
      view row(pick) {
        aside = study.aside.count(index => pick.marked.get(index) == true)
        <span class="pick">
          {pick.label}
          <small>
            " {(pick.count() - aside).with_noun("row", "rows")}"
            if aside > 0 { ", and {aside} set aside" }
          </small>
        </span>
      }
    </combobox.Combobox>
    if not study.aside.is_empty() {
      <p class="aside-controls">
        <span>"{study.aside.size.with_noun("row", "rows")} set aside"</span>
        <button class="link" on.click={study.bring_back(copy study.aside)}>"Bring all back"</button>
      </p>
    }
  </section>
}
