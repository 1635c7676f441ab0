// One distinguishing window, which opens to show its evidence.
import icons { Icon }
import widgets/toasts
import ../rules/report
import ../rules/windows { Find }
import ../state/finder
import ../state/study

pub view FindCard(index: Size, find: Find) {
  live is_chosen = finder.chosen == index
  live letters = report.letters(study.alignment, study.marked, study.stances, find.columns)

  <li id="find-{index}" class="find" class.chosen={@is_chosen}>
    <button
      class="plain"
      aria-expanded={@is_chosen}
      on.click={if @is_chosen { finder.clear_choice() } else { finder.choose(index) }}
    >
      <span class="find-title">
        <span class="rank">{index + 1}</span>
        <strong>{find.columns.as_columns()}</strong>
        <span class="margin">"{find.margin}+ differences"</span>
      </span>
      <span class="dna">
        for offset, letter in @letters key offset {
          <span class="cell-{letter.cell.name} weight-{letter.weight.name}">
            "{Char(letter.cell.symbol())}"
          </span>
        }
      </span>
    </button>
    if @is_chosen {
      <Evidence find={find} dna={report.spelled(@letters.map(letter => letter.cell))}/>
    }
  </li>
}

view Evidence(find: Find, dna: Str) {
  live nearest =
    report.outsiders_at(find.margin, study.alignment, study.marked, study.stances, find.columns)
  live lookalikes = report.outsiders_having(dna, study.alignment, study.marked)

  <div class="evidence">
    <p class="nearest">
      "Nearest, with {find.margin.with_noun("difference", "differences")}: {report.in_words(@nearest)}."
    </p>
    if not @lookalikes.is_empty() {
      <p class="warning">
        "Dashes aside, these letters also occur in {report.in_words(@lookalikes)}."
      </p>
    }
    <ul class="own-positions muted">
      for index in report.rows_where(study.marked, true) {
        row = study.alignment.rows[index]
        positions = row.positions_in(find.columns)
        <li>
          if positions.size() == 0 {
            "No letters of {row.name}"
          } else {
            "Position {positions.label()} of {row.name}"
          }
        </li>
      }
    </ul>
    <button class="small" disabled={dna.is_empty()} on.click={await copy_letters(dna)}>
      <Icon name={icons.clipboard_copy}/>"Copy the letters"
    </button>
    <button class="small narrow-only" on.click={Window.scroll_into_view("sheet")}>
      "See it in the alignment"
    </button>
  </div>
}

fn copy_letters(dna: Text) {
  if await Clipboard.write(dna) {
    toasts.show("Copied {dna.size.with_noun("letter", "letters")}.", kind: :success)
  } else {
    toasts.show("This browser wouldn't copy them.", kind: :error)
  }
}
