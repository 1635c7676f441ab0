// Says where each cursor is, in fields that also move it.
import widgets/toasts
import ../rules/wording
import ../state/cursors { Which }
import ../state/study
import ./pair { Pair }

pub view CursorBar() {
  <section class="cursor-bar" aria-label="Cursors">
    <div class="cursor-lines">
      for which in Which.all { <CursorLine which={which}/> }
    </div>
    <Pair/>
  </section>
}

view CursorLine(which: Which) {
  spot = cursors.spot(which)
  row = study.alignment.rows[spot.row]
  position = row.position_at(spot.column)

  <div class="cursor-line cursor-{which.name}">
    <button
      class="plain flag"
      aria-label="Move cursor {which.label}"
      data-tip="Clicks and arrow keys move the filled cursor. Hold Shift for the other."
      aria-pressed={cursors.active == which}
      on.click={cursors.activate(which)}
    >
      {which.label}
    </button>
    <select
      aria-label="Row of {which.label}"
      value={spot.row}
      on.change={cursors.place(which, value, spot.column)}
    >
      for index, choice in study.alignment.rows key index {
        <option value={index}>{choice.name}</option>
      }
    </select>
    <span class="symbol cell-{row.cells[spot.column].name}">
      "{Char(row.symbols[spot.column])}"
    </span>
    <label>
      "column"
      <NumberField
        aria-label="Column of {which.label}"
        number={spot.column + 1}
        on.enter={go_to_column(which, value)}
      />
    </label>
    <label>
      "position"
      <NumberField
        aria-label="Position of {which.label}"
        number={position}
        on.enter={go_to_position(which, value)}
      />
    </label>
    <span class="position-note">
      if position is none {
        {wording.dash(row, spot.column)}
      } else {
        "of {row.letter_count().with_commas()}"
      }
    </span>
  </div>
}

// What's typed shows only until it's entered, so the field never keeps a number that was refused.
view NumberField(number: Int?, on.enter: Int, ...input) {
  var typed: Text? = none

  fn finish() {
    text = @typed.take() else return
    if text.trim().replace(",", "").to_int() is some(entered) { on.enter(entered) }
  }

  <input
    ...
    inputmode="numeric"
    placeholder="–"
    value={@typed else number.map(it => "{it}") else ""}
    on.input={@typed = value}
    on.keydown.enter={finish()}
    on.keydown.escape={@typed = none}
    on.blur={finish()}
  />
}

fn go_to_column(which: Which, number: Int) {
  width = study.alignment.width
  if 1 <= number <= width {
    cursors.go_to_column(which, number - 1)
  } else {
    toasts.show("The columns run from 1 to {width.with_commas()}.", kind: :warning)
  }
}

fn go_to_position(which: Which, position: Int) {
  row = study.alignment.rows[cursors.spot(which).row]
  if row.column_of(position) is some(column) {
    cursors.go_to_column(which, column)
  } else {
    toasts.show(
      "{row.name} has {row.letter_count().with_noun("letter", "letters")}.",
      kind: :warning,
    )
  }
}
