// How the two cursors' rows differ.
import icons { Icon }
import ../rules/comparison { Comparison, Direction }
import ../rules/span { Span }
import ../state/cursors
import ../state/study

fn compare_over(columns: Span) -> Comparison {
  comparison.compare(
    study.alignment.rows[cursors.spot(:a).row],
    study.alignment.rows[cursors.spot(:b).row],
    columns,
  )
}

pub view Pair() {
  <div class="pair">
    if cursors.spot(:a).row == cursors.spot(:b).row {
      letters = study.alignment.rows[cursors.spot(:a).row].positions_in(cursors.between).size()
      <p>
        <strong>{letters.with_noun("letter", "letters")}</strong>
        " from A to B. Move one to another row to compare."
      </p>
    } else {
      <Figure label="from A to B" counts={compare_over(cursors.between)}/>
      <Figure label="in all" counts={compare_over(study.alignment.all_columns())}/>
      <div class="steppers">
        <Stepper direction={:back} label="Previous difference">
          <Icon name={icons.chevron_left}/>
        </Stepper>
        <Stepper direction={:forward} label="Next difference">
          <Icon name={icons.chevron_right}/>
        </Stepper>
      </div>
    }
  </div>
}

view Figure(label: Str, counts: Comparison) {
  <p class="figure">
    <span>
      <strong>{counts.differences().with_commas()}</strong>
      " {if counts.differences() == 1 { "differs" } else { "differ" }} {label}"
    </span>
    <small>
      "{counts.swapped.with_noun("letter", "letters")}, {counts.gapped.with_noun("gap", "gaps")}"
    </small>
    <small>"of {counts.compared().with_commas()} compared"</small>
  </p>
}

view Stepper(direction: Direction, label: Str, children: view()) {
  live target = comparison.next_difference(
    study.alignment.rows[cursors.spot(:a).row],
    study.alignment.rows[cursors.spot(:b).row],
    cursors.spot(cursors.active).column,
    direction,
  )

  <button
    class="small icon"
    aria-label={label}
    data-tip={label}
    disabled={@target is none}
    on.click={if @target is some(column) { cursors.go_to_column(cursors.active, column) }}
  >
    children()
  </button>
}
