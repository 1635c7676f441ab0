// The rows that are aside, or that a near miss would set aside, each with its verdict.
import icons { Icon }
import ../rules/span { Span }
import ../rules/verdict
import ../state/study

pub view VerdictList(rows: [Int], columns: Span) {
  <ul class="verdicts">
    for index in rows {
      row = study.alignment.rows[index]
      said = verdict.of_row(row, study.stances, columns)
      <li>
        <span class="whole-name">{row.name}</span>
        " "
        <span class="row-verdict" class.warning={said == :alike}>
          if said == :alike { <Icon name={icons.triangle_alert}/> }
          {said.label()}
        </span>
      </li>
    }
  </ul>
}
