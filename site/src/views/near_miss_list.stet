// The few rows that are in the way of a window, when there isn't one.
import ../rules/near_misses { NearMiss }
import ../state/camera
import ../state/finder
import ../state/study
import ./verdict_list { VerdictList }

pub view NearMissList() {
  live misses = near_misses.find(study.alignment, study.roles, finder.longest)

  if not @misses.is_empty() {
    <section class="near-misses">
      <h3>"Near misses"</h3>
      <p class="muted">"These aren't windows. Each would give one if its rows were set aside."</p>
      <ul>
        for place, miss in @misses key place { <NearMissCard miss={miss}/> }
      </ul>
    </section>
  }
}

view NearMissCard(miss: NearMiss) {
  columns = miss.first.columns
  offer = "Set {miss.rows.size.with_noun("row", "rows")} aside"

  <li class="near-miss">
    <p class="near-miss-title">
      <strong>{columns.as_columns()}</strong>
      " would have {miss.first.margin}+ differences, without:"
    </p>
    <VerdictList rows={miss.rows} columns={columns}/>
    <div class="row">
      <button class="small" aria-label="{offer} for {columns.label()}" on.click={take_up(miss)}>
        {offer}
      </button>
      <button class="small ghost" on.click={look_at(miss)}>"Go to {columns.label()}"</button>
    </div>
  </li>
}

fn take_up(miss: NearMiss) {
  study.set_aside(miss.rows)
  finder.choose(0)

  // The button that had the focus has gone.
  Window.focus("find-button-0")
}

fn look_at(miss: NearMiss) {
  camera.read(miss.first.columns)
  Window.scroll_into_view("sheet")
}
