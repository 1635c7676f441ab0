// The buttons that slide the chosen window, and what there is to say about that.
import icons { Icon }
import ../rules/sliding { Side }
import ../rules/wording
import ../state/finder

pub view SlideControls(on.slide: Side) {
  <div>
    <div class="slide-buttons">
      <SlideButton side={:left} on.press={on.slide(:left)}>
        <Icon name={icons.chevron_left}/>"Slide left"
      </SlideButton>
      <SlideButton side={:right} on.press={on.slide(:right)}>
        "Slide right"<Icon name={icons.chevron_right}/>
      </SlideButton>
    </div>
    <div class="slide-notes" aria-live="polite">
      if finder.chosen?.slid_from is some(columns) {
        <span class="slid-from">"Slid from {columns.label()}"</span>
      }
      for side in Side.all {
        if reason_to_stop(side) is some(words) {
          <span class="slide-stop muted">"One column further {side.name}, {words}."</span>
        }
      }
    </div>
  </div>
}

// A button with `disabled` would drop the focus when the window got as far as it can go.
view SlideButton(side: Side, on.press, children: view()) {
  live can_move = finder.preview_slide(side) is some(:moves(_))

  <button class="small" aria-disabled={not @can_move} on.click={on.press()}>children()</button>
}

fn reason_to_stop(side: Side) -> Text? {
  match try finder.preview_slide(side) {
    :moves(_) | :at_end => none
    :splits => "your rows would differ from each other"
    :loses(names) => "nothing would set {wording.of_names(names)} apart"
  }
}
