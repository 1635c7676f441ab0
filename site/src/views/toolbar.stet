// The controls above the alignment.
import icons { Icon }
import ../state/camera
import ../state/look

pub view Toolbar() {
  <div class="toolbar">
    <Zoom/>
    <p class="in-view muted">{camera.frame.visible().as_columns()}</p>
    <label class="coloring">
      "Color"
      <select value={look.scheme} on.change={look.color_by(value)}>
        for scheme in look.schemes { <option value={scheme.name}>{scheme.label}</option> }
      </select>
    </label>
  </div>
}

view Zoom() {
  live depth = (camera.frame.depth() * 100.0).round()

  <div class="zoom" role="group" aria-label="Zooming">
    <button class="small" on.click={camera.show_whole()}>"Whole"</button>
    <button
      class="small ghost icon"
      aria-label="Zoom out"
      disabled={not camera.frame.can_zoom_out()}
      on.click={camera.zoom_by(0.5)}
    >
      <Icon name={icons.zoom_out}/>
    </button>
    <input
      type="range"
      aria-label="Zoom"
      min="0"
      max="100"
      value={@depth}
      on.input={camera.zoom_to_depth(value / 100.0)}
    />
    <button
      class="small ghost icon"
      aria-label="Zoom in"
      disabled={not camera.frame.can_zoom_in()}
      on.click={camera.zoom_by(2.0)}
    >
      <Icon name={icons.zoom_in}/>
    </button>
    <button class="small" on.click={camera.show_letters()}>"Letters"</button>
  </div>
}
