// The sequences, each with its name and a canvas of its own.
import browser
import ../paint/sequence
import ../state/camera
import ../state/hover
import ../state/look
import ../state/study

pub view Rows() {
  <ol class="rows" aria-label="Sequences">
    for index, row in study.alignment.rows key index row_height 20 {
      <li class="lane" class.marked={study.is_marked(index)} class.pointed-row={hover.row == index}>
        <Name index={index} name={row.name}/>
        <Letters index={index}/>
      </li>
    }
  </ol>
}

view Name(index: Size, name: Str) {
  // Only the click knows about Shift, and it comes before the change.
  var extends = false

  <label class="row-head">
    <input
      type="checkbox"
      checked={study.is_marked(index)}
      on.click={@extends = event.shift}
      on.change={study.tick(index, checked, extends: @extends)}
    />
    <span class="name" title={name}>{name}</span>
  </label>
}

view Letters(index: Int) {
  var canvas: HTMLCanvasElement? = none

  task repaint {
    restart on @canvas, study.alignment, look.expected, camera.frame, look.is_dark

    row = study.alignment.rows.get(index) else return
    sequence.paint(@canvas else return, row, look.expected, camera.frame, look.is_dark)
  }

  <canvas id="row-{index}" aria-hidden="true" on.mount={@canvas = element}></canvas>
}
