// The sequences, each with its name and a canvas of its own.
import browser
import icons { Icon }
import ../paint/sequence
import ../rules/names/parts { parts_of }
import ../state/camera
import ../state/hover
import ../state/look
import ../state/study

pub view Rows() {
  <ol class="rows" aria-label="Sequences">
    for index, row in study.alignment.rows key index row_height 20 {
      <li
        class="lane"
        class.marked={study.is_marked(index)}
        class.aside={study.is_aside(index)}
        class.pointed-row={hover.row == index}
      >
        <div class="row-head">
          <Name index={index} name={row.name}/>
          <AsideButton index={index} name={row.name}/>
        </div>
        <Letters index={index}/>
      </li>
    }
  </ol>
}

view Name(index: Size, name: Str) {
  // Only the click knows about Shift, and it comes before the change.
  var extends = false
  live parts = parts_of(name)

  <label>
    <input
      type="checkbox"
      aria-label={name}
      checked={study.is_marked(index)}
      on.click={@extends = event.shift}
      on.change={study.tick(index, checked, extends: @extends)}
    />
    <span class="name" title={name}>
      if not @parts.before.is_empty() { <span class="before-species">{@parts.before}</span> }
      <span class="species">{@parts.species}</span>
      <span class="after-species">{@parts.after}</span>
    </span>
  </label>
}

// One button does both jobs, so that it keeps the keyboard's focus.
view AsideButton(index: Size, name: Str) {
  live is_aside = study.is_aside(index)

  <button
    class="plain"
    aria-label={if @is_aside { "Bring {name} back" } else { "Set {name} aside" }}
    data-tip={if @is_aside { "Bring back" } else { "Set aside" }}
    on.click={if @is_aside { study.bring_back([index]) } else { study.set_aside([index]) }}
  >
    <Icon name={if @is_aside { icons.undo_2 } else { icons.circle_minus }}/>
  </button>
}

view Letters(index: Int) {
  var canvas: HTMLCanvasElement? = none

  task repaint {
    restart on @canvas, study.alignment, look.expected, camera.frame, look.is_dark

    row = study.alignment.rows.get(index) else return
    sequence.paint(@canvas else return, row, look.expected, camera.frame, look.is_dark)
  }

  <canvas id="row-{index}" aria-hidden="true" on.mount={@canvas = element}></canvas>
}
