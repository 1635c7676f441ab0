// What stays above the rows: the ruler, the conservation and the consensus.
import browser
import ../paint/conservation
import ../paint/sequence
import ../state/camera
import ../state/look
import ../state/study

pub view Tracks() {
  <div class="lane"><span class="track-name">"Your windows"</span></div>
  <div class="lane"><span class="track-name">"Column"</span><Ruler/></div>
  <div class="lane"><span class="track-name">"Conservation"</span><Conservation/></div>
  <div class="lane"><span class="track-name">"Consensus"</span><Consensus/></div>
}

view Ruler() {
  <div class="ruler" aria-hidden="true">
    for number in camera.frame.ticks() {
      x = camera.frame.x_of(number) - camera.frame.scale / 2.0
      <span style.left="{x}px">{number.with_commas()}</span>
    }
  </div>
}

view Conservation() {
  var canvas: HTMLCanvasElement? = none

  task repaint {
    restart on @canvas, study.alignment, camera.frame

    conservation.paint(@canvas else return, study.tallies, study.alignment.rows.size, camera.frame)
  }

  <canvas id="conservation" aria-hidden="true" on.mount={@canvas = element}></canvas>
}

view Consensus() {
  var canvas: HTMLCanvasElement? = none

  task repaint {
    restart on @canvas, study.alignment, camera.frame, look.is_dark

    sequence.paint(@canvas else return, study.consensus, look.only_gaps, camera.frame, look.is_dark)
  }

  <canvas id="consensus" aria-hidden="true" on.mount={@canvas = element}></canvas>
}
