// The alignment itself, in a box that scrolls.
import ./marks { WindowBands }
import ./overview { Overview }
import ./rows { Rows }
import ./surface { Surface }
import ./tracks { Tracks }

pub view Sheet() {
  <div id="sheet" class="sheet">
    <div class="sheet-head">
      <Overview/>
      <div class="tracks">
        <Tracks/>
        <Surface id="over-tracks" wheel_zooms={true}><WindowBands is_numbered={true}/></Surface>
      </div>
    </div>
    <div class="sheet-body">
      <Rows/>
      <Surface id="over-rows"><WindowBands/></Surface>
    </div>
  </div>
}
