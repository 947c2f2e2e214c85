import widgets/tooltips { Tooltips }

import ./commands
import ./inspector { Inspector }
import ./jump_list { JumpList }
import ./plane { Plane }
import ./pole_table { PoleTable }
import ./readout { Readout }
import ./toolbar { Toolbar }

view Page() {
  <div class="app dark" on.keydown={commands.press(event)}>
    <header>
      <h1>"Contour Around the Poles"</h1>
    </header>
    <main>
      <div class="stage">
        <Toolbar/>
        <Plane/>
        <Inspector/>
      </div>
      <div class="results">
        <Readout/>
        <div class="panel ledger"><PoleTable/></div>
        <JumpList/>
      </div>
    </main>
    <Tooltips/>
  </div>
}
