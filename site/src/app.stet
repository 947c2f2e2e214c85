import ./jump_list { JumpList }
import ./plane { Plane }
import ./pole_table { PoleTable }
import ./readout { Readout }

view Page() {
  <div class="app dark">
    <header>
      <h1>"Contour Around the Poles"</h1>
    </header>
    <main>
      <div class="stage"><Plane/></div>
      <div class="results">
        <Readout/>
        <div class="panel ledger"><PoleTable/></div>
        <JumpList/>
      </div>
    </main>
  </div>
}
