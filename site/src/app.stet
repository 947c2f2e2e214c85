import site
import widgets/toasts { ToastList }
import widgets/tooltips { Tooltips }

import ./bench
import ./commands
import ./help { HelpButton }
import ./inspector { Inspector }
import ./jump_list { JumpList }
import ./lesson { Lesson, LessonPicker }
import ./line_panel { LinePanel }
import ./plane { Plane }
import ./pole_table { PoleTable }
import ./readout { Readout }
import ./route_plot { RoutePlot }
import ./sharing { ShareButton }
import ./strip_chart { StripChart }
import ./toolbar { Toolbar }

const config = site.Config { base: "./" }

view Page() {
  <div class="app dark" on.keydown={commands.press(event)}>
    <header>
      <h1>"Contour Around the Poles"</h1>
      <LessonPicker/>
      <ShareButton/>
      <HelpButton/>
    </header>
    <main>
      <div class="stage">
        <Lesson/>
        <Toolbar/>
        <Plane/>
        <Inspector/>
      </div>
      <div class="results">
        <LinePanel/>
        <Readout/>
        <div class="panel ledger"><PoleTable/></div>
        if not bench.is_on_line { <StripChart/> }
        <div class="pair">
          <JumpList/>
          if bench.is_on_line { <StripChart/> } else { <RoutePlot/> }
        </div>
      </div>
    </main>
    <ToastList/>
    <Tooltips/>
  </div>
}
