// The Real line switch, and what there is to choose while it's on.
import ./bench
import ./commands
import ./line { Arc }

pub view LinePanel() {
  <section class="panel line-panel" aria-label="The path along the real line">
    <div class="settings">
      <label>
        <input
          type="checkbox"
          role="switch"
          checked={bench.is_on_line}
          on.change={commands.run(:real_line)}
        />
        "Real line"
      </label>
      if bench.is_on_line { <ArcChoice/> }
    </div>
  </section>
}

view ArcChoice() {
  <div class="setting" role="group" aria-label="Arc">
    "Close it"
    <div class="segmented">
      for arc in Arc.all {
        <button
          aria-label="Close {arc.name}"
          aria-pressed={arc == bench.scene.line.arc}
          on.click={if arc != bench.scene.line.arc { commands.run(:move_arc) }}
        >
          {arc.name}
        </button>
      }
    </div>
  </div>
}
