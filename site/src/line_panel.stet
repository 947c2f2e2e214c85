// The Real line switch, and what there is to choose while it's on.
import ./bench
import ./commands
import ./line { Arc, Choice }
import ./marks { Mark }
import ./wording

pub view LinePanel() {
  live poles =
    bench.scene.marks.filter(mark => mark.name.kind == :pole).sorted_by(mark => mark.name.index)

  <section class="panel line-panel" aria-label="The path along the real line">
    <div class="settings">
      <label>
        <input
          type="checkbox"
          role="switch"
          checked={bench.is_on_line}
          on.change={commands.run(:real_line)}
        />
        "Real line"
      </label>
      if bench.is_on_line { <ArcChoice/> }
    </div>
    // Every pole is listed, so that those in a stack can be seen and set together.
    if bench.is_on_line {
      <div class="settings">
        for pole in @poles key pole.name.index { <PoleChoice pole={pole}/> }
      </div>
      <p>"A pole’s choice counts only while it’s exactly on the axis."</p>
    }
  </section>
}

view ArcChoice() {
  <div class="setting" role="group" aria-label="Arc">
    "Close it"
    <div class="segmented">
      for arc in Arc.all {
        <button
          aria-label="Close {arc.name}"
          aria-pressed={arc == bench.scene.line.arc}
          on.click={if arc != bench.scene.line.arc { commands.run(:move_arc) }}
        >
          {arc.name}
        </button>
      }
    </div>
  </div>
}

view PoleChoice(pole: Mark) {
  live subject = wording.subject(pole.name)

  <div class="setting" class.idle={pole.at.y != 0} role="group" aria-label="{@subject}’s choice">
    <b>{pole.name.short()}</b>
    <div class="segmented">
      for choice in Choice.all {
        <button
          aria-label="{@subject}: {choice.label}"
          aria-pressed={choice == bench.scene.line.choices[pole.name.index]}
          on.click={commands.choose(pole.name.index, choice)}
        >
          {choice.label}
        </button>
      }
    </div>
  </div>
}
