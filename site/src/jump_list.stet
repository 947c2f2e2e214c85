import ./bench
import ./wording

pub view JumpList() {
  live digits = "{bench.jump_count}".size

  <section class="panel jumps" aria-labelledby="jumps-title">
    <header>
      <h2 id="jumps-title">"Jump log"</h2>
      <button class="ghost small" disabled={bench.jump_count == 0} on.click={bench.clear_log()}>
        "Clear"
      </button>
    </header>
    <div class="entries" role="log" tabindex="0" aria-labelledby="jumps-title">
      if bench.jump_count == 0 {
        <p class="muted">
          if bench.is_on_line {
            "No jumps yet. Move a pole to the other side of the line."
          } else {
            "No jumps yet. Pull the path across a pole."
          }
        </p>
      }
      <ol style.padding-inline-start="{max(@digits, 2) + 1}.5ch">
        for age, jump in bench.jumps.reversed() key bench.jump_count - age {
          <li value={bench.jump_count - age}>
            <div>{wording.causes(jump)}</div>
            <div class="effect">{wording.effect(jump)}</div>
          </li>
        }
      </ol>
    </div>
  </section>
}
