// The bar under the plane, which edits whatever is selected.
import ./bench
import ./commands
import ./grid { Point, board_x, board_y, in_steps, in_units }
import ./marks { Mark, highest_order }
import ./pen
import ./scene { Piece }
import ./wording

// Tab would select each piece on its way here, so the keyboard needs a direct route.
pub fn focus_fields() {
  if bench.selected is some(:mark(_) | :handle(_)) { Window.focus("place-Re") }
}

pub view Inspector() {
  <div class="inspector" role="group" aria-label="Selection">
    match bench.selected {
      some(:mark(name)) if bench.scene.mark(name) is some(mark) => {
        <b class="name-{name.kind.name}">{wording.subject(name)}</b>
        <Place key={name.full()} piece={:mark(name)} at={mark.at}/>
        <OrderChoice mark={mark}/>
        if name.kind == :pole { <CircleIt/> }
        <Remove/>
      }
      some(:handle(index)) if bench.scene.contour.handles.get(index) is some(handle) => {
        <b>"Handle {index + 1}"</b>
        <Place key={index} piece={:handle(index)} at={handle.at}/>
        <label>
          <input type="checkbox" checked={handle.is_corner} on.change={commands.run(:corner)}/>
          "Corner"
        </label>
        <Remove/>
      }
      _ if pen.is_on => <p>"Draw a loop on the plane, in one stroke. A straight line closes it."</p>
      _ if bench.is_on_line => {
        <p class="muted">"The path is the whole real axis. Move a pole or a zero."</p>
      }
      else => {
        <p class="muted">
          "Pull the path to bend it, drag the background to slide it, or move a pole or a zero."
        </p>
      }
    }
  </div>
}

view Place(piece: Piece, at: Point) {
  <Part label="Re" steps={at.x} limit={board_x} on.enter={commands.move(piece, value - at.x, 0)}/>
  <Part label="Im" steps={at.y} limit={board_y} on.enter={commands.move(piece, 0, value - at.y)}/>
}

view Part(label: Str, steps: Int, limit: Int, on.enter: Int) {
  var text = ""
  var is_wrong = false

  task follow_the_plane {
    restart on steps

    @text = "{in_units(F64(steps))}"
    @is_wrong = false
  }

  fn enter() {
    typed = parse_steps(@text, limit)
    @is_wrong = typed is none
    rounded = typed else return
    @text = "{in_units(F64(rounded))}"
    on.enter(rounded)
  }

  <label>
    {label}
    <input
      id="place-{label}"
      autocomplete="off"
      aria-invalid={@is_wrong}
      value={edit @text}
      on.change={enter()}
    />
  </label>
  if @is_wrong {
    <p class="problem" role="alert">
      "{label} has to be a number from −{in_units(F64(limit))} to {in_units(F64(limit))}."
    </p>
  }
}

fn parse_steps(text: Str, limit: Int) -> Int? {
  number = try text.trim().replace("−", "-").replace(",", ".").to_float()
  in_steps(number).round().to_int(low: -limit, high: limit)
}

view OrderChoice(mark: Mark) {
  <div class="order" role="group" aria-label="Order">
    "Order"
    <div class="segmented">
      for order in 1..=highest_order {
        <button
          aria-label="Order {order}"
          aria-pressed={order == mark.order}
          on.click={commands.set_order(mark.name, order)}
        >
          "{order}"
        </button>
      }
    </div>
  </div>
}

view CircleIt() {
  <button disabled={not commands.is_available(:circle)} on.click={commands.run(:circle)}>
    "Circle it"
  </button>
}

view Remove() {
  <button
    class="ghost end"
    disabled={not commands.is_available(:remove)}
    on.click={commands.run(:remove)}
  >
    "Remove"
  </button>
}
