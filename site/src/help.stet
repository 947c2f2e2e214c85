import icons { Icon }
import widgets/dialog
import widgets/shortcuts

import ./commands { shortcut_list }

pub view HelpButton() {
  var is_open = false

  <button
    class="ghost icon"
    aria-label="How it works"
    data-tip="How it works"
    on.click={@is_open = true}
  >
    <Icon name={icons.info}/>
  </button>
  if @is_open {
    <dialog.Dialog class="help" aria-labelledby="help-title" on.close={@is_open = false}>
      <header>
        <h2 id="help-title">"The residue theorem"</h2>
        <button on.click={@is_open = false}>"Close"</button>
      </header>
      <Theory/>
      <h3>"Selecting"</h3>
      <p>
        "Click or tap a pole, a zero or a handle to select it. Where several share a place, click or tap "
        "there again to select the next. A drag from there moves the one that’s selected."
      </p>
      <h3>"Keys"</h3>
      <p>
        "Tab selects the path, a handle, a pole or a zero. The arrows move it, and go further with Shift. "
        "Enter goes to its fields, under the plane."
      </p>
      <shortcuts.Sheet commands={shortcut_list}/>
    </dialog.Dialog>
  }
}

view Theory() {
  <p class="theorem">"∮ f(z) dz = 2πi ∑ n · R"</p>
  <p>
    "A "
    <b>"pole"</b>
    " (×) is a point where f blows up, and a "
    <b>"zero"</b>
    " (○) is one where it vanishes. "
    "Near a pole at a, f has a term R/(z − a), and R is its " <b>"residue"</b> ". "
    "Its " <b>"winding number"</b> " n counts the path’s counterclockwise turns around it. "
    "Nothing else about the path matters, so you can bend it into any shape that suits you. "
    "Select a pole and press " <b>"Circle it"</b> " to see what that one adds by itself."
  </p>
  <h3>"The real line"</h3>
  <p>
    "To integrate along the real axis, close it with an arc at infinity, and take the arc away from "
    "the loop. A pole that’s on the axis needs a choice. With "
    <b>"+iε"</b>
    " it counts as above, and with "
    <b>"−iε"</b>
    " as below. Its "
    <b>"principal value"</b>
    " is halfway between the two, and is marked PV."
  </p>
  <h3>"Reading the picture"</h3>
  <ul>
    <li>
      "The hue is the phase of f, and is red where f is positive. Its size doubles with each band."
    </li>
    <li>"The plane is bright wherever the winding number isn’t 0."</li>
    <li>"While the path is inside a pole’s small dark disc, the value is withheld."</li>
    <li>"Extra rings mark a double or a triple pole or zero."</li>
  </ul>
}
