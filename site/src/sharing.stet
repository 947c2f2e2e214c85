// Keeps the scene in the page's address, so that it outlasts a reload and can be sent to someone.
import browser
import icons { Icon }
import router
import widgets/toasts

import ./bench
import ./experiments
import ./link

// Browsers limit how often the address may change, so it waits for the scene to be still.
const settling_time = 250ms

live wanted = link.encode(bench.scene)

// The last fragment that this page wrote or opened, so that it's not mistaken for a new link.
var known = ""

// The end of a drag counts as a change, since only then is there something to undo.
task write_address {
  restart on @wanted, bench.is_held

  await sleep(settling_time)

  // The address stays plain until something has been changed.
  if router.fragment().is_empty() and not bench.can_undo { return }
  @known = @wanted
  router.replace("#{@wanted}")
}

task read_address {
  restart on router.fragment()

  text = router.fragment()
  if text == @known { return }
  @known = text
  if text.is_empty() {
    bench.open(experiments.starting_scene(:jump))
  } else if link.decode(text) is some(linked) {
    bench.open(linked)
  } else {
    toasts.show("That link is damaged, so it couldn’t be opened.", kind: :warning)
  }
}

action copy_link() {
  skip if running

  (page_address, _) = window.location.href.cut('#')
  if await Clipboard.write("{page_address}#{@wanted}") {
    toasts.show("Copied a link to this scene.", kind: :success)
  } else {
    toasts.show("This browser wouldn’t copy it. The link is in the address bar.", kind: :warning)
  }
}

pub view ShareButton() {
  <button
    class="ghost icon"
    aria-label="Copy a link"
    data-tip="Copy a link to this scene"
    on.click={copy_link()}
  >
    <Icon name={icons.link}/>
  </button>
}
