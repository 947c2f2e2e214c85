// Keeps the scene in the page's address, so that it outlasts a reload and can be sent to someone.
import browser
import icons { Icon }
import router
import widgets/toasts

import ./bench
import ./experiments
import ./link

// Browsers limit how often the address may change.
const time_between_writes = 250ms

live wanted = link.encode(bench.scene)

// The scene that a reload would open, or none if the address is a damaged link.
live addressed = if router.fragment().is_empty() {
  some(experiments.starting_scene(:jump))
} else {
  link.decode(router.fragment())
}

// The last fragment that this page wrote or opened, so that it's not mistaken for a new link.
var known = ""

// A new link has to be read before it can be written over, and a drag may yet be cancelled.
live is_behind = router.fragment() == @known and not bench.is_held and @addressed != bench.scene

task write_address {
  run while @is_behind and not rest.running

  @known = @wanted
  router.replace("#{@wanted}")
  rest()
}

action rest() {
  skip if running

  await sleep(time_between_writes)
}

task read_address {
  restart on router.fragment()

  if router.fragment() == @known { return }
  @known = router.fragment()
  if @addressed is some(linked) {
    bench.open(linked)
  } else {
    toasts.show("That link is damaged, so it couldn’t be opened.", kind: :warning)
  }
}

action copy_link() {
  skip if running

  (page_address, _) = window.location.href.cut('#')
  if await Clipboard.write("{page_address}#{@wanted}") {
    toasts.show("Copied a link to this scene.", kind: :success)
  } else {
    toasts.show("This browser wouldn’t copy it. The link is in the address bar.", kind: :warning)
  }
}

pub view ShareButton() {
  <button
    class="ghost icon"
    aria-label="Copy a link"
    data-tip="Copy a link to this scene"
    on.click={copy_link()}
  >
    <Icon name={icons.link}/>
  </button>
}
