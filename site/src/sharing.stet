// A link holds a whole design, after its #.
import browser
import router
import widgets/toasts
import ./opening { open_balloon }
import ./rules/design { Design }
import ./studio

const prefix = "balloon="

pub action copy_link() {
  skip if running

  link = "{window.origin}{router.url.cut('#').0}#{prefix}{studio.design.to_code()}"
  if await Clipboard.write(link) {
    toasts.show("A link to this balloon has been copied.", kind: :success)
  } else {
    toasts.show("This browser wouldn't copy the link.", kind: :error)
  }
}

task open_link {
  restart on router.fragment()

  fragment = router.fragment()
  code = fragment.strip_prefix(prefix) else return
  if Design.from_code(code) is some(shared) {
    await open_balloon(shared, "the balloon from this link")
  } else {
    toasts.show("That link is damaged, so its balloon can't be opened.", kind: :error)
  }

  // If the link stayed in the address, a reload would open it over any changes.
  router.replace("/")
}
