// Puts a whole plan in a link, and opens such links. The plan goes after the #, so it's never sent
// to a server.
import browser
import codec
import json
import router
import widgets/toasts
import ./rules/plan { Plan }
import ./session

const prefix = "route="

pub action copy_link() {
  skip if running

  (here, _) = browser.window.location.href.cut('#')
  link = "{here}#{prefix}{codec.base64(json.encode(session.plan))}"
  if await Clipboard.write(link) {
    toasts.show("Copied a link to this route.", kind: :success)
  } else {
    toasts.show("This browser wouldn't copy the link.", kind: :error)
  }
}

fn decode(text: Str) -> Plan? { json.try_decode<Plan>(try codec.from_base64(text)?.utf8()) }

task watch_address {
  restart on router.url

  fragment = router.fragment()
  open_link(fragment.strip_prefix(prefix) else return)
}

action open_link(text: Text) {
  restart if running

  // Otherwise a reload would open the link again, over any changes.
  router.replace("?")
  plan = decode(text)
    else return toasts.show("That link is damaged, so its route wasn't opened.", kind: :error)
  _ = await session.open_route(plan, "Open the shared route?")
}
