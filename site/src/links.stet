// The page's address, which may hold a dare or name a walk-in.
import browser
import router
import widgets/toasts
import ./rules/customer { Customer }
import ./rules/roller { Roller }
import ./rules/studio { dare_with_code, encode }
import ./rules/walk_in { WalkIn }
import ./rules/walk_in_customer { walk_in_customer }

pub fn linked_customer() -> Customer? {
  if router.query("style") is some(code) { return dare_with_code(code) }
  walk_in_customer(try WalkIn.from_code(try router.query("walkin")))
}

fn has_link() -> Bool {
  router.query("style") is not none or router.query("walkin") is not none
}

task report_broken_link {
  if has_link() and linked_customer() is none {
    what = if router.query("style") is none { "That link" } else { "That link's style" }
    toasts.show("{what} is damaged. Ask your friend to send it again.", kind: :error)
  }
}

// Without this, a reload would bring the link's customer back in place of whoever is seated.
pub fn forget_link() {
  if has_link() { Nav.replace("?") }
}

pub fn link_to_dare(rollers: [Roller]) -> Text { link_with("style={encode(rollers)}") }
pub fn link_to_walk_in(walk_in: WalkIn) -> Text { link_with("walkin={walk_in.code()}") }

fn link_with(query: Str) -> Text { "{window.location.origin}{window.location.pathname}?{query}" }

pub action copy_link(link: Text) {
  skip if running

  if await Clipboard.write(link) {
    toasts.show("The link is copied. Send it to a friend.", kind: :success)
  } else {
    toasts.show("This browser wouldn't copy the link. It's {link}", duration: 0s)
  }
}
