// The page's address, which may hold a friend's style or name a walk-in.
import browser
import router
import widgets/toasts
import ./rules/customers { Customer }
import ./rules/roller { Roller }
import ./rules/strangers { stranger }
import ./rules/studio { encode, guest }
import ./rules/walk_in { WalkIn }

pub fn linked_customer() -> Customer? {
  if router.query("style") is some(code) { return guest(code) }
  stranger(try WalkIn.from_code(try router.query("walkin")))
}

fn has_link() -> Bool {
  router.query("style") is not none or router.query("walkin") is not none
}

task report_broken_link {
  if has_link() and linked_customer() is none {
    what = if router.query("style") is none { "That link" } else { "That link's style" }
    toasts.show("{what} is damaged. Ask your friend to send it again.", kind: :error)
  }
}

// Without this, a reload would bring the link's customer back in place of whoever is seated.
pub fn forget_link() {
  if has_link() { Nav.replace("?") }
}

pub fn link_to(rollers: [Roller]) -> Text { link_with("style={encode(rollers)}") }
pub fn link_to_walk_in(walk_in: WalkIn) -> Text { link_with("walkin={walk_in.code()}") }

fn link_with(query: Str) -> Text { "{window.location.origin}{window.location.pathname}?{query}" }

pub action copy_link(link: Text) {
  skip if running

  if await Clipboard.write(link) {
    toasts.show("The link is copied. Send it to a friend.", kind: :success)
  } else {
    toasts.show("This browser wouldn't copy the link. It's {link}", duration: 0s)
  }
}
