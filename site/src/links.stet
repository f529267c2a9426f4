// The page's address, which may hold a friend's style.
import browser
import router
import widgets/toasts
import ./rules/customers { Customer }
import ./rules/roller { Roller }
import ./rules/studio { encode, guest }

pub fn linked_customer() -> Customer? { guest(try router.query("style")) }

task report_broken_link {
  if router.query("style") is not none and linked_customer() is none {
    toasts.show("That link's style is damaged. Ask your friend to send it again.", kind: :error)
  }
}

// Without this, a reload would bring the friend's style back in place of whoever is seated.
pub fn forget_link() {
  if router.query("style") is not none { Nav.replace("?") }
}

pub fn link_to(rollers: [Roller]) -> Text {
  "{window.location.origin}{window.location.pathname}?style={encode(rollers)}"
}

pub action copy_link(rollers: List<Roller>) {
  skip if running

  link = link_to(rollers)
  if await Clipboard.write(link) {
    toasts.show("The link is copied. Send it to a friend.", kind: :success)
  } else {
    toasts.show("This browser wouldn't copy the link. It's {link}", duration: 0s)
  }
}
