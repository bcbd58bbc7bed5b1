// A link can name a deal, so that a friend gets the same packs and the same moon.
import browser
import router
import widgets/toasts
import ./game { Deal, Setup }
import ./requests { Request }
import ./rivals { Skill }

pub live challenge = read_challenge()

fn read_challenge() -> Setup? {
  Setup {
    deal: try Deal.of(try router.query("deal")?.to_int()),
    request: try Request.from_name(try router.query("request")),
    skill: try Skill.from_name(try router.query("rivals")),
  }
}

pub fn share(setup: Setup) {
  // A test can't make the clipboard refuse, so this is left to a claim.
  claim after Clipboard.write(refused) returned false {
    toasts.show("Send your friend this link: {refused}") called
  }

  link = "{window.location.origin}{window.location.pathname}"
    + "?deal={setup.deal}&request={setup.request.name}&rivals={setup.skill.name}"
  if await Clipboard.write(link) {
    toasts.show("The link is copied. It deals the same packs under the same moon.")
  } else {
    toasts.show("Send your friend this link: {link}", duration: 0s)
  }
}
