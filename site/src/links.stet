// A link can name a deal, so that a friend gets the same packs and the same moon.
import browser
import router
import widgets/toasts
import ./game { Deal, Setup }
import ./requests { Request }
import ./rivals { Skill }

pub live challenge = read_challenge()

fn read_challenge() -> Setup? {
  Setup {
    deal: try Deal.of(try router.query("deal")?.to_int()),
    request: try Request.from_name(try router.query("request")),
    skill: try Skill.from_name(try router.query("rivals")),
  }
}

pub fn share(setup: Setup) {
  claim after Copier.write(refused) returned :refused {
    toasts.show("Send your friend this link: {refused}") called
  }

  link = "{window.location.origin}{window.location.pathname}"
    + "?deal={setup.deal}&request={setup.request.name}&rivals={setup.skill.name}"
  if await Copier.write(link) is :copied {
    toasts.show("The link is copied. It deals the same packs under the same moon.")
  } else {
    toasts.show("Send your friend this link: {link}", duration: 0s)
  }
}

// This is a port so that a test can refuse.
pub port Copier {
  write(text: Str) within forever -> copied | refused
}

pub data BrowserCopier {}

pub BrowserCopier is Copier {
  fn write(self, text: Str) -> Copier.write {
    if await Clipboard.write(text) { :copied } else { :refused }
  }
}
