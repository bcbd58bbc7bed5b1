// A link can name a deal, so that a friend gets the same packs and the same moon.
import browser
import router
import widgets/toasts
import ./game { Deal, Setup }
import ./requests { Request }
import ./rivals { Skill }

pub live challenge = read_challenge()

fn read_challenge() -> Setup? {
  Setup {
    deal: try Deal.of(try router.query("deal")?.to_int()),
    request: try Request.from_name(try router.query("request")),
    skill: try Skill.from_name(try router.query("rivals")),
  }
}

// Returns the link if it couldn't be copied, so that it can be shown instead.
pub fn share(setup: Setup) -> Text? {
  claim (result is none) == (Copier.write returned :copied)
  claim if result is some(link) { Copier.write(link) called }
  claim before toasts.show(_) { Copier.write returned :copied }

  link = "{window.location.origin}{window.location.pathname}"
    + "?deal={setup.deal}&request={setup.request.name}&rivals={setup.skill.name}"
  if await Copier.write(link) is not :copied { return link }
  toasts.show("The link is copied. It deals the same packs under the same moon.")
  none
}

// This is a port so that a test can refuse.
pub port Copier {
  write(text: Str) within forever -> copied | refused
}

pub data BrowserCopier {}

pub BrowserCopier is Copier {
  fn write(self, text: Str) -> Copier.write {
    if await Clipboard.write(text) { :copied } else { :refused }
  }
}
