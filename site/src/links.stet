// A link can name a deal, so that a friend gets the same packs and the same moon.
import router
import ./game { Deal, Setup }
import ./requests { Request }
import ./rivals { Skill }

pub live challenge = read_challenge()

fn read_challenge() -> Setup? {
  Setup {
    deal: try Deal.of(try router.query("deal")?.to_int()),
    request: try Request.from_name(try router.query("request")),
    skill: try Skill.from_name(try router.query("rivals")),
  }
}
