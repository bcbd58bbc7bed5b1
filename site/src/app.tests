import test_tabs { css, open_tab, role }
import ./cutouts { Piece }
import ./draft { Puppeteer }
import ./game { Game, Setup }
import ./requests { Request }
import ./rivals { Skill }
import ./steps { expect_begun }

with test_tabs

test "a game begins with the chosen request and three bare suns" {
  tab = open_tab("/")
  tab.click("Teapot")
  tab.click("Begin the eclipse")
  expect tab.count(role(:img, "A teapot on the sun, with 0 cutouts pinned")) == 3
  expect tab.texts(css(".plaque h2")) == ["Vesper 0", "You 0", "Moth 0"]
}

test "a challenge fills in the menu, and lasts for one game" {
  tab = open_tab("/?deal=42&request=ship&rivals=masters")
  expect tab.texts(css(".menu [aria-pressed=true]")) == ["Ship", "Masters"]
  expect tab.texts(css(".challenge")) == ["You've been challenged to deal 42."]
  tab.click("Begin the eclipse")
  expect tab.address() == "/"
}

// The next two tests rely on this.
test "in deal 48, each request and skill gives different scores after one round" {
  var seen = Set<List<Int>>()
  for request in Request.all {
    for skill in Skill.all {
      var playing = Game(Setup { deal: 48, request, skill })
      playing.play(Piece { cutout: playing.draft.packs.you[0] })
      seen.add(Puppeteer.all.map(who => playing.score(who)))
    }
  }

  expect seen.size == 9
}

test "a challenge starts the game that it names" {
  (address, setup) = each(
    (
      "/?deal=48&request=teapot&rivals=novices",
      Setup { deal: 48, request: :teapot, skill: :novices },
    ),
    (
      "/?deal=48&request=hare&rivals=apprentices",
      Setup { deal: 48, request: :hare, skill: :apprentices },
    ),
    ("/?deal=48&request=ship&rivals=masters", Setup { deal: 48, request: :ship, skill: :masters }),
  )

  tab = open_tab(address)
  tab.click("Begin the eclipse")
  expect_begun(tab, setup)
}

test "what's chosen in the menu replaces a challenge's request and rivals, but not its deal" {
  tab = open_tab("/?deal=48&request=ship&rivals=masters")
  tab.click("Teapot")
  tab.click("Apprentices")
  tab.click("Begin the eclipse")
  expect_begun(tab, Setup { deal: 48, request: :teapot, skill: :apprentices })
}

test "with no challenge, the game is against the rivals that were chosen" {
  skill = each(Skill.novices, Skill.apprentices, Skill.masters)
  tab = open_tab("/")
  tab.click(skill.title)
  tab.click("Begin the eclipse")

  // The page names the rivals only at the end, but it saves them from the start.
  expect (tab.stored(:tab, "game") else "").contains("\"skill\":\"{skill.name}\"")
}

test "a broken challenge is ignored" {
  tab = open_tab(
    each(
      "/?deal=0&request=ship&rivals=masters",
      "/?deal=1000000&request=ship&rivals=masters",
      "/?deal=4&request=cat&rivals=masters",
      "/?deal=4&request=ship&rivals=gods",
      "/?deal=4&request=ship",
    )
  )
  expect tab.texts(css(".menu [aria-pressed=true]")) == ["Hare", "Novices"]
  expect tab.count(css(".challenge")) == 0
}

test "on a phone, a game can be begun and played without scrolling" {
  tab = open_tab("/")
  (width, height) = each((360, 640), (844, 390))
  tab.resize(width, height)
  begin = tab.bounding_box("Begin the eclipse")
  expect begin.y + begin.height <= F64(height)
  tab.click("Begin the eclipse")
  pin = tab.bounding_box("Pin")
  expect tab.bounding_box(css("#sun")).y >= 0.0 and pin.y + pin.height <= F64(height)
  expect not tab.overflows_horizontally(css("html"))
}

test "random steps don't break the page" {
  set_time_limit(3m)
  tab = open_tab("/")
  tab.set_frame_rate(1)
  tab.click("Begin the eclipse")
  tab.run_random_steps(60)
}
