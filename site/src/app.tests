import test_tabs { css, open_tab, role }

with test_tabs

test "a game begins with the chosen request and three bare suns" {
  tab = open_tab("/")
  tab.click("Teapot")
  tab.click("Begin the eclipse")
  expect tab.count(role(:img, "A teapot on the sun, with 0 cutouts pinned")) == 3
  expect tab.texts(css(".plaque h2")) == ["Vesper 0", "You 0", "Moth 0"]
}

test "a challenge fills in the menu, and lasts for one game" {
  tab = open_tab("/?deal=42&request=ship&rivals=masters")
  expect tab.texts(css(".menu [aria-pressed=true]")) == ["Ship", "Masters"]
  expect tab.texts(css(".challenge")) == ["You've been challenged to deal 42."]
  tab.click("Begin the eclipse")
  expect tab.address() == "/"
}

test "a broken challenge is ignored" {
  tab = open_tab(
    each("/?deal=0&request=ship&rivals=masters", "/?deal=4&request=cat&rivals=masters")
  )
  expect tab.texts(css(".menu [aria-pressed=true]")) == ["Hare", "Novices"]
  expect tab.count(css(".challenge")) == 0
}

test "on a phone, a game can be begun and played without scrolling" {
  tab = open_tab("/")
  (width, height) = each((360, 640), (844, 390))
  tab.resize(width, height)
  begin = tab.bounding_box("Begin the eclipse")
  expect begin.y + begin.height <= F64(height)
  tab.click("Begin the eclipse")
  pin = tab.bounding_box("Pin")
  expect tab.bounding_box(css("#sun")).y >= 0.0 and pin.y + pin.height <= F64(height)
  expect not tab.overflows_horizontally(css("html"))
}

test "random steps don't break the page" {
  set_time_limit(3m)
  tab = open_tab("/")
  tab.set_frame_rate(1)
  tab.click("Begin the eclipse")
  tab.run_random_steps(60)
}
