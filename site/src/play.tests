import test_tabs { css, wait }
import ./steps { aim, open_game, pin, plaque, read_row, round }

with test_tabs

test "a held cutout shows what it would earn, and pinning it earns just that" {
  tab = open_game()
  expect tab.is_disabled("Pin")
  tab.click("Fan")
  aim(tab, 18, 15)
  expect tab.texts(css(".gain")) == ["+2 right now", "+2 expected at the end"]
  expect read_row(tab, "you", 14, 13, 23) == "ooo++---..."
  steps.click_here(tab)
  wait(2s)
  expect plaque(tab, "you") == "You 2 16 matched − 14 spilled"
  expect read_row(tab, "you", 14, 13, 23) == "ooo##xxx..."
}

test "paper in the moon's path earns now, and nothing at the end" {
  tab = open_game()
  tab.click("Wedge")
  aim(tab, 7, 8)
  expect tab.texts(css(".gain")) == ["−15 right now", "0 expected at the end"]
}

test "paper over your own shadow earns nothing more" {
  tab = open_game()
  pin(tab, "Fan", 11, 15)
  expect plaque(tab, "you") == "You 30 30 matched − 0 spilled"
  tab.click("Wedge")
  aim(tab, 10, 16)
  expect tab.texts(css(".gain")) == ["0 right now", "0 expected at the end"]
  steps.click_here(tab)
  expect round(tab) == "Round 3 of 8" and plaque(tab, "you") == "You 30 30 matched − 0 spilled"
}

test "Turn and Flip change the held cutout" {
  tab = open_game()
  tab.click("Fan")
  expect read_row(tab, "you", 9, 9, 15) == ".---ooo"
  tab.click("Flip")
  expect read_row(tab, "you", 9, 9, 15) == "...-++o"
  tab.click("Turn")
  expect read_row(tab, "you", 9, 9, 15) == ".---ooo"
  tab.click("Turn")
  expect read_row(tab, "you", 9, 9, 15) == "....ooo"
}

test "packs go round the table, and come back three cutouts short" {
  tab = open_game()
  expect tab.texts(css(".name")).join(" ") == "Heart Arch Bowl Flag Fan Bottle Crescent Leaf Wedge"
  expect tab.has_text(css(".news"), "comes back in round 4.")
  pin(tab, "Fan", 11, 15)
  expect tab.has_text(css(".news"), "Moth kept the bowl")
  expect tab.texts(css(".name")).join(" ") == "Reed Key Flag Fish Bird Ribbon Wedge Kite"
  pin(tab, "Reed", 16, 4)
  pin(tab, "Key", 8, 20)
  expect tab.texts(css(".name")).join(" ") == "Arch Flag Bottle Crescent Leaf Wedge"
}
