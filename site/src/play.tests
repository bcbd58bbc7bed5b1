import test_tabs { css, wait }
import ./canvases { read_row }
import ./samples { ship_win }
import ./steps { aim, open_game, pin, plaque, round }

with test_tabs

test "a held cutout shows what it would earn, and pinning it earns just that" {
  tab = open_game()
  expect tab.is_disabled("Pin")
  tab.click("Fan")
  aim(tab, 18, 15)
  expect tab.texts(css(".gain")) == ["+2 right now", "+2 expected at the end"]
  expect read_row(tab, "you", 14, 13, 23) == "ooo++---..."
  steps.click_here(tab)
  wait(2s)
  expect plaque(tab, "you") == "You 2 16 matched − 14 spilled"
  expect read_row(tab, "you", 14, 13, 23) == "ooo##xxx..."
}

test "paper in the moon's path earns now, and nothing at the end" {
  tab = open_game()
  tab.click("Wedge")
  aim(tab, 7, 8)
  expect tab.texts(css(".gain")) == ["−15 right now", "0 expected at the end"]
}

test "paper that the moon may take is expected to earn a share" {
  tab = open_game()
  tab.click("Wedge")
  aim(tab, 10, 16)

  // Eleven cells are safe, two last in half of the endings, and two in a quarter.
  expect tab.texts(css(".gain")) == ["+15 right now", "+12.5 expected at the end"]
}

test "after each veer, the forecast and the expected gain leave out the endings that it ruled out" {
  (step, endings, forecast) =
    each((3, 2, "once more, after round 6."), (6, 1, "course is settled."))
  pieces = game.rehearsal(ship_win).draft.pieces.you
  playing = game.replay(ship_win, pieces[..step]) else panic("a rehearsal can be replayed")
  piece = pieces[step]
  total = playing.outlook(:you).gain(piece)
  expect total > 0

  tab = steps.open_saved(ship_win, pieces[..step])
  tab.click(piece.cutout.title)
  aim(tab, piece.pin.x, piece.pin.y)
  expect tab.texts(css(".gain b"))[1] == words.average_gain(total, endings)
  expect tab.has_text(css(".forecast"), forecast)
}

test "a held cutout is judged against this game's request" {
  tab = steps.open_saved(ship_win, [])
  tab.click("Comb")
  aim(tab, 12, 15)

  // Its top row has six matches of seven, its middle has just the mast, and all four teeth spill.
  expect read_row(tab, "you", 15, 8, 16) == ".---+---."
  expect tab.texts(css(".gain"))[0] == "−4 right now"
}

test "another card takes the held one's place" {
  tab = open_game()
  tab.press("1")
  for key in "left down down down".words() { tab.press(key) }
  tab.press("5")
  tab.press("enter")
  expect plaque(tab, "you") == "You 30 30 matched − 0 spilled"
}

test "paper over your own shadow earns nothing more" {
  tab = open_game()
  pin(tab, "Fan", 11, 15)
  expect plaque(tab, "you") == "You 30 30 matched − 0 spilled"
  tab.click("Wedge")
  aim(tab, 10, 16)
  expect tab.texts(css(".gain")) == ["0 right now", "0 expected at the end"]
  expect read_row(tab, "you", 17, 10, 12) == "~~~"
  steps.click_here(tab)
  expect round(tab) == "Round 3 of 8" and plaque(tab, "you") == "You 30 30 matched − 0 spilled"
}

test "Turn and Flip change the held cutout" {
  tab = open_game()
  tab.click("Fan")
  expect read_row(tab, "you", 9, 9, 15) == ".---ooo"
  tab.click("Flip")
  expect read_row(tab, "you", 9, 9, 15) == "...-++o"
  tab.click("Turn")
  expect read_row(tab, "you", 9, 9, 15) == ".---ooo"
  tab.click("Turn")
  expect read_row(tab, "you", 9, 9, 15) == "....ooo"
}

test "packs go round the table, and come back three cutouts short" {
  tab = open_game()
  expect tab.texts(css(".name")).join(" ") == "Heart Arch Bowl Flag Fan Bottle Crescent Leaf Wedge"
  expect tab.has_text(css(".news"), "comes back in round 4.")
  pin(tab, "Fan", 11, 15)
  expect tab.has_text(css(".news"), "Moth kept the bowl")
  expect tab.texts(css(".name")).join(" ") == "Reed Key Flag Fish Bird Ribbon Wedge Kite"
  pin(tab, "Reed", 16, 4)
  pin(tab, "Key", 8, 20)
  expect tab.texts(css(".name")).join(" ") == "Arch Flag Bottle Crescent Leaf Wedge"
}

test "Flip's icon is mirrored left and right, as the cutout is" {
  tab = open_game()
  drawing = tab.attribute(css(".tools button:nth-child(2) path"), "d") else ""

  // This is the top dash of a mirror that runs down the middle.
  expect drawing.contains("M12 2v2")
}
