import test_tabs { open_tab, role, wait }
import ./steps { open_game, pin, plaque, read_row }

with test_tabs

test "the moon moves on after a pick, and most of an early mistake vanishes under it" {
  tab = open_game()
  expect read_row(tab, "you", 6, 2, 13) == "m.........oo"
  pin(tab, "Wedge", 5, 6)
  expect plaque(tab, "you") == "You −9 0 matched − 9 spilled"
  pin(tab, "Reed", 14, 14)
  pin(tab, "Key", 8, 16)
  wait(2s)
  expect read_row(tab, "you", 6, 2, 13) == "mmmmmmm...oo"
  expect plaque(tab, "you") == "You 26 27 matched − 1 spilled"
}

test "each rival's sun shows their own pieces" {
  tab = open_game()
  pin(tab, "Wedge", 5, 6)
  wait(2s)
  expect read_row(tab, "you", 16, 4, 18) == "ooooooooooooooo"
  expect read_row(tab, "vesper", 16, 5, 17) == "oooo#######oo"
  expect read_row(tab, "moth", 16, 5, 17) == "oooo########o"
  expect tab.count(role(:img, "A pack of 8")) == 3
}

test "with reduced motion, the moon jumps" {
  tab = open_game()
  tab.set_reduced_motion(true)
  pin(tab, "Fan", 11, 15)
  expect read_row(tab, "you", 6, 2, 13) == "mmm.......oo"
}

test "the menu rehearses a game, and starts over for another request" {
  tab = open_tab("/")
  tab.set_frame_rate(1)
  wait(20s)
  expect tab.count(role(:img, "A hare on the sun, with 8 cutouts pinned")) == 3
  tab.click("Ship")
  expect tab.count(role(:img, "A ship on the sun, with 0 cutouts pinned")) == 3
}

test "a doomed cell has a dot, and a safe one has none" {
  tab = open_game()
  expect steps.has_dot(tab, 7, 8) and not steps.has_dot(tab, 21, 15)
}
