import test_tabs
import ./samples
import ./steps { open_game, pin }

type SilentGong {}

SilentGong is Gong {
  fn strike(self, _pitch: F64) {}
}

test "each round strikes a lower note, unless the gong is muted"
    with test_tabs, Gong = SilentGong {} {
  tab = open_game()
  pin(tab, "Fan", 11, 15)
  tab.click("Mute")
  pin(tab, "Reed", 16, 4)
  tab.click("Unmute")
  pin(tab, "Key", 8, 20)
  expect Gong.strike.calls.map(call => call.args.pitch) == [880.0, 659.3]
}

test "the closing tune rises for a shared win, and falls for a loss"
    with test_tabs, Gong = SilentGong {} {
  set_time_limit(2m)
  (setup, is_won) =
    each((samples.teapot_tie, true), (game.Setup { ..samples.ship_win, deal: 42 }, false))
  tab = steps.finish(setup)
  expect tab.is_visible(test_tabs.css(".you.winner")) == is_won
  test_tabs.wait(2s)
  tune = Gong.strike.calls.map(call => call.args.pitch)[1..]
  expect tune.size >= 3
  for i in 1..tune.size { expect (tune[i] > tune[i - 1]) == is_won }
}

test "wherever the closing tune is muted, no later note is struck"
    with test_tabs, Gong = SilentGong {} {
  set_time_limit(3m)
  heard = each(0..applause.size)
  tab = steps.finish(samples.ship_win)
  test_tabs.wait(900ms + 200ms * heard)
  tab.click("Mute")
  test_tabs.wait(2s)

  // The last round has a note of its own.
  expect Gong.strike.calls.size == 1 + heard
}
