import test_tabs { BrowserTab, css, open_tab }
import ./requests { Request }
import ./rivals { Skill }
import ./samples { teapot_tie }
import ./steps

with test_tabs

fn menu_choices(tab: BrowserTab) -> List<Text> { tab.texts(css(".menu [aria-pressed=true]")) }

fn leave(tab: BrowserTab) {
  tab.click("Leave the game")
  tab.click("Leave")
}

test "after a reload, Play again offers the finished game's request and rivals" {
  set_time_limit(2m)
  tab = steps.finish(teapot_tie)
  tab.reload()
  steps.play_again(tab)
  expect menu_choices(tab) == ["Teapot", "Masters"]
}

test "after a reload, Leave offers the unfinished game's request and rivals" {
  tab = steps.open_saved(teapot_tie, [])
  leave(tab)
  expect menu_choices(tab) == ["Teapot", "Masters"]
}

test "a friend's link offers its own request and rivals, until you stay with your game" {
  set_time_limit(2m)
  tab = steps.open_saved(teapot_tie, [])
  tab.visit("/?deal=40&request=ship&rivals=apprentices")
  expect menu_choices(tab) == ["Ship", "Apprentices"]
  tab.click("Begin the eclipse")
  tab.click("Stay")
  leave(tab)
  expect menu_choices(tab) == ["Teapot", "Masters"]
}

type Detour = nothing | reload_game | reload_menu | decline_link | fill_storage

test "game after game, whatever comes between, the menu offers the one that this tab just left" {
  set_time_limit(5m)
  detour = each(Detour.nothing, :reload_game, :reload_menu, :decline_link, :fill_storage)
  tab = open_tab("/")
  tab.set_frame_rate(1)
  games: List<(Request, Skill)> = [(:teapot, :novices), (:hare, :masters), (:ship, :apprentices)]
  for (request, skill) in games {
    tab.click(request.title)
    tab.click(skill.title)
    tab.press_in("Begin the eclipse", "enter")
    match detour {
      :reload_game => tab.reload()
      :decline_link => {
        tab.visit("/?deal=40&request=ship&rivals=masters")
        expect menu_choices(tab) == ["Ship", "Masters"]
        tab.click("Begin the eclipse")
        tab.click("Stay")
      }
      :fill_storage => tab.set_storage_full(true)
      :nothing | :reload_menu => {}
    }

    leave(tab)
    if detour == :reload_menu { tab.reload() }
    expect menu_choices(tab) == ["{request.title}", "{skill.title}"]
  }

  expect menu_choices(open_tab("/")) == ["Hare", "Novices"]
  tab.visit("/?deal=40&request=teapot&rivals=masters")
  expect menu_choices(tab) == ["Teapot", "Masters"]
}
