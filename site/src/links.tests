import test_tabs { wait }
import ./samples { ship_win }
import ./steps

type RefusingCopier {}

RefusingCopier is Copier {
  fn write(self, _text: Str) -> Copier.write { :refused }
}

with test_tabs, Copier = RefusingCopier {}

test "a link that the clipboard refuses is put in a field, where the keyboard can copy it" {
  set_time_limit(2m)
  tab = steps.finish(ship_win)
  tab.press_in("Challenge a friend to this deal", "enter")
  expect tab.is_focused("Send your friend this link")
  link = tab.value("Send your friend this link")
  expect link.starts_with("http") and link.ends_with("/?deal=40&request=ship&rivals=apprentices")
}

test "however copying fails, and however often, the link shows once and goes with its game" {
  set_time_limit(2m)
  tab = steps.finish(ship_win)
  answers: List<Copier.write> = [:malformed, :refused, :timed_out, :refused]
  for answer in answers {
    Copier.write.answer_next(answer)
    tab.press_in("Challenge a friend to this deal", "enter")
    wait(10s)
    expect tab.screen().split_text("?deal=40").list().size == 2
  }

  tab.press_in("Play again", "enter")
  expect not tab.screen().contains("?deal=40")
}
