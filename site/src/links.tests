import test_tabs { css, role, wait }
import ./steps { ship_win }

type RefusingCopier {}

RefusingCopier is Copier {
  fn write(self, _text: Str) -> Copier.write { :refused }
}

with test_tabs, Copier = RefusingCopier {}

test "a link that the clipboard refuses is put in a field, where the keyboard can copy it" {
  tab = steps.finish(ship_win)
  tab.press_in("Challenge a friend to this deal", "enter")
  expect tab.is_focused("Send your friend this link")
  link = tab.value("Send your friend this link")
  expect link.starts_with("http") and link.ends_with("/?deal=40&request=ship&rivals=apprentices")
}
