import test_tabs { role }
import ../helpers { enter_park }

with test_tabs

test "the help says where the letter keys are" {
  tab = enter_park()
  tab.click("How it works")
  expect tab.has_text(role(:dialog), "Every letter key goes by position, whatever it types.")
  expect tab.has_text(role(:dialog), "The letters here are places on a QWERTY keyboard.")
}
