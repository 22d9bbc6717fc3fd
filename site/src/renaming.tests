import test_tabs { css, open_tab, role }
import ./helpers { hall_of, name_shown, open_hall, rename, save_hall, saved_hall }

with test_tabs

test "a name that's taken, blank or too long is refused with the reason, and the old one stays" {
  (typed, reason) = each(
    (" ann ", "Another sitter is already called Ann."),
    ("   ", "A name needs at least one character."),
    ("abcdefghijklmnopqrstuvwxyzabcde", "A name can have at most 30 characters."),
  )
  tab = open_hall(hall_of(["Ann", "Ben"]), "/")
  rename(tab, typed)
  expect tab.texts(css("dialog [role=alert]")) == [reason] and tab.value("Name") == typed
  tab.click("Cancel")
  tab.reload()
  expect name_shown(tab) == "Ben"
}

test "a sitter can be renamed from the list, even to their own name in capitals" {
  tab = open_hall(hall_of(["Ann", "Ben"]), "/?step=hall")
  tab.click("Rename Ann")
  expect tab.value("Name") == "Ann" and tab.is_focused("Name")
  tab.type("Name", " ANN ")
  tab.press("enter")
  expect tab.count(role(:dialog)) == 0 and name_shown(tab) == "Ben"
  expect tab.texts(css(".sitters .name")) == ["ANN", "Ben"]
}

test "a tab that's behind can't give a name that another tab has given" {
  tab = open_hall(hall_of(["Ann", "Ben"]), "/")
  (before, other) = (saved_hall(tab), open_tab("/"))
  other.click("New sitter")
  rename(other, "Cy")
  after = saved_hall(other)
  save_hall(tab, before)
  save_hall(tab, after, is_heard: false)
  rename(tab, "cy")
  expect tab.has_text(role(:alert), "already called Cy") and name_shown(tab) == "Ben"
}
