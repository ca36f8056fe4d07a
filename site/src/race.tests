import test_tabs { css }
import ./helpers { contest, dock, resume }

with test_tabs

test "backing another good sorts the deals by that one" {
  tab = dock()
  tab.type("You're backing", "cogs")
  expect tab.texts(css(".runner")) == ["cogs trusted by 0"]
  expect tab.texts(css(".deal .named")) == ["1 shell", "2 cogs", "1 old bone", "2 cogs"]
  expect tab.is_visible("3 deals left")

  tab.click("Undo")
  expect tab.value("You're backing") == "shell"
}

test "the rival's good is in the race and marked, even if nobody trusts it or we both back it" {
  tab = resume(contest(7))
  rivals = "spores trusted by 0 The rival backs these"
  expect tab.texts(css(".runner")) == ["shells trusted by 0", rivals]
  tab.type("You're backing", "spores")
  expect tab.texts(css(".runner")) == [rivals]
}
