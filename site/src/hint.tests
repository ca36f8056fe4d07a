// The seventh arm's suggestions, as the page gives them.
import test_tabs { BrowserTab, css }
import ./helpers { alone, dock, idle, pass_days, resume }

with test_tabs

fn suggested(tab: BrowserTab) -> List<Text> { tab.texts(css(".hint strong")) }

test "the first day in README.md plays as it's shown" {
  tab = dock("7")
  for hint in [
    "Give Ooloo 1 glass eye for 3 shells",
    "Rent some storage",
    "Give Ooloo 1 glass eye for 2 shells",
    "Give Quill 1 shell for 2 feathers",
  ] {
    expect suggested(tab) == [hint]
    expect tab.is_visible("There's a bigger lot on offer than you have room for.")
      == (hint == "Rent some storage")
    tab.click("Do it")
  }

  expect suggested(tab) == ["Call it a day"]
  pass_days(tab, 1)
  expect tab.is_visible("Day 2 of 20") and tab.is_visible("Last night's rent was 1 feather.")
  expect tab.texts(css(".ledger .named")) == ["7 shells", "1 feather"]
}

test "once the deals are spent, the hint is to return a locker that isn't needed" {
  tab = dock("7")
  tab.click("Rent a locker")
  tab.click(css("[role=tab]:nth-child(2)"))
  tab.click("Give Dromm 1 shell for 1 frost flake")
  tab.click("Give Nib 1 shell for 1 cog")
  tab.click("Do it")
  expect tab.is_visible("Your arms are tired. End the day, and see what the aliens do.")
  expect suggested(tab) == ["Return a locker"]
  expect tab.is_visible("You're paying for a locker that you don't need.")

  tab.click("Do it")
  expect tab.is_visible("4 of 7 places filled")
}

test "a hint that was asked for stays from day to day, until a reload" {
  tab = dock("7")
  pass_days(tab, 1)
  tab.click("Ask your seventh arm")
  pass_days(tab, 1)
  shown = suggested(tab)
  expect tab.is_visible("Day 3 of 20") and shown.size == 1

  tab.reload()
  expect tab.is_visible("Day 3 of 20") and suggested(tab) == []
  tab.click("Ask your seventh arm")
  expect suggested(tab) == shown
}

test "the seventh arm speaks up on the first day, and after that when it's asked" {
  tab = dock()
  expect suggested(tab) == ["Give Ooloo 1 old bone for 3 shells"]
  tab.click("Do it")
  expect tab.is_visible("7 of 7 places filled")
  pass_days(tab, 1)
  expect not tab.is_visible("Do it")
  tab.click("Ask your seventh arm")
  expect tab.is_visible("Do it")
}

test "from day 15, the seventh arm says to back the money, and why" {
  tab = resume(idle(alone(7), 13))
  tab.click("Ask your seventh arm")
  expect tab.is_visible("Day 14 of 20") and tab.is_visible("Moon eggs are money")
  expect suggested(tab) == ["Give Ooloo 1 glass eye for 3 shells"]

  pass_days(tab, 1)
  expect tab.is_visible("Moon eggs are money")
  expect suggested(tab) == ["Back moon eggs"]
  expect tab.has_text(
    css(".hint"),
    "They're the port's money, and there's little time left to unseat them.",
  )
  tab.click("Do it")
  expect tab.value("You're backing") == "egg" and tab.is_visible("3 deals left")
}
