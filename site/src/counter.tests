import test_tabs { css }
import ./helpers { dock }

with test_tabs

// In port 1, the player docks with three shells and two old bones. Ooloo needs old bones, and Vee
// needs shells.
const gather_shells = "Give Ooloo 1 old bone for 3 shells"

test "a trade does what its row says, and can be undone" {
  tab = dock()
  expect tab.texts(css(".deal .named")) == ["1 old bone", "3 shells"]
  expect tab.texts(css(".deal small")) == ["Ooloo needs old bones"]
  tab.click(gather_shells)
  expect tab.is_visible("You gave Ooloo 1 old bone for 3 shells. 3 saw it.")
  expect tab.texts(css(".ledger li")) == ["6 shells worth 1 each", "1 old bone worth 1 each"]
  expect tab.is_visible("2 deals left")
  expect tab.is_visible("No shells are on offer. Ooloo makes them, and needs 1 old bone a day.")

  tab.click("Undo")
  expect tab.texts(css(".fortune")) == ["5"] and tab.is_visible("3 deals left")
}

test "a row quotes what the alien has seen, and that includes the player's trades" {
  tab = dock()
  tab.click(css("[role=tab]:nth-child(2)"))
  expect tab.is_visible("Krag has seen more shells: 6 to 1")
  tab.click("Give Ooloo 1 shell for 1 glass eye")
  expect tab.is_visible("Krag has seen more shells: 7 to 1")
}

test "full arms cut a lot short, until a locker is rented" {
  tab = dock()
  tab.click(gather_shells)
  tab.click(css("[role=tab]:nth-child(2)"))
  expect tab.is_visible("Give Vee 1 shell for 1 glass eye")
  expect tab.is_visible("You'd get 3 if you had room")

  tab.click("Rent a locker")
  tab.click("Give Vee 1 shell for 3 glass eyes")
  expect tab.count(css(".held")) == 7 and tab.count(css(".locker .token")) == 2
  expect tab.is_disabled("Return one")
}

test "a subsidy costs one item, is seen by everyone, and there are only three deals a day" {
  tab = dock()
  tab.click(gather_shells)
  tab.click(css("[role=tab]:nth-child(4)"))
  expect tab.is_visible("Krag offers, and Nib is willing")
  tab.click("Add 1 shell so that Krag gives Nib 1 shell for 1 moon egg")
  expect tab.is_visible("Krag gave Nib 1 shell for 1 moon egg, and you added 1 shell. 12 saw it.")
  expect tab.is_visible("6 of 7 places filled")

  tab.click("Add 1 shell so that Zizz gives Plim 1 shell for 1 comet tear")
  expect tab.is_visible("0 deals left") and tab.count(css(".deal")) == 0
}

test "a sweetener wins over a seller who refuses the bid" {
  tab = dock("7")
  tab.click(css("[role=tab]:nth-child(4)"))
  sweeten = "Add 1 glass eye so that Krag gives Ooloo 1 shell for 1 old bone"
  row = ".deal:has([aria-label='{sweeten}'])"
  expect tab.has_text(css(row), "Krag offers, and Ooloo refuses")
  expect tab.texts(css("{row} .sweeteners .named")) == ["1 glass eye"]

  tab.click(sweeten)
  expect tab.is_visible(
    "Krag gave Ooloo 1 shell for 1 old bone, and you added 1 glass eye. 12 saw it."
  )
  expect tab.texts(css(".ledger .named")) == ["3 shells", "1 glass eye"]
  expect tab.is_visible("2 deals left")
}

test "nothing can be traded or rented while the market is open" {
  tab = dock()
  tab.click("End the day")
  expect tab.count(css("button.deal")) == 0 and tab.is_disabled("Rent a locker")
  expect not tab.is_visible("Do it")
}
