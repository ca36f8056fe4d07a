import test_tabs { css, role }
import ./helpers { advised_diary, dock, resume }

with test_tabs

const isk = "Isk makes frost flakes, needs spores and trusts nothing"

test "picking an alien shows what it holds and believes, and only its deals" {
  tab = dock()
  tab.click(isk)
  expect tab.texts(css(".dossier p")) == ["Makes frost flakes. Needs spores."]
  expect tab.texts(css(".hold [role=img]")) == ["1", "6", "1", "4"]
  expect tab.texts(css(".belief")) == ["frost flakes 6", "comet tears 6", "shells 3"]
  expect tab.texts(css("[role=tab]")) == ["Gather 0", "Spend 1", "Barter 0", "Subsidize 0"]

  tab.click("Show all deals")
  expect tab.texts(css("[role=tab]")) == ["Gather 1", "Spend 37", "Barter 8", "Subsidize 8"]
}

test "the keyboard picks an alien, and lets it go" {
  tab = dock()
  tab.press_in(role(:button, isk), "enter")
  expect tab.count(css(".dossier")) == 1
  tab.press_in(role(:button, isk), "space")
  expect tab.count(css(".dossier")) == 0
}

test "picking a good shows only the deals that have it" {
  tab = dock()
  tab.click(css(".node.good-cog"))
  expect tab.is_visible("Made by Tokk, and needed by Nib. Trusted by 0 species, so worth 1 each.")
  expect tab.texts(css("[role=tab]")) == ["Gather 0", "Spend 1", "Barter 1", "Subsidize 0"]
}

test "a good that's picked in the replay is described as it was on that day" {
  tab = resume(advised_diary(20))
  tab.type("Days since you docked", "0")
  tab.click(css(".node.good-stone"))
  expect tab.texts(css(".dossier p"))
    == ["Made by Dromm, and needed by Isk. Trusted by 0 species, so worth 1 each."]
}
