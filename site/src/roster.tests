import test_tabs { css }
import ./helpers { dock }

with test_tabs

test "the roster lists everyone, richest first" {
  tab = dock()
  expect tab.texts(css("tbody tr:first-child td"))
    == ["Isk", "frost flakes", "spores", "–", "12", "12"]
  expect tab.texts(css("tbody td:last-child"))
    == ["12", "11", "11", "10", "10", "10", "10", "10", "10", "9", "9", "9", "5"]
}
