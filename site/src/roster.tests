import test_tabs { css }
import ./helpers { dock }

with test_tabs

test "the roster lists everyone, richest first" {
  tab = dock()
  expect tab.texts(css("tbody tr:first-child td"))
    == ["Isk", "12", "frost flakes", "spores", "–", "12"]
  expect tab.texts(css("tbody td:nth-child(2)"))
    == ["12", "11", "11", "10", "10", "10", "10", "10", "10", "9", "9", "9", "5"]
}
