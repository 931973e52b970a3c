import test_tabs { css }
import ../opening { open_with }
import ../rules/small_mine { sheet_of }

with test_tabs

test "the map shows each place, passage and machine" {
  tab = open_with(sheet_of([]))
  expect tab.texts(css(".place .name")) == ["Shop", "Fork", "North", "South"]
  expect tab.texts(css(".place .state")) == ["to cut", "to secure"]
  expect tab.texts(css(".tunnel")) == ["100 m", "50 m", "100 m"]
  expect tab.texts(css(".machine")) == ["M", "B", "R"]
}
