import test_tabs { css }
import ./opening { open_with }
import ./rules/small_mine { bolter, miner, north, rig, sheet_of, south }

test "the figures give the tons, and what's left for the next shift" with test_tabs {
  tab = open_with(sheet_of([(miner, north), (bolter, south), (rig, south)]))
  expect tab.texts(css(".figures dd")) == ["300 t", "1 heading 500 t", "1", "0"]
}
