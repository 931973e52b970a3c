import test_tabs { css }
import ./opening { open_with }
import ./rules/random_mine { large_mine }
import ./rules/small_mine { bolter, miner, north, rig, sheet_of, south }
import ./rules/worksheet { Worksheet }

test "the figures give the tons, and what's left for the next shift" with test_tabs {
  tab = open_with(sheet_of([(miner, north), (bolter, south), (rig, south)]))
  expect tab.texts(css(".figures dd")) == ["300 t", "1 heading 500 t", "1", "0"]
}

test "each stage has its own count of the headings that are left" with test_tabs {
  tab = open_with(Worksheet { ..sheet_of([], minutes: 60), mine: large_mine() })
  expect tab.texts(css(".figures dd")) == ["0 t", "6 headings 3,075 t", "5", "5"]
}
