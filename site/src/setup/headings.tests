import test_tabs { css, open_tab }

with test_tabs

test "skipping an unsecured heading on to its cut asks first" {
  tab = open_tab("/")
  tab.click("Mine")
  tab.type("First job at North 2", "cut")
  expect tab.is_visible("Take securing and extending as done at North 2?")
  tab.click("Cancel")
  expect tab.value("First job at North 2") == "secure" and tab.is_disabled("Undo")

  tab.type("First job at North 2", "cut")
  tab.click("Take as done")
  expect tab.value("First job at North 2") == "cut" and tab.count(css("dialog")) == 0
  tab.click("Undo")
  expect tab.value("First job at North 2") == "secure" and tab.is_disabled("Undo")
}
