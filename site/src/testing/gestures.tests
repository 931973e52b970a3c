// What a planner does on the page, where that takes more than one click.
import test_tabs { BrowserTab, role }

pub fn enter(tab: BrowserTab, field: Str, text: Str) {
  tab.type(field, text)
  tab.press("enter")
}

// For a list that isn't the browser's own, which `type` can't pick from.
pub fn choose(tab: BrowserTab, field: Str, option: Str) {
  tab.click(field)
  tab.click(role(:option, option))
}
