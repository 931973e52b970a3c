// Says how many of a list's rows have to be scrolled to.
import browser
import icons { Icon }

// The children have to hold one list, which is positioned so that its rows are measured from it.
pub view OutOfSight(children: view()) {
  var above = 0
  var below = 0

  // A row that's cut off counts too. Offsets are rounded, so a pixel is let go.
  fn count_rows(list: HTMLElement) {
    rows = list.query_selector_all("li")
    (top, bottom) = (list.scroll_top, list.scroll_top + F64(list.client_height))
    @above = rows.count(row => F64(row.offset_top + 1) < top)
    @below = rows.count(row => F64(row.offset_top + row.offset_height - 1) > bottom)
  }

  fn watch(element: HTMLElement) {
    list = element.query_selector("ul") else panic("the children hold a list")
    list.on_scroll(_ => count_rows(list))
    ResizeObserver(_ => count_rows(list)).observe(list)
    MutationObserver(_ => count_rows(list))
      .observe(list, child_list: true, character_data: true, subtree: true)
  }

  <div class="watched" on.mount={watch(element)}>
    children()
    if @above + @below > 0 {
      <p>
        if @above > 0 {
          <span class="more"><Icon name={icons.chevrons_up}/> "{@above} more above"</span>
        }
        if @below > 0 {
          <span class="more"><Icon name={icons.chevrons_down}/> "{@below} more below"</span>
        }
      </p>
    }
  </div>
}
