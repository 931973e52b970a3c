import test_tabs { becomes_true, css, open_tab }
import ./rules/cycle { Stage }
import ./rules/worksheet { Worksheet }
import ./testing/large_mine { large_sheet }
import ./testing/opening { open_with }
import ./testing/plans { jobs_in }
import ./testing/random_mine { random_sheet }
import ./testing/reading { figures, tons }
import ./testing/small_mine { bolter, miner, north, rig, sheet_of, south }

test "the figures give the tons, and what's left for the next shift" with test_tabs {
  tab = open_with(sheet_of([(miner, north), (bolter, south), (rig, south)]))
  expect figures(tab) == ["300 t", "1 heading 500 t", "1", "0"]
}

test "each stage has its own count of the headings that are left" with test_tabs {
  tab = open_with(large_sheet(60))
  expect figures(tab) == ["0 t", "6 headings 3,075 t", "5", "5"]
}

test "the example's figures say which of their jobs are still running" with test_tabs {
  set_time_limit(120s)
  tab = open_tab("/")
  expect tab.count(css(".chamber")) == 6 and tab.count(css(".chamber.bend")) == 0
  tab.click("Plan the rest")
  expect becomes_true(60s, () => tons(tab) == "4,256 t")
  expect ["cut", "secure", "extend"].map(it => tab.count(css(".stage[data-stage={it}] h3")))
    == [2, 4, 0]
  for screen in ["Handover", "Plan"] {
    tab.click(screen)
    expect figures(tab)[1..] == ["2 headings 684 t 1 still running", "3", "1 1 still running"]
  }

  expect tab.texts(css(".stage .count")) == ["2", "4", "0"]
}

// A card moves on when its job is planned, and a figure only when the job is over.
test "the jobs that are still running are all that a figure and its column differ by"
    with test_tabs {
  set_time_limit(5m)
  var sheet = random_sheet(u32(each(0..8)), 12)
  sheet.shift.minutes = 60
  jobs = jobs_in(sheet.replay().plan).filter(it => it.end > 60)
  tab = open_with(sheet)
  for at, stage in Stage.all {
    running = jobs.count(it => it.stage() == stage)
    cards = tab.count(css(".stage[data-stage={stage.name}] h3"))
    left = cards + running - jobs.count(it => it.stage()?.next() == stage)
    figure = figures(tab)[at + 1]
    expect figure.cut(' ').0 == "{left}"
    expect if running == 0 {
      not figure.contains("running")
    } else {
      figure.ends_with(" {running} still running")
    }
  }
}

test "a job isn't running if it ends with the shift, or is part done and not planned"
    with test_tabs {
  expect figures(open_with(sheet_of([(miner, north)], minutes: 75)))
    == ["300 t", "0 headings 0 t", "2", "0"]
  next = Worksheet { ..sheet_of([(miner, north)], minutes: 60).next_shift(), orders: [] }
  expect figures(open_with(next)) == ["0 t", "1 heading 75 t", "1", "0"]
}
