// The sheet that's printed for the crews and for the next shift.
import icons { Icon }
import widgets/dialog
import ../figures { Figures, StalledNotice }
import ../state/desk
import ../state/playback
import ./downtime_list { DowntimeList }
import ./faces { FacesTable }
import ./printer { Printer }
import ./run_sheet { RunSheet }

pub view HandoverScreen(on.next_shift) {
  fn start_next_shift() {
    sheet = copy desk.sheet
    is_sure = await dialog.confirm(
      "Start the {sheet.shift.next().hours()} shift?",
      detail: "The headings and machines will be as this plan leaves them, and only its unfinished jobs are kept.",
      accept: "Start the shift",
    )

    // While the question was open, planning may have ended, or another tab may have started it.
    if not is_sure or not desk.change_from(sheet, it => it = sheet.next_shift()) { return }
    playback.go_to(0)
    await on.next_shift()
  }

  <article class="sheet">
    <header>
      <h2>"Handover for the {desk.shift.hours()} shift"</h2>
      <div class="row buttons">
        <button on.click={await start_next_shift()}>"Start the next shift"</button>
        <button class="primary" on.click={Printer.open_dialog()}>
          <Icon name={icons.printer}/> "Print"
        </button>
      </div>
    </header>
    <Figures/>
    <StalledNotice/>
    <section>
      <h3>"Work left for the {desk.shift.next().hours()} shift"</h3>
      <FacesTable/>
    </section>
    <section>
      <h3>"Stops and closures"</h3>
      <DowntimeList/>
    </section>
    <section>
      <h3>"Run sheets"</h3>
      <p class="muted">"A drive marked “narrow” has its passage only for the minutes shown."</p>
      <div class="run-sheets">
        for id, _ in desk.mine.machines key id { <RunSheet id={id}/> }
      </div>
    </section>
  </article>
}
