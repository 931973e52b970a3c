// A shift board for a potash mine, whose headings take turns with a few slow machines.
import ./planning/screen { PlanningScreen }
import ./state/desk

view Page() {
  <div class="page">
    <header class="bar">
      <img src="/icon.svg" alt="" width="32" height="32"/>
      <hgroup>
        <h1>"Heading Cycle Board"</h1>
        <p>"Shift {desk.shift.hours()}"</p>
      </hgroup>
    </header>
    <main><PlanningScreen/></main>
  </div>
}
