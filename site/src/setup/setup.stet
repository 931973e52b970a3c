// The screen on which the planner enters the mine as the shift will find it.
import ./inspector { Inspector }
import ./layout_map { LayoutMap }

pub view SetupScreen() {
  <div class="setup">
    <div class="layout-editor">
      <LayoutMap/>
      <div class="stack"><Inspector/></div>
    </div>
  </div>
}
