// The picture that stands for each stage of the cycle.
import icons { Icon }
import ./rules/cycle { Stage }

pub view StageIcon(stage: Stage, ...svg) {
  live drawing = match stage {
    :cut => icons.pickaxe
    :secure => icons.shield_check
    :extend => icons.fan
  }

  <Icon name={@drawing} .../>
}

pub view StageChip(stage: Stage) {
  <span class="stage-chip" data-stage={stage.name}><StageIcon stage={stage}/></span>
}

// A move has its machine's color, but not the picture of its job.
pub view MoveChip(stage: Stage) {
  <span class="stage-chip" data-stage={stage.name}><Icon name={icons.map_pin}/></span>
}
