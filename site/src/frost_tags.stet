// The short form of a planting's frost warnings, for its row and for Fig. 2.
import icons { Icon }
import ./rules/frost
import ./rules/planting { Planting }
import ./state/plan
import ./wording

pub view EarlyTag(planting: Planting) {
  if frost.days_early(plan.garden.season, planting) is some(days) {
    <Tag text="{wording.days(days)} too early"/>
  }
}

pub view LateTag(planting: Planting) {
  if frost.days_late(plan.garden.season, planting) is some(days) {
    <Tag text="{wording.days(days)} past frost"/>
  }
}

view Tag(text: Str) {
  <small class="frost-tag"><Icon name={icons.snowflake}/>{text}</small>
}
