// The icon beside the decision, and beside each spell's judgment.
import icons { Icon }
import ./decision { Judgment }

pub view JudgmentIcon(judgment: Judgment?) {
  match judgment {
    some(:over) => <Icon name={icons.octagon_x}/>
    some(:possibly_over) => <Icon name={icons.triangle_alert}/>
    some(:within) => <Icon name={icons.circle_check}/>
    none => <Icon name={icons.circle_dashed}/>
  }
}
