// The chain of moves that a panel would start, in words and as arrows for the rink.
import ../../src/preview { Preview }
import ./rink_drawing { Arrow }
import ./step_views { numbered_arrows, StepItem }

// Unlike the plan, a preview has no arrow for a newcomer, who is always its last step.
pub fn arrows(preview: Preview) -> List<Arrow> {
  numbered_arrows(preview.steps.map(it => (it.from, it.to))).filter(it => it.from is not none)
}

pub view Chain(preview: Preview) {
  <ol class="chain">
    for index, step in preview.steps key index {
      <StepItem sponsor_id={step.sponsor_id} name={step.name} from={step.from} to={step.to}>
        <small>
          if step.from is some(from) {
            "takes panel {step.to}, which opens panel {from}"
          } else {
            "takes panel {step.to} as a newcomer, which ends the chain"
          }
        </small>
      </StepItem>
    }
  </ol>
  if preview.left_open is some(panel) {
    <p class="chain-end muted">"Nobody is in line for panel {panel}, so it would stay open."</p>
  }
}
