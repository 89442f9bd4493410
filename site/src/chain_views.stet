// The chain of moves that a panel would start, in words and as arrows for the rink.
import icons { Icon }
import ../../src/preview { Preview, PreviewStep }
import ./rink_drawing { Arrow }

// A newcomer comes from no panel, so has no arrow. They're always the last step.
pub fn arrows(preview: Preview) -> List<Arrow> {
  var found = List<Arrow>()
  for index, step in preview.steps {
    if step.from is some(from) { found.push(Arrow { from, to: step.to, step: index + 1 }) }
  }

  found
}

pub view Chain(preview: Preview) {
  <ol class="chain">
    for index, step in preview.steps key index { <ChainStep step={step}/> }
  </ol>
  if preview.left_open is some(panel) {
    <p class="chain-end muted">"Nobody is in line for panel {panel}, so it would stay open."</p>
  }
}

view ChainStep(step: PreviewStep) {
  <li>
    <div>
      <a href="/sponsors/{step.sponsor_id}">{step.name}</a>
      <small>
        if step.from is some(from) {
          "takes panel {step.to}, which opens panel {from}"
        } else {
          "takes panel {step.to} as a newcomer, which ends the chain"
        }
      </small>
    </div>
    <Hop from={step.from} to={step.to}/>
  </li>
}

pub view Hop(from: Int?, to: Int) {
  <span class="hop" aria-hidden="true">
    <b>
      if from is some(panel) { "{panel}" } else { "New" }
    </b>
    <Icon name={icons.move_right}/>
    <b>"{to}"</b>
  </span>
}
