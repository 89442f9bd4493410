// A numbered step, as a panel's preview and the plan both show it: in a list, and on the rink.
import icons { Icon }
import ./rink_drawing { Arrow }

// Each step is the panel that it's from, which is none for a newcomer, and the one that it's to.
pub fn numbered_arrows(steps: [(Int?, Int)]) -> List<Arrow> {
  List.filled_by(steps.size, i => Arrow { from: steps[i].0, to: steps[i].1, step: i + 1 })
}

// This goes in an `<ol class="chain">`. `children` follow the business's name.
pub view StepItem(sponsor_id: Str, name: Str, from: Int?, to: Int, children: view(), ...li) {
  <li ...>
    <div>
      <a href="/sponsors/{sponsor_id}">{name}</a>
      children()
    </div>
    <span class="hop" aria-hidden="true">
      <b>
        if from is some(panel) { "{panel}" } else { "New" }
      </b>
      <Icon name={icons.move_right}/>
      <b>"{to}"</b>
    </span>
  </li>
}
