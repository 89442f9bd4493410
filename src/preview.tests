import server/scenarios
import ./main { play }
import ./moves { offer_and_move }
import ./panels
import ./renewals { leave }
import ./sheet { sample_rink }
import ./sponsors { file_of }

test "what's previewed for the sample is what then happens" with scenarios {
  play(() => {
    manager = sample_rink()
    leave(manager, "Miller's Feed & Seed")
    steps = manager.send(Server.panels.one(6)).preview.steps

    // Eastside Grocery and Gino's Pizza both began in 1996, so the name decides.
    expect steps.map(step => "{step.name} to {step.to}")
      == ["Eastside Grocery to 6", "Maple Leaf Bakery to 27", "Ironwood Brewing to 15"]
    for step in steps {
      offer_and_move(manager, step.to)
      expect file_of(manager, step.name).standing.panel == step.to
    }
  })
}
