// The manager's button for recording all of the plan's agreed moves, and its question.
import calls { Seen }
import widgets/dialog
import widgets/toasts
import ../../src/moves
import ../../src/plan { AgreedMove }
import ./wording

pub view RecordAgreed(agreed: List<AgreedMove>) {
  // The question keeps the list that it opened with. The server refuses it if that has changed.
  var asked: List<AgreedMove>? = none

  fn record() {
    listed = @asked.take() else return

    // allow(unchecked-edit): This is the list that the question showed, which no refresh changes.
    await Server.moves.record_agreed(Seen.of(listed))
    toasts.show("{listed.size.with_noun("move was", "moves were")} recorded.", kind: :success)
  }

  if not agreed.is_empty() {
    <button class="primary" on.click={@asked = agreed}>"Record the agreed moves"</button>
  }
  if @asked is some(asked) {
    <dialog.AlertDialog class="confirm listing" aria-labelledby="agreed" on.close={@asked = none}>
      <h2 id="agreed">"Record {asked.size.with_noun("agreed move", "agreed moves")}?"</h2>
      <ol>
        for move in asked key move.turn.panel { <Listed move={move}/> }
      </ol>
      <p>"Nothing else is offered or recorded. A move can't be undone."</p>
      <div class="confirm-buttons">
        <button on.click={@asked = none}>"Cancel"</button>
        <button class="primary" on.click={await record()}>"Record them"</button>
      </div>
    </dialog.AlertDialog>
  }
}

view Listed(move: AgreedMove) {
  <li>
    <p>"{move.name} {wording.move(move.turn.from, move.turn.panel)}."</p>
    if move.overtaken_by is some(first) {
      <p class="alert warning">{wording.overtaken(first, move.name)}</p>
    }
  </li>
}
