// The manager's button for recording all of the plan's agreed moves, and its question.
import calls { Seen }
import widgets/toasts
import ../../src/moves
import ../../src/plan { AgreedMove }
import ./list_button { ListButton }
import ./wording

pub view RecordAgreed(agreed: List<AgreedMove>) {
  fn record(listed: List<AgreedMove>) {
    // allow(unchecked-edit): This is the list that the question showed, which no refresh changes.
    await Server.moves.record_agreed(Seen.of(listed))
    toasts.show("{listed.size.with_noun("move was", "moves were")} recorded.", kind: :success)
  }

  <ListButton
    label="Record the agreed moves"
    is_primary={true}
    items={agreed}
    note="Nothing else is offered or recorded. A move can't be undone."
    accept="Record them"
    on.accept={await record(value)}
  >
    view question(count) { "Record {count.with_noun("agreed move", "agreed moves")}?" }
    view item(move) {
      <p>"{move.name} {wording.move(move.turn.from, move.turn.panel)}."</p>
      if move.overtaken_by is some(first) {
        <p class="alert warning">{wording.overtaken(first, move.name)}</p>
      }
    }
  </ListButton>
}
