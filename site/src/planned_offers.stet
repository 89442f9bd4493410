// The button for making all the offers that the plan calls for, and its question.
import calls { Seen }
import widgets/dialog
import widgets/toasts
import ../../src/offers
import ../../src/plan { PlannedOffer }

pub view MakeOffers(planned: List<PlannedOffer>, is_primary: Bool) {
  // The question keeps the list that it opened with. The server refuses it if that has changed.
  var asked: List<PlannedOffer>? = none

  fn make() {
    listed = @asked.take() else return

    // allow(unchecked-edit): This is the list that the question showed, which no refresh changes.
    await Server.offers.make_planned(Seen.of(listed))
    toasts.show("{listed.size.with_noun("offer was", "offers were")} made.", kind: :success)
  }

  if not planned.is_empty() {
    <button class.primary={is_primary} on.click={@asked = planned}>"Make the offers"</button>
  }
  if @asked is some(asked) {
    <dialog.AlertDialog class="confirm listing" aria-labelledby="offers" on.close={@asked = none}>
      <h2 id="offers">"Make {asked.size.with_noun("offer", "offers")}?"</h2>
      <ol>
        for offer in asked { <li><p>"{offer.name} for panel {offer.panel}"</p></li> }
      </ol>
      <p>"Nobody moves, and no answer is recorded. A panel whose card says to wait is left out."</p>
      <div class="confirm-buttons">
        <button on.click={@asked = none}>"Cancel"</button>
        <button class="primary" on.click={await make()}>"Go ahead"</button>
      </div>
    </dialog.AlertDialog>
  }
}
