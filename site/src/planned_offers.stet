// The button for making all the offers that the plan calls for, and its question.
import calls { Seen }
import widgets/toasts
import ../../src/offers
import ../../src/plan { PlannedOffer }
import ./list_button { ListButton }

pub view MakeOffers(planned: List<PlannedOffer>, is_primary: Bool) {
  fn make(listed: List<PlannedOffer>) {
    // allow(unchecked-edit): This is the list that the question showed, which no refresh changes.
    await Server.offers.make_planned(Seen.of(listed))
    toasts.show("{listed.size.with_noun("offer was", "offers were")} made.", kind: :success)
  }

  <ListButton
    label="Make the offers"
    is_primary={is_primary}
    items={planned}
    note="Nobody moves, and no answer is recorded. A panel whose card says to wait is left out."
    accept="Go ahead"
    on.accept={await make(value)}
  >
    view question(count) { "Make {count.with_noun("offer", "offers")}?" }
    view item(offer) { <p>"{offer.name} for panel {offer.panel}"</p> }
  </ListButton>
}
