// Where a sponsor stands for the season, and the button that changes it.
import widgets/toasts
import ../../share/rink { Year }
import ../../src/directory { Status }
import ../../src/renewals

pub view StatusBadge(status: Status) {
  match status {
    :to_renew => <span class="badge warning">"To renew"</span>
    :renewed => <span class="badge success">"Renewed"</span>
    :waiting => <span class="badge primary">"On the waiting list"</span>
    :left => <span class="badge">"Left"</span>
  }
}

// It goes once they've renewed, so that a double click can't undo the renewal.
pub view RenewButton(id: Text, name: Text, status: Status, season: Year, ...button) {
  if status is :to_renew {
    <button
      aria-label="Renew {name}"
      on.click={
        await Server.renewals.set_renewed(id, true, season)
        offer_undo(id, name, season)
      }
      ...
    >
      "Renew"
    </button>
  }
}

action offer_undo(id: Text, name: Text, season: Year) {
  restart if running

  if await toasts.show_with_button("{name} has renewed.", "Undo", kind: :success) {
    await Server.renewals.set_renewed(id, false, season)
  }
}
