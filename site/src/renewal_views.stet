// Where a sponsor stands for the season, and the button that changes it.
import widgets/toasts
import ../../share/rink { Year }
import ../../src/directory { Status }
import ../../src/renewals

pub view StatusBadge(status: Status) {
  match status {
    :to_renew => <span class="badge warning">"To renew"</span>
    :renewed => <span class="badge success">"Renewed"</span>
    :waiting => <span class="badge primary">"On the waiting list"</span>
    :left => <span class="badge">"Left"</span>
  }
}

// It goes once they've renewed, so that a double click can't undo the renewal.
pub view RenewButton(id: Text, name: Text, status: Status, season: Year, ...button) {
  if status is :to_renew {
    <button
      aria-label="Renew {name}"
      on.click={
        await Server.renewals.set_renewed(id, true, season)
        @last_renewal = Renewal { id, name, season, at: Clock.now() }
      }
      ...
    >
      "Renew"
    </button>
  }
}

// `at` tells a renewal from an earlier one that was undone.
data Renewal { id: Text, name: Text, season: Year, at: Moment }

var last_renewal: Renewal? = none

// If an action waited for Undo, the page would count that as a change that's still being saved.
task offer_undo {
  restart on @last_renewal

  renewal = @last_renewal else return
  if await toasts.show_with_button("{renewal.name} has renewed.", "Undo", kind: :success) {
    Server.renewals.set_renewed(renewal.id, false, renewal.season)
  }
}
