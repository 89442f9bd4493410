// A panel that's new to the book. The manager says who has it, or opens it to offers.
import editing { Draft }
import widgets/dialog
import ../../src/entries { NewEntry }
import ./details_fields { DetailsFields }
import ./layout { Field }

pub view BlankPanel(number: Int) {
  var draft = Draft<NewEntry>.blank()

  <form
    class="card"
    edits={edit @draft}
    key={number}
    on.submit={
      _ = await Server.entries.add(number, form)
      form.reset()
    }
  >
    <h2>"Who has this panel now?"</h2>
    <DetailsFields details={edit @draft.details}/>
    <Field
      label="First year as a sponsor"
      inputmode="numeric"
      value={edit @draft.first_year}
      required
    />
    <footer>
      <button class="primary">"Enter the sponsor"</button>
      <button
        type="button"
        on.click={
          if await dialog.confirm(
            "Open panel {number}?",
            detail: "It can then only be filled by offering it to those in line.",
            accept: "Open it",
          ) {
            await Server.entries.open_panel(number)
          }
        }
      >
        "Nobody: open it"
      </button>
    </footer>
  </form>
}
