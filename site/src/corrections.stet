// The manager's corrections to a sponsor's entry.
import calls
import editing { Draft }
import router
import widgets/dialog
import widgets/toasts
import ../../share/rink { Year }
import ../../src/directory { SponsorFile }
import ../../src/entries
import ./layout { Field }

pub view Corrections(file: SponsorFile) {
  live decision = calls.deciding_on(file.standing)

  fn strike_out() {
    name = copy file.details.name
    detail = "This is for an entry that was a mistake. It deletes their details and wishes. If they're leaving, record a departure instead."
    if await dialog.confirm(
      "Strike out {name}?",
      detail: detail,
      accept: "Strike them out",
      is_destructive: true,
    ) {
      await Server.entries.strike_out(@decision.seen)
      toasts.show("{name} was struck out.")
      router.replace("/sponsors")
    }
  }

  <details>
    <summary>"Correct this entry"</summary>
    <div class="stack">
      if file.first_year is some(year) { <FirstYearForm id={file.standing.id} year={year}/> }
      if not file.has_moved {
        <p><button class="danger" on.click={await strike_out()}>"Strike out this entry"</button></p>
      }
    </div>
  </details>
}

view FirstYearForm(id: Text, year: Year) {
  var draft = Draft.of(year)

  <form
    class="row inline-form"
    edits={edit @draft}
    key={id}
    on.submit={await Server.entries.correct_first_year(id, form)}
  >
    <Field label="First year" inputmode="numeric" value={edit @draft} required/>
    <button>"Correct the year"</button>
  </form>
}
