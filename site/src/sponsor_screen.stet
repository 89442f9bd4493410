// One business: where it stands, how to reach it, and the panels that it would rather have.
import calls
import editing { Draft }
import widgets/dialog
import ../../share/rink { season_label }
import ../../src/account
import ../../src/boards
import ../../src/directory { SponsorFile }
import ../../src/history
import ../../src/moves
import ../../src/renewals
import ../../src/sponsors
import ../../src/typed_details { Details }
import ./contact_links { ContactLinks }
import ./corrections { Corrections }
import ./details_fields { ContactFields, DetailsFields }
import ./history_screen { RecentHistory }
import ./layout { Shell }
import ./renewal_views { RenewButton, StatusBadge }
import ./wish_editor { WishEditor }

view SponsorScreen(id: Text) at "/sponsors/{id}" in Shell {
  live me = await Server.account.me()
  live file = await Server.directory.one(id)
  live past = await Server.history.list(id, none, none)
  live rink = await Server.boards.all()

  <title>{@file.details.name}</title>
  <main class="flow">
    <header>
      <hgroup>
        <h1>{@file.details.name}</h1>
        <p class="whereabouts">
          if @file.first_year is some(year) { "First year {year}" } else { "Newcomer" }
          if @file.standing.panel is some(panel) {
            " · " <a href="/panels/{panel}">"Panel {panel}"</a>
          }
        </p>
      </hgroup>
    </header>
    for panel in @file.offered key panel {
      <p class="alert warning">
        <span>"They have an offer of " <a href="/panels/{panel}">"panel {panel}"</a> "."</span>
      </p>
    }
    <div class="halves even">
      <SeasonCard file={@file} is_manager={@me.is_manager}/>
      <ContactCard id={id} details={@file.details} is_manager={@me.is_manager}/>
    </div>
    if @file.status is not :left { <WishEditor file={@file} tiles={@rink.tiles}/> }
    <RecentHistory page={@past} more="/history?sponsor={id}"/>
    if @me.is_manager { <Corrections file={@file}/> }
  </main>
}

view SeasonCard(file: SponsorFile, is_manager: Bool) {
  live decision = calls.deciding_on(file.standing)
  live (id, name) = (file.standing.id, file.details.name)

  fn record_departure() {
    detail = match file.standing.panel {
      some(panel) => "Panel {panel} will open, and be offered to whoever is first in line."
      none => Text("They'll lose their place on the waiting list.")
    }

    if await dialog.confirm(
      "Is {@name} leaving?",
      detail: detail,
      accept: "They're leaving",
      is_destructive: true,
    ) {
      await Server.renewals.record_departure(@decision.seen)
    }
  }

  fn rejoin() {
    detail = "They'll start again as a newcomer, without their first year or their wishes, and their departure can no longer be undone."
    if await dialog.confirm("Is {@name} coming back?", detail: detail, accept: "Add them") {
      await Server.renewals.rejoin(@decision.seen)
    }
  }

  <div class="card stack season">
    <div class="row">
      <h2>"{season_label(file.season)} season"</h2><StatusBadge status={file.status}/>
    </div>
    <p class="muted">{explanation(file)}</p>
    <div class="row">
      <RenewButton id={@id} name={@name} status={file.status} season={file.season} class="primary"/>
      if file.status is :left {
        if file.may_bring_back {
          <button on.click={await rejoin()}>"Add to the waiting list"</button>
        }
        if is_manager and file.undo_refusal is none {
          <button on.click={await Server.moves.undo_departure(@decision.seen)}>
            "Undo the departure"
          </button>
        }
      } else {
        <button on.click={await record_departure()}>"Record a departure"</button>
      }
      if file.status is :renewed {
        <button class="ghost" on.click={await Server.renewals.set_renewed(@id, false, file.season)}>
          "Undo the renewal"
        </button>
      }
    </div>
  </div>
}

fn explanation(file: SponsorFile) -> Text {
  match file.status {
    :to_renew => "They haven't answered yet. Their panel stays theirs until they leave."
    :renewed => "They're staying for the season."
    :waiting => "They'll be called about an open panel once every sponsor who wants it has passed."
    :left if not file.may_bring_back =>
      "They left this season. If that was a mistake, or they want to come back, ask the manager."
    :left => match file.undo_refusal {
      some(reason) => "{reason} They can come back as a newcomer."
      none => "They can come back as a newcomer. If this was a mistake, the manager can undo it."
    }
  }
}

view ContactCard(id: Text, details: Details, is_manager: Bool) {
  var is_editing = false

  <div class="card stack">
    <div class="row">
      <h2>"Contact"</h2>
      if not @is_editing {
        <button class="end small" on.click={@is_editing = true}>"Edit details"</button>
      }
    </div>
    if @is_editing {
      <DetailsEditor
        id={id}
        details={details}
        is_manager={is_manager}
        on.close={@is_editing = false}
      />
    } else {
      <ContactLinks person={details.person} phone={details.phone} email={details.email}/>
      if not details.notes.is_blank() { <p class="notes">{details.notes}</p> }
    }
  </div>
}

view DetailsEditor(id: Text, details: Details, is_manager: Bool, on.close) {
  var draft = Draft.of(details)

  <form
    edits={edit @draft}
    key={id}
    on.submit={
      await Server.sponsors.update(id, form)
      on.close()
    }
  >
    if is_manager {
      <DetailsFields details={edit @draft}/>
    } else {
      <p class="fixed-name">
        <strong>{details.name}</strong><small>"Only the manager can change the name."</small>
      </p>
      <ContactFields details={edit @draft}/>
    }
    <footer>
      <button class="primary">"Save"</button>
      <button type="button" on.click={on.close()}>"Cancel"</button>
    </footer>
  </form>
}
