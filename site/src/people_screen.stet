// The manager's list of accounts. For anyone else the query is refused, and they get the error
// page.
import avatar { Avatar }
import editing { Draft }
import widgets/dialog
import ../../src/account { UserName }
import ../../src/people { Person }
import ../../src/roles { Role }
import ./layout { Field, Shell }

view PeopleScreen() at "/people" in Shell {
  live everyone = await Server.people.list()

  <title>"People"</title>
  <main class="flow narrow">
    <h1>"People"</h1>
    <ul class="list">
      for person in @everyone { <PersonRow person={person}/> }
    </ul>
    <p class="muted">
      "When a manager is disabled or made a volunteer, their unused invitations are deleted."
    </p>
    <h2>"Invite someone"</h2>
    <form
      class="card"
      on.submit={
        await Server.people.invite(form)
        form.reset()
      }
    >
      <Field label="Their name" name="name" required autocomplete="off"/>
      <Field label="Their email" name="email" type="email" required autocomplete="off"/>
      <label>
        "Their role"
        <select name="role">
          for role in Role.all key role {
            <option value={role}>{role.name}</option>
          }
        </select>
      </label>
      <p class="muted">
        "A manager records moves, and can demote or disable any other manager, including you."
      </p>
      <button class="primary">"Invite"</button>
    </form>
  </main>
}

view PersonRow(person: Person) {
  var is_renaming = false

  <li tabindex="-1">
    <Avatar name={person.name}/>
    <div>
      "{person.name} "
      <span class="badge" class.primary={person.role is :manager}>{person.role.name}</span>
      if person.is_invited { " " <span class="badge warning">"invited"</span> }
      if person.is_disabled { " " <span class="badge danger">"disabled"</span> }
      <small>{person.email}</small>
    </div>
    if person.may_change {
      <button aria-label="Rename {person.email}" on.click={@is_renaming = true}>"Rename"</button>
      for role in Role.all.filter(it => it != person.role) key role {
        <button
          aria-label="Make {person.email} {role.name}"
          on.click={await Server.people.set_role(person.id, role)}
        >
          "Make {role.name}"
        </button>
      }
      verb = if person.is_disabled { "Enable" } else { "Disable" }
      <button
        aria-label="{verb} {person.email}"
        on.click={await Server.people.set_disabled(person.id, not person.is_disabled)}
      >
        {verb}
      </button>
      if person.is_invited {
        <button
          aria-label="Delete {person.email}"
          on.click={await Server.people.withdraw(person.id)}
        >
          "Delete"
        </button>
      }
    }
    if @is_renaming and UserName.of(person.name) is some(name) {
      <RenameDialog id={person.id} name={name} on.close={@is_renaming = false}/>
    }
  </li>
}

view RenameDialog(id: Text, name: UserName, on.close) {
  var draft = Draft.of(name)

  <dialog.Dialog aria-label="Rename {name}" on.close={on.close()}>
    <form
      edits={edit @draft}
      key={id}
      on.submit={
        await Server.people.rename(id, form)
        on.close()
      }
    >
      <h2>"Rename {name}"</h2>
      <Field label="Name" value={edit @draft} required autocomplete="off"/>
      <p class="muted">"The history will show this name on everything that they've recorded."</p>
      <footer>
        <button class="primary">"Save"</button>
        <button type="button" on.click={on.close()}>"Cancel"</button>
      </footer>
    </form>
  </dialog.Dialog>
}
