// The manager's dialogs for adding a panel and for changing one.
import editing { Draft }
import widgets/dialog
import ../../share/rink { Grade, Wall }
import ../../src/boards { Tile }
import ../../src/panel_setup { NewPanel, PanelDetails }
import ./layout { Field }

pub view AddPanel(on.close) {
  var draft = Draft<NewPanel>.blank()
    .preset((edit new) => new.details.set(PanelDetails { wall: :benches, grade: :standard }))

  <dialog.Dialog aria-label="Add a panel" on.close={on.close()}>
    <form
      edits={edit @draft}
      key={1}
      on.submit={
        await Server.panel_setup.add(form)
        form.reset()
        on.close()
      }
    >
      <h2>"Add a panel"</h2>
      <Field label="Number" inputmode="numeric" value={edit @draft.number} required/>
      <PanelFields details={edit @draft.details}/>
      <footer>
        <button class="primary">"Add it"</button>
        <button type="button" on.click={on.close()}>"Cancel"</button>
      </footer>
    </form>
  </dialog.Dialog>
}

pub view EditPanel(tile: Tile, on.close) {
  var draft = Draft.of(PanelDetails { wall: tile.wall, grade: tile.grade, note: tile.note })

  fn remove() {
    number = tile.number
    if await dialog.confirm(
      "Remove panel {number}?",
      detail: "Any wishes for it are removed too.",
      accept: "Remove it",
      is_destructive: true,
    ) {
      await Server.panel_setup.remove(number)
    }
  }

  <dialog.Dialog aria-label="Panel {tile.number}" on.close={on.close()}>
    <form
      edits={edit @draft}
      key={tile.number}
      on.submit={
        await Server.panel_setup.update(tile.number, form)
        on.close()
      }
    >
      <h2>"Panel {tile.number}"</h2>
      <PanelFields details={edit @draft}/>
      <footer>
        <button class="primary">"Save"</button>
        <button type="button" on.click={on.close()}>"Cancel"</button>
        if tile.state is :blank | :open {
          <button type="button" class="danger" on.click={await remove()}>"Remove"</button>
        }
      </footer>
    </form>
  </dialog.Dialog>
}

view PanelFields(edit details: Draft<PanelDetails>) {
  <label>
    "Wall"
    <select value={edit @details.wall}>
      for wall in Wall.all key wall { <option value={wall.name}>{wall.label}</option> }
    </select>
  </label>
  <label>
    "Grade"
    <select value={edit @details.grade}>
      for grade in Grade.all key grade { <option value={grade.name}>{grade.label}</option> }
    </select>
  </label>
  <Field label="Note" placeholder="In every team photo" value={edit @details.note}/>
}
