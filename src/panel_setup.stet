// The manager adds, describes and removes panels.
import calls { Edit }
import server/backend { Staff, Tx }
import ../share/rink { Grade, max_panels_on_wall, PanelNumber, Wall }
import ./history
import ./sponsor { Sponsor }
import ./state { Panel, PanelNote, State }

pub data PanelDetails { wall: Wall, grade: Grade, note: PanelNote = "" }

fn details_of(panel: Panel) -> PanelDetails {
  PanelDetails { wall: panel.wall, grade: panel.grade, note: panel.note }
}

fn PanelDetails.to_save(self) -> Panel { Panel { wall: @wall, grade: @grade, note: @note } }

pub data NewPanel { number: PanelNumber, details: PanelDetails }

// A new panel is blank until the manager enters its sponsor or opens it.
export mutation add(_: Staff, edit db: State, edit tx: Tx, panel: NewPanel) {
  _ = db.current_season()
  number = panel.number
  if db.panels.has(number) {
    fail calls.invalid("There's already a panel {number}.", field: "number")
  }

  check_room(db, panel.details.wall)
  db.panels.insert(number, panel.details.to_save())
  history.add(edit db, edit tx, :rink, "Panel {number} was added.", panels: [number])
}

export mutation update(
  _: Staff,
  edit db: State,
  edit tx: Tx,
  number: Int,
  change: Edit<PanelDetails>,
) -> PanelDetails {
  saved = db.panel(number)
  details = change.over(details_of(saved))
  if details.wall != saved.wall { check_room(db, details.wall) }
  db.panels.put(number, details.to_save())
  if details.grade != saved.grade {
    text = "Panel {number} went from {saved.grade.name} to {details.grade.name}."
    history.add(edit db, edit tx, :rink, text, panels: [number])
  }

  details
}

// Any wishes for the panel go with it.
export mutation remove(_: Staff, edit db: State, edit tx: Tx, number: Int) {
  _ = db.panel(number)
  if db.holder(number) is some(holder) {
    fail calls.invalid("{holder.name} has panel {number}, so it can't be removed.")
  }

  if db.openings.get(number) is some(opening) {
    if opening.offer is not none {
      fail calls.invalid("Panel {number} is on offer. Withdraw the offer first.")
    }

    if db.first_in_line(number, opening.passed) is some(next) and next.panel() is not none {
      fail calls.invalid(
        "{next.name} is in line for panel {number}. It can be removed once they've passed, or no longer ask for it."
      )
    }
  }

  db.panels.remove(number)
  db.openings.remove(number)
  drop_wishes_for(edit db, number)
  history.add(edit db, edit tx, :rink, "Panel {number} was removed.", panels: [number])
}

fn drop_wishes_for(edit db: State, panel: Int) {
  claim every id: Text {
    is_same_but_for_wish((old db).sponsors.row(id), db.sponsors.row(id), panel)
  }

  ids = db.sponsors.all().keys()
  for done, id in ids {
    invariant every other: Text {
      if ids[..done].has(other) {
        is_same_but_for_wish((old db).sponsors.row(other), db.sponsors.row(other), panel)
      } else {
        identical(db.sponsors.row(other), (old db).sponsors.row(other))
      }
    }

    _ = db.sponsors.update(id, sponsor => sponsor.wishes.retain(wish => wish != panel))
  }
}

spec fn is_same_but_for_wish(was: Sponsor?, now: Sponsor?, panel: Int) -> Bool {
  (some(earlier), some(later)) = (was, now) else return was is none and now is none
  identical(later, Sponsor { ..earlier, wishes: later.wishes })
    and later.wishes == earlier.wishes.filter(wish => wish != panel)
}

fn check_room(db: State, wall: Wall) {
  if db.panels.all().values().count(panel => panel.wall == wall) >= max_panels_on_wall {
    fail calls.invalid("A wall has room for {max_panels_on_wall} panels.")
  }
}
